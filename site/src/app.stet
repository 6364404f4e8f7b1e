import ./views/pictures { Pictures }

view Page() {
  <div class="page">
    <header class="masthead"><h1>"Names for Old Photographs"</h1></header>
    <main><Pictures/></main>
  </div>
}
