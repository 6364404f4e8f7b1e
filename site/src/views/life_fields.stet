pub view LifeFields(edit born: Text, edit died: Text) {
  <div class="pair">
    <label>
      "Born" <input inputmode="numeric" placeholder="Year, if known" value={edit @born}/>
    </label>
    <label>
      "Died" <input inputmode="numeric" placeholder="Year, if known" value={edit @died}/>
    </label>
  </div>
}
