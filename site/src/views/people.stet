// Everyone in the album, with their lives set against the pictures' dates.
import fields
import icons { Icon }
import extra/data_table
import ../rules/records { PersonId }
import ../rules/register { Sighting, Timeline, sightings }
import ../rules/wording { name_of }
import ../state/archive
import ../state/desk
import ./face { Face }
import ./lifeline { Lifeline }
import ./merge_dialog { MergeDialog }
import ./person_dialog { PersonDialog }
import ./sources { Sources }

// What the table sorts and searches by.
data Row { id: Int, name: Text, other_names: Text, born: Int?, died: Int? }
Row is fields.Fields

type Editing = nobody | newcomer | person(PersonId) | merge(PersonId)

pub view People() {
  var editing = Editing.nobody

  live timeline = Timeline.of(archive.album)
  live seen = sightings(archive.surveys)
  live rows = archive.album.people.map((id, person) => Row {
    id: Int(id),
    name: person.name,
    other_names: person.other_names.map(it => it.name).join(" "),
    born: person.life.born,
    died: person.life.died,
  })

  live columns = [
    data_table.column("name", "Name", width: 190, cell_class: "wrap", also_shows: ["other_names"]),
    data_table.column("born", "Born", width: 90),
    data_table.column("died", "Died", width: 90),
    data_table.column(
      "life",
      "Life, from {@timeline.start} to {@timeline.end}",
      sortable: false,
      width: 470,
      has_data: false,
    ),
    data_table.column("faces", "Named in", sortable: false, has_data: false),
    data_table.actions_column("Change"),
  ]
  live table =
    data_table.table(@rows, row => "{row.id}", @columns, default_sort: "born", is_paged: false)

  <div class="people">
    <header class="screen-header">
      <hgroup>
        <h2>"People"</h2>
        <p>
          "The yellow bands are the pictures. A dot beyond the end of a life is a name that can't be right."
        </p>
      </hgroup>
      <data_table.Search table={@table} label="Search people"/>
      <button class="primary" on.click={@editing = :newcomer}>
        <Icon name={icons.user_plus}/>"Add a person"
      </button>
      <button class="ghost" on.click={await go_to_sources()}>
        <Icon name={icons.arrow_down}/>"Go to sources"
      </button>
    </header>
    <data_table.Table
      class="register"
      table={@table}
      label="People"
      empty="Nobody yet. People join this list as their names are suggested."
    >
      view cell(row, field) {
        id = PersonId(row.id)
        person = archive.album.people.get(id) else return
        match field {
          "name" => {
            <strong>{row.name}</strong>
            for at, other in person.other_names key at {
              <small class="other-name">{other.label()}</small>
            }
          }
          "life" => <Lifeline
            timeline={@timeline}
            life={person.life}
            sightings={@seen.get(id) else []}
          />
          "faces" => <Faces sightings={@seen.get(id) else []}/>
          "actions" => {
            name = name_of(archive.album, id)
            <div class="changes">
              <button
                class="ghost icon small"
                aria-label="Merge {name} with another record"
                data-tip="Merge with another record"
                on.click={@editing = :merge(id)}
              >
                <Icon name={icons.merge}/>
              </button>
              <button
                class="ghost icon small"
                aria-label="Change {name}"
                on.click={@editing = :person(id)}
              >
                <Icon name={icons.pencil}/>
              </button>
            </div>
          }
          else => "{@table.cell_text(row, field)}"
        }
      }
    </data_table.Table>
    <Sources/>
    match @editing {
      :nobody => {}
      :newcomer => <PersonDialog id={none} on.close={@editing = :nobody}/>
      :person(id) => <PersonDialog id={id} on.close={@editing = :nobody}/>
      :merge(id) => <MergeDialog id={id} on.close={@editing = :nobody}/>
    }
  </div>
}

// A long table measures its rows as they come into view, which pushes down what's below it. So one
// scroll would stop short, most of all on a phone.
fn go_to_sources() {
  for _ in 0..10 {
    Window.scroll_into_view("sources")
    _ = await Window.next_frame()
  }
}

view Faces(sightings: [Sighting]) {
  <div class="faces">
    for sighting in sightings {
      photo = archive.album.photos.get(sighting.photo) else continue
      label = "No. {sighting.number} in {photo.title}, {sighting.standing.label.lower_ascii()}"
      <button
        class="plain"
        aria-label={label}
        data-tip={label}
        data-standing={sighting.standing.name}
        on.click={desk.open_figure(sighting.figure)}
      >
        <Face figure={sighting.figure}/>
        <span class="tag"></span>
      </button>
    }
  </div>
}
