// Adds a person, or corrects or removes one.
import widgets/dialog { AlertDialog }
import ../rules/records { Person, PersonId }
import ../rules/typed { read_lifetime, read_other_name, read_words }
import ../state/archive { SaveRefusal }
import ../state/changes
import ../state/problems
import ./life_fields { LifeFields }
import ./other_names { NameLine, OtherNameFields }
import ./problem { Problem }

// The id is none for someone new.
pub view PersonDialog(id: PersonId?, on.close) {
  live title = if id is none { "Add a person" } else { "Name and dates" }

  var as_opened: Person? = if id is some(known) { archive.album.people.get(known) } else { none }
  var name = "{@as_opened?.name else ""}"
  var born = @as_opened?.life.born.map(year => "{year}") else ""
  var died = @as_opened?.life.died.map(year => "{year}") else ""
  var lines: List<NameLine> = @as_opened?.other_names.map(it => NameLine.of(it)) else []

  live problem = problems.in_form()

  // The fields don't follow the album, so they may be out of date.
  fn check_unchanged() {
    if id is some(known) and archive.album.people.get(known) != @as_opened {
      fail SaveRefusal.changed_elsewhere
    }
  }

  fn save() {
    check_unchanged()
    person = Person {
      name: read_words(@name, "Give the person's name."),
      life: read_lifetime(@born, @died),
      other_names: @lines.filter_map(line => read_other_name(line.name, line.since)),
    }

    match copy id {
      some(known) => changes.make(album => album.change_person(known, person))
      none => _ = changes.make(album => album.add_person(person))
    }

    on.close()
  }

  fn remove(known: PersonId) {
    check_unchanged()
    changes.make(album => album.remove_person(known))
    on.close()
  }

  <AlertDialog aria-label={@title} on.close={on.close()}>
    <form on.submit={@problem.attempt(() => save())} on.input={@problem.clear()}>
      <h2>{@title}</h2>
      <label>"Name" <input autofocus value={edit @name}/></label>
      <LifeFields born={@born} died={@died} on.born={@born = value} on.died={@died = value}/>
      <OtherNameFields lines={edit @lines}/>
      <Problem sentence={@problem.sentence}/>
      <footer>
        if id is some(known) {
          <button
            type="button"
            class="ghost remove"
            on.click={@problem.attempt(() => remove(known))}
          >
            "Remove person"
          </button>
        }
        <button type="button" class="ghost" on.click={on.close()}>"Cancel"</button>
        <button class="primary">"Save"</button>
      </footer>
    </form>
  </AlertDialog>
}
