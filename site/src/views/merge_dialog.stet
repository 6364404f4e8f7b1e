// Makes one record of two that are the same person.
import widgets/dialog { AlertDialog }
import ../rules/merging { Merge }
import ../rules/records { Person, PersonId }
import ../rules/typed { Mistake, people_named }
import ../rules/wording { explain, in_full }
import ../state/archive
import ../state/asking { Asking }
import ../state/changes
import ../state/problems
import ./name_field { NameField }
import ./problem { Problem }

// What two records may disagree about.
table Point | legend: Str                     | if_unchosen: Str {
  main_name | "Which main name stays?"        | "Choose the main name that stays."
  birth     | "Which year of birth is right?" | "Choose the year of birth."
  death     | "Which year of death is right?" | "Choose the year of death."
}

fn Point.of(self, person: Person) -> Text? {
  match self {
    :main_name => "{person.name}"
    :birth => "Born {try person.life.born}"
    :death => "Died {try person.life.died}"
  }
}

// Each record's side, if the two disagree on this point.
fn Point.sides(self, ids: [PersonId]) -> List<(PersonId, Text)> {
  sides = ids.filter_map(id => (id, try @of(try archive.album.people.get(id))))
  if sides is [one, other] and one.1 != other.1 { sides } else { [] }
}

pub view MergeDialog(id: PersonId, on.close) {
  var typed = ""
  var picked: PersonId? = none
  var chosen = Map<Point, PersonId>()

  live problem = problems.in_form()
  live namesakes = people_named(archive.album, @typed).filter(it => it != id)
  live other = match @namesakes {
    [only] => some(only)
    else => @namesakes.first_where(it => it == @picked)
  }

  fn type_name(name: Str, person: PersonId?) {
    (@typed, @picked) = (name, person)
    @problem.clear()
    @chosen.clear()
  }

  // Where the two agree, either record will do.
  fn winner(point: Point, second: PersonId) -> PersonId {
    sides = point.sides([id, second])
    if sides.is_empty() { return id }
    sides.first_where(side => side.0 == @chosen.get(point))?.0
      else fail Mistake { message: point.if_unchosen }
  }

  fn read_merge() -> Merge {
    second = @other else fail Mistake { message: "Pick the other record from the list." }
    (kept, gone) = if winner(:main_name, second) == id { (id, second) } else { (second, id) }
    Merge {
      kept,
      gone,
      takes_birth: winner(:birth, second) == gone,
      takes_death: winner(:death, second) == gone,
    }
  }

  fn submit() {
    if await merge_if_agreed(read_merge()) { await on.close() }
  }

  <AlertDialog aria-label="Merge two records" on.close={on.close()}>
    <form on.submit={await @problem.attempt(() => await submit())} on.input={@problem.clear()}>
      <h2>"Merge two records"</h2>
      <Record id={id}/>
      <label>
        "Is the same person as"
        <NameField
          autofocus
          text={@typed}
          without={id}
          on.input={type_name(value, none)}
          on.pick={type_name(value.name, value.person)}
        />
      </label>
      if @other is some(second) {
        <Record id={second}/>
        for point in Point.all {
          <Choice
            point={point}
            sides={point.sides([id, second])}
            chosen={@chosen.get(point)}
            on.pick={@chosen[point] = value}
          />
        }
      }
      <Problem sentence={@problem.sentence}/>
      <footer>
        <button type="button" class="ghost" on.click={on.close()}>"Cancel"</button>
        <button class="primary">"Merge…"</button>
      </footer>
    </form>
  </AlertDialog>
}

fn merge_if_agreed(merge: Merge) -> Bool {
  outcome = "They'll be one person:\n{in_full(archive.album.merged_person(merge))}"
  asking = Asking { question: "Merge these two records?", yes: "Yes, merge", outcome }
  await changes.make_if_agreed(asking, album => album.merge(merge))
}

view Record(id: PersonId) {
  <p class="record">
    {archive.album.people.get(id).map(it => in_full(it)) else explain(archive.album, :missing)}
  </p>
}

view Choice(point: Point, sides: [(PersonId, Text)], chosen: PersonId?, on.pick: PersonId) {
  if sides.is_empty() { return }

  <fieldset>
    <legend>{point.legend}</legend>
    for (whose, words) in sides key whose {
      <label>
        <input type="radio" name={point.name} checked={chosen == whose} on.change={on.pick(whose)}/>
        {words}
      </label>
    }
  </fieldset>
}
