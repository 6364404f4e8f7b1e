// Records a name that someone has offered for a figure.
import widgets/combobox { Combobox }
import ../rules/records { FigureId, Person, PersonId, PhotoId, Sureness, Testimony }
import ../rules/typed {
  Mistake, people_like, people_named, read_lifetime, read_source, read_words, sources_like, tidy,
}
import ../rules/wording { life_at }
import ../state/archive
import ./life_fields { LifeFields }

const most_offered = 30

// One villager often goes through a whole picture, so the next form starts with the same source.
var last_source = ""

type Subject = known(PersonId) | new(Person)

pub view SuggestForm(figure: FigureId, photo: PhotoId, on.close) {
  var name = ""
  var picked: PersonId? = none
  var born = ""
  var died = ""
  var source = @last_source
  var sureness = Sureness.fairly_sure
  var remark = ""
  var problem = ""

  live namesakes = people_named(archive.album, @name)
  live matches = if @picked is some(id) and @namesakes.has(id) { [id] } else { @namesakes }
  live people = people_like(archive.album, @name)
  live sources = sources_like(archive.album, @source)

  fn read_subject() -> Subject {
    match @matches {
      [] => :new(Person {
        name: read_words(@name, "Type the name that was offered."),
        life: read_lifetime(@born, @died),
      })
      [id] => :known(id)
      else => fail Mistake { message: "Several people have that name. Pick one from the list." }
    }
  }

  fn submit() {
    (subject, offered_by) = (read_subject(), read_source(archive.album, @source)) catch mistake {
      @problem = mistake.message
      return
    }

    if record(figure, subject, Testimony {
      source: offered_by,
      sureness: @sureness,
      remark: tidy(@remark),
    }) {
      on.close()
    }
  }

  // The page's shortcuts would throw away what has been typed.
  <form on.submit={submit()} on.input={@problem = ""} on.keydown={event.stop_propagation()}>
    <label>
      "Name"
      <Combobox
        id="suggested-name"
        text={@name}
        options={@people[..min(@people.size, most_offered)]}
        no_options=""
        on.input={
          @name = value
          @picked = none
        }
        on.pick={
          @name = archive.album.people[value].name
          @picked = value
        }
      >
        view row(id) { <PersonOption id={id} photo={photo}/> }
      </Combobox>
    </label>
    if @matches is [id] {
      <p class="hint">{life_at(archive.album, id, photo)}</p>
    } else if @matches.is_empty() and not @name.is_blank() {
      <p class="hint">"Someone new to the album."</p>
      <LifeFields born={edit @born} died={edit @died}/>
    }
    <label>
      "Who says so?"
      <Combobox
        text={@source}
        options={@sources[..min(@sources.size, most_offered)]}
        no_options=""
        on.input={@source = value}
        on.pick={@source = value}
      >
        view row(known) { {known} }
      </Combobox>
    </label>
    <SurenessField sureness={edit @sureness}/>
    <label>"Anything else they said" <input value={edit @remark}/></label>
    if not @problem.is_empty() { <p class="problem" role="alert">{@problem}</p> }
    <div class="row">
      <button class="primary">"Record suggestion"</button>
      <button type="button" class="ghost" on.click={on.close()}>"Cancel"</button>
    </div>
  </form>
}

fn record(figure: FigureId, subject: Subject, testimony: Testimony) -> Bool {
  @last_source = testimony.source
  archive.attempt(album => {
    person = match subject {
      :known(id) => id
      :new(newcomer) => album.add_person(newcomer)
    }

    _ = album.suggest(figure, person, testimony)
  })
}

view PersonOption(id: PersonId, photo: PhotoId) {
  person = archive.album.people.get(id) else return

  <span>{person.name} " " <small class="muted">{life_at(archive.album, id, photo)}</small></span>
}

view SurenessField(edit sureness: Sureness) {
  <div class="segmented" role="group" aria-label="How surely?">
    for choice in Sureness.all {
      <button type="button" aria-pressed={@sureness == choice} on.click={@sureness = choice}>
        {choice.label}
      </button>
    }
  </div>
}
