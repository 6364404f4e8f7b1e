// Records a name that someone has offered for a figure.
import widgets/combobox { Combobox }
import ../rules/records { FigureId, Person, PersonId, PhotoId, Sureness, Testimony, Words }
import ../rules/typed {
  Mistake, most_offered, people_named, read_lifetime, read_source, read_words, sources_like, tidy,
}
import ../rules/wording { life_at, whose_name }
import ../state/archive
import ../state/changes
import ../state/drafts { Draft }
import ../state/problems
import ./life_fields { LifeFields }
import ./name_field { NameField }
import ./problem { Problem }

// One villager often goes through a whole picture, so the next form starts with the same source.
var last_source = ""

type Subject = known(PersonId, offered_as: Words?) | new(Person)

pub view SuggestForm(figure: FigureId, photo: PhotoId, on.close) {
  live problem = problems.in_form()
  live draft = drafts.of(figure) else Draft { source: @last_source }
  live namesakes = people_named(archive.album, @draft.name)
  live matches = if @draft.picked is some(id) and @namesakes.has(id) { [id] } else { @namesakes }
  live sources = sources_like(archive.album, @draft.source)

  fn keep(changed: Draft) { drafts.keep(archive.album, figure, changed) }

  fn read_subject() -> Subject {
    match @matches {
      [] => :new(Person {
        name: read_words(@draft.name, "Type the name that was offered."),
        life: read_lifetime(@draft.born, @draft.died),
      })
      [id] => :known(id, archive.album.people[id].other_name_like(@draft.name))
      else => fail Mistake { message: "Several people have that name. Pick one from the list." }
    }
  }

  fn submit() {
    subject = read_subject()
    testimony = Testimony {
      source: read_source(archive.album, @draft.source),
      sureness: @draft.sureness,
      remark: tidy(@draft.remark),
    }

    if record(figure, subject, testimony) { on.close() }
  }

  // The page's shortcuts would throw away what has been typed.
  <form
    on.submit={@problem.attempt(() => submit())}
    on.input={@problem.clear()}
    on.keydown={event.stop_propagation()}
  >
    <label>
      "Name"
      <NameField
        id="suggested-name"
        text={@draft.name}
        photo={photo}
        on.input={keep(Draft { ..@draft, name: value, picked: none })}
        on.pick={keep(Draft { ..@draft, name: value.name, picked: value.person })}
      />
    </label>
    if @matches is [id] {
      <p class="hint">
        {whose_name(archive.album, id, @draft.name)}{life_at(archive.album, id, photo)}
      </p>
    } else if @matches.is_empty() and not @draft.name.is_blank() {
      <p class="hint">"Someone new to the album."</p>
      <LifeFields
        born={@draft.born}
        died={@draft.died}
        on.born={keep(Draft { ..@draft, born: value })}
        on.died={keep(Draft { ..@draft, died: value })}
      />
    }
    <label>
      "Who says so?"
      <Combobox
        text={@draft.source}
        options={@sources[..min(@sources.size, most_offered)]}
        no_options=""
        on.input={keep(Draft { ..@draft, source: value })}
        on.pick={keep(Draft { ..@draft, source: value })}
      >
        view row(known) { {known} }
      </Combobox>
    </label>
    <SurenessField sureness={@draft.sureness} on.pick={keep(Draft { ..@draft, sureness: value })}/>
    <label>
      "Anything else they said"
      <input value={@draft.remark} on.input={keep(Draft { ..@draft, remark: value })}/>
    </label>
    <Problem sentence={@problem.sentence}/>
    <div class="row">
      <button class="primary">"Record suggestion"</button>
      <button type="button" class="ghost" on.click={on.close()}>"Cancel"</button>
    </div>
  </form>
}

fn record(figure: FigureId, subject: Subject, testimony: Testimony) -> Bool {
  @last_source = testimony.source
  changes.attempt(album => {
    _ = match subject {
      :known(id, name) => album.suggest(figure, id, testimony, offered_as: name)
      :new(newcomer) => album.suggest(figure, album.add_person(newcomer), testimony)
    }
  })
}

view SurenessField(sureness: Sureness, on.pick: Sureness) {
  <div class="segmented" role="group" aria-label="How surely?">
    for choice in Sureness.all {
      <button type="button" aria-pressed={sureness == choice} on.click={on.pick(choice)}>
        {choice.label}
      </button>
    }
  </div>
}
