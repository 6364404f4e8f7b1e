// A field for someone's name, which offers those in the album as it's typed.
import widgets/combobox { Combobox }
import ../rules/records { PersonId, PhotoId }
import ../rules/typed { KnownName, most_offered, names_like }
import ../rules/wording { life_at, whose_name }
import ../state/archive

// With a picture, each name has its person's age in that. The names of `without` aren't offered.
pub view NameField(
  text: Str,
  photo: PhotoId? = none,
  without: PersonId? = none,
  on.input: Text,
  on.pick: KnownName,
  ...Combobox,
) {
  live names = names_like(archive.album, text).filter(it => it.person != without)

  <Combobox
    text={text}
    options={@names[..min(@names.size, most_offered)]}
    no_options=""
    on.input={on.input(value)}
    on.pick={on.pick(value)}
    ...
  >
    view row(known) { <NameOption known={known} photo={photo}/> }
  </Combobox>
}

view NameOption(known: KnownName, photo: PhotoId?) {
  person = archive.album.people.get(known.person) else return
  whose = whose_name(archive.album, known.person, known.name)
  life = if photo is some(id) {
    life_at(archive.album, known.person, id)
  } else {
    person.life.label()
  }

  <span>{known.name} " " <small class="muted">{whose}{life}</small></span>
}
