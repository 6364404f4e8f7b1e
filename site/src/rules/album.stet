// The album, and every change that can be made to it. No other file can write its fields, so the
// claims below its type hold for every album there is.
import json { Json }
import ./chains { can_both_hold, fits, never_meet, passes_through, picture_outside, shared_photo }
import ./frames { Frame }
import ./merging {
  Merge, check_alive, check_apart, is_a_merge, is_never_outside, loses_nothing, merged_life,
  never_side_by_side, unites, with_names_of,
}
import ./records {
  Chain, Figure, FigureId, Level, NameFault, Person, PersonId, Photo, PhotoId, Suggestion,
  SuggestionId, Testimony, Words,
}
import ./sources { is_erasable, is_erasure }
import ./warnings { loses_none_unseen }
import ./years { Lifetime, Year }

pub type Album {
  pub readonly people: Map<PersonId, Person> = Map(),
  pub readonly photos: Map<PhotoId, Photo> = Map(),
  pub readonly figures: Map<FigureId, Figure> = Map(),
  pub readonly suggestions: Map<SuggestionId, Suggestion> = Map(),
  next_id: Int = 1,
}
  // Whatever a record refers to is there.
  claim every _, figure in @figures { @photos.has(figure.photo) }
  claim every _, said in @suggestions { @figures.has(said.figure) and @people.has(said.person) }
  // Nobody is confirmed in a picture that may have been taken outside their lifetime.
  claim every _, said in @suggestions {
    not said.is_confirmed()
      or fits(@photos, @figures, @people[said.person].life, @figures[said.figure].chain)
  }
  // A chain has at most one name, and two chains with the same name never meet in a picture.
  // allow(slow-guard): it's tested only as an album is read, which is quick for 700 figures.
  claim every _, one in @suggestions {
    not one.is_confirmed() or every _, other in @suggestions {
      not other.is_confirmed()
        or can_both_hold(
          @figures,
          (one.person, @figures[one.figure].chain),
          (other.person, @figures[other.figure].chain),
        )
    }
  }
  // No chain passes through a picture twice.
  // allow(slow-guard): it's tested only as an album is read, which is quick for 700 figures.
  claim every id, one in @figures {
    every other_id, other in @figures {
      id == other_id or one.chain != other.chain or one.photo != other.photo
    }
  }
  // Nobody has a name or a year twice, or took a name outside their lifetime.
  claim every _, person in @people { person.has_sound_names() }
  // A new record can't take the place of an old one.
  claim every id, _ in @people { Int(id) < @next_id }
  claim every id, _ in @photos { Int(id) < @next_id }
  claim every id, figure in @figures { Int(id) < @next_id and Int(figure.chain) < @next_id }
  claim every id, _ in @suggestions { Int(id) < @next_id }
  claim every method except [merge] { keeps_rejections(old self, self) }
  claim every method except [withdraw, erase_source, remove_figure, remove_photo] {
    keeps_suggestions(old self, self)
  }
  claim every method except [erase_source] { erases_one_at_most(old self, self) }
  claim every method { keeps_offered_names(old self, self) }
  claim every method { enters_nobody_twice(old self, self) }

// An album that breaks a claim can't be read.
pub Album is Json

// A rejected suggestion is never changed or removed, so it keeps its source and its reason. A merge
// may give it to another record, and claims to change nothing else.
pub spec fn keeps_rejections(before: Album, after: Album) -> Bool {
  every id, said in before.suggestions {
    not said.is_rejected() or after.suggestions.get(id) == said
  }
}

pub spec fn keeps_suggestions(before: Album, after: Album) -> Bool {
  every id, _ in before.suggestions { after.suggestions.has(id) }
}

// Those that go with their boxes don't count.
pub spec fn erases_one_at_most(before: Album, after: Album) -> Bool {
  every id, one in before.suggestions {
    after.suggestions.has(id)
      or not after.figures.has(one.figure)
      or every other_id, other in before.suggestions {
        other_id == id or after.suggestions.has(other_id) or not after.figures.has(other.figure)
      }
  }
}

// A suggestion that has a name of its own keeps it, whatever becomes of the person's names.
spec fn keeps_offered_names(before: Album, after: Album) -> Bool {
  every id, said in before.suggestions {
    said.offered_as is none
      or not after.suggestions.has(id)
      or after.suggestions[id].offered_as == said.offered_as
  }
}

// The other rules go by a person's id, so a second record of someone would get round them. An album
// that already has such a pair can still be read, and mended.
pub spec fn enters_nobody_twice(before: Album, after: Album) -> Bool {
  every id, person in after.people {
    before.people.get(id) == person
      or every other_id, other in after.people { other_id == id or not person.could_be(other) }
  }
}

// Why the album refused a change.
pub type Refusal =
  | missing
  | outside_lifetime(person: PersonId, photo: PhotoId)
  | named_otherwise(person: PersonId)
  | twice(person: PersonId, photo: PhotoId)
  | already_confirmed(person: PersonId, photo: PhotoId)
  | already_rejected
  | nothing_to_erase
  | linked_in_one_picture(photo: PhotoId)
  | holds_rejections
  | person_in_use
  | faulty_names(NameFault)
  // Someone new has a name of this person's, and no dates that tell the two apart.
  | entered_already(person: PersonId, name: Words)
  // The same, for someone who is in the album too.
  | could_be_merged(person: PersonId, name: Words)
  // These are why two records can't be merged. The figures are confirmed as one or the other.
  | merged_twice(one: FigureId, other: FigureId)
  | merged_outside(figure: FigureId, life: Lifetime)
  | died_before_birth(born: Year, died: Year)
  | two_years(name: Words, one: Year, other: Year)
  | dated_main_name(name: Words, since: Year)
  | out_of_ids

pub fn Album.new() -> Album { Album {} }

// Only a backup that was edited by hand could be anywhere near running out.
fn Album.take_id(edit self) -> Int {
  id = @next_id
  @next_id = id.checked_add(1) else fail Refusal.out_of_ids
  id
}

spec fn Album.is_out_of_ids(self) -> Bool { @next_id == Int.max_value() }

pub fn Album.add_person(edit self, person: Person) -> PersonId {
  claim never panics
  claim fails
    == (not person.has_sound_names()
      or (old @people).any((_, other) => person.could_be(other))
      or (old self).is_out_of_ids())

  if person.name_fault() is some(fault) { fail Refusal.faulty_names(fault) }
  if @double_of(person, []) is some((other, name)) { fail Refusal.entered_already(other, name) }
  id = PersonId(@take_id())
  @people[id] = person
  id
}

// New dates are refused if they'd leave out a picture in which the person is confirmed.
pub fn Album.change_person(edit self, id: PersonId, person: Person) {
  claim if succeeds { @people.get(id) == person } else { identical(self, old self) }

  if not @people.has(id) { fail Refusal.missing }
  if person.name_fault() is some(fault) { fail Refusal.faulty_names(fault) }
  if @double_of(person, [id]) is some((other, name)) { fail Refusal.could_be_merged(other, name) }
  for _, said in @suggestions {
    invariant every key, seen in @suggestions {
      _rest.has(key)
        or not seen.is_confirmed()
        or seen.person != id
        or fits(@photos, @figures, person.life, @figures[seen.figure].chain)
    }

    if not said.is_confirmed() or said.person != id { continue }
    if picture_outside(@photos, @figures, person.life, @chain_of(said)) is some(photo) {
      fail Refusal.already_confirmed(id, photo)
    }
  }

  @people[id] = person
}

// Someone else in the album whom nothing tells apart from this person, and a name that they share.
fn Album.double_of(self, person: Person, own_ids: [PersonId]) -> (PersonId, Words)? {
  claim (result is none)
    == every id, other in @people { own_ids.has(id) or not person.could_be(other) }

  for id, other in @people {
    if own_ids.has(id) or not person.could_be(other) { continue }
    return (
      id,
      person.other_names.first_where(it => other.has_name(it.name))?.name else person.name,
    )
  }

  none
}

pub fn Album.merge(edit self, merge: Merge) {
  claim if succeeds {
    loses_nothing(old self, self, merge.kept, merge.gone) and is_a_merge(old self, self)
  } else {
    identical(self, old self)
  }

  person = @merged_person(merge)
  gone_name = copy @people[merge.gone].name
  spec before = @suggestions
  for _, edit said in @suggestions {
    if said.person == merge.gone {
      said = Suggestion { ..said, person: merge.kept, offered_as: said.offered_as else gone_name }
    }
  }

  prove every id: SuggestionId {
    @suggestions.get(id)
      == if before.get(id) is some(said) and said.person == merge.gone {
        some(Suggestion { ..said, person: merge.kept, offered_as: said.offered_as else gone_name })
      } else {
        before.get(id)
      }
  }

  prove every _, one in before {
    every _, other in before {
      not one.is_confirmed()
        or not other.is_confirmed()
        or one.person != merge.kept
        or other.person != merge.gone
        or (never_meet(@figures, @figures[one.figure].chain, @figures[other.figure].chain)
          and never_meet(@figures, @figures[other.figure].chain, @figures[one.figure].chain))
    }
  }

  @people[merge.kept] = person
  @people.retain((id, _) => id != merge.gone)
  prove loses_nothing(old self, self, merge.kept, merge.gone)
}

// The one record that a merge would leave. It fails with the reason if the merge would be refused.
pub fn Album.merged_person(self, merge: Merge) -> Person {
  claim if succeeds {
    unites(self, merge.kept, merge.gone, result)
      and result.has_sound_names()
      and never_side_by_side(self, merge.kept, merge.gone)
      and is_never_outside(self, merge.kept, result.life)
      and is_never_outside(self, merge.gone, result.life)
      and every id, other in @people {
        id == merge.kept or id == merge.gone or not result.could_be(other)
      }
  }

  kept = @people.get(merge.kept) else fail Refusal.missing
  gone = @people.get(merge.gone) else fail Refusal.missing
  check_apart(self, merge.kept, merge.gone)
  life = merged_life(kept.life, gone.life, merge)
  check_alive(self, merge.kept, life)
  check_alive(self, merge.gone, life)
  person = with_names_of(Person { ..kept, life }, gone)
  if person.name_fault() is some(fault) { fail Refusal.faulty_names(fault) }
  if @double_of(person, [merge.kept, merge.gone]) is some((other, name)) {
    fail Refusal.could_be_merged(other, name)
  }

  person
}

pub fn Album.remove_person(edit self, id: PersonId) {
  if @suggestions.any((_, said) => said.person == id) { fail Refusal.person_in_use }
  @people.retain((other, _) => other != id)
}

pub fn Album.add_photo(edit self, photo: Photo) -> PhotoId {
  claim never panics

  id = PhotoId(@take_id())
  @photos[id] = photo
  id
}

// A new date is refused if it's outside the lifetime of someone who is confirmed in the picture.
pub fn Album.change_photo(edit self, id: PhotoId, photo: Photo) {
  claim if succeeds { @photos.get(id) == photo } else { identical(self, old self) }

  if not @photos.has(id) { fail Refusal.missing }
  for _, said in @suggestions {
    invariant every key, seen in @suggestions {
      _rest.has(key)
        or not seen.is_confirmed()
        or @people[seen.person].life.covers(photo.taken)
        or not passes_through(@figures, @figures[seen.figure].chain, id)
    }

    if not said.is_confirmed() or @people[said.person].life.covers(photo.taken) { continue }
    if passes_through(@figures, @chain_of(said), id) {
      fail Refusal.already_confirmed(said.person, id)
    }
  }

  @photos[id] = photo
}

pub fn Album.remove_photo(edit self, id: PhotoId) {
  claim loses_none_unseen(old self, self, id)

  if @suggestions.any((_, said) => said.is_rejected() and @figures[said.figure].photo == id) {
    fail Refusal.holds_rejections
  }

  @suggestions.retain((_, said) => @figures[said.figure].photo != id)
  spec before = @figures
  @figures.retain((_, figure) => figure.photo != id)
  proof chains.fewer_pass_through_less(before, @figures)
  @photos.retain((other, _) => other != id)

  // A chain that wasn't in the picture has all of its suggestions still.
  prove every key, said in old @suggestions {
    before[said.figure].photo == id or @suggestions.get(key) == said
  }

  prove every key, figure in before {
    @figures.get(key) == if figure.photo == id { none } else { some(figure) }
  }
}

pub fn Album.add_figure(edit self, photo: PhotoId, frame: Frame) -> FigureId {
  claim never panics

  if not @photos.has(photo) { fail Refusal.missing }
  id = FigureId(@take_id())
  @figures[id] = Figure { photo, frame, chain: Chain(Int(id)) }
  id
}

pub fn Album.move_figure(edit self, id: FigureId, frame: Frame) {
  _ = @figure(id)
  @figures[id].frame = frame
}

pub fn Album.set_level(edit self, id: FigureId, level: Level?) {
  _ = @figure(id)
  @figures[id].level = level
}

pub fn Album.remove_figure(edit self, id: FigureId) {
  claim if old @figures.get(id)?.photo is some(photo) { loses_none_unseen(old self, self, photo) }

  if @suggestions.any((_, said) => said.is_rejected() and said.figure == id) {
    fail Refusal.holds_rejections
  }

  @suggestions.retain((_, said) => said.figure != id)
  spec before = @figures
  @figures.retain((other, _) => other != id)
  proof chains.fewer_pass_through_less(before, @figures)
}

// Any name can be suggested, however impossible, since the album records what people said.
pub fn Album.suggest(
  edit self,
  figure: FigureId,
  person: PersonId,
  testimony: Testimony,
  offered_as: Words? = none,
) -> SuggestionId {
  claim never panics
  claim succeeds
    == (old @figures.has(figure) and old @people.has(person) and not (old self).is_out_of_ids())
  claim if succeeds {
    @suggestions.get(result) == Suggestion { figure, person, testimony, offered_as }
  }

  if not @figures.has(figure) or not @people.has(person) { fail Refusal.missing }
  id = SuggestionId(@take_id())
  @suggestions[id] = Suggestion { figure, person, testimony, offered_as }
  id
}

pub fn Album.confirm(edit self, id: SuggestionId) {
  claim succeeds
    == (old @suggestions.get(id) is some(was)
      and not was.is_rejected()
      and (old self).has_room(was.person, (old self).chain_of(was)))
  claim if succeeds { @suggestions[id].is_confirmed() } else { identical(self, old self) }

  said = @standing(id)
  if @objection(said.person, @chain_of(said)) is some(refusal) { fail refusal }
  @suggestions[id].verdict = :confirmed
}

// Whether the rules leave room for this person to be the figures of a chain.
pub spec fn Album.has_room(self, person: PersonId, chain: Chain) -> Bool {
  fits_dates = fits(@photos, @figures, @people[person].life, chain)

  fits_others = every _, other in @suggestions {
    not other.is_confirmed()
      or can_both_hold(@figures, (person, chain), (other.person, @figures[other.figure].chain))
  }

  fits_dates and fits_others
}

pub fn Album.reopen(edit self, id: SuggestionId) {
  _ = @standing(id)
  @suggestions[id].verdict = :open
}

pub fn Album.reject(edit self, id: SuggestionId, reason: Words) {
  claim if succeeds {
    @suggestions.get(id) == Suggestion { ..(old @suggestions)[id], verdict: :rejected(reason) }
  }

  _ = @standing(id)
  @suggestions[id].verdict = :rejected(reason)
}

// This is for a suggestion that was entered by mistake.
pub fn Album.withdraw(edit self, id: SuggestionId) {
  _ = @standing(id)
  @suggestions.retain((other, _) => other != id)
}

// Withdraws each suggestion from one source, in every picture. Those that are rejected have to
// stay.
pub fn Album.erase_source(edit self, source_key: Str) {
  claim succeeds == any _, said in old @suggestions { is_erasable(said, source_key) }
  claim is_erasure(old self, self, source_key)
  claim @suggestions.size
    == old @suggestions.size
      - (old @suggestions).values().count(said => is_erasable(said, source_key))

  count = @suggestions.size
  @suggestions.retain((_, said) => said.is_rejected() or said.source_key() != source_key)
  if @suggestions.size == count { fail Refusal.nothing_to_erase }
}

// The suggestion with this id, unless it has been rejected.
fn Album.standing(self, id: SuggestionId) -> Suggestion {
  said = @suggestions.get(id) else fail Refusal.missing
  if said.is_rejected() { fail Refusal.already_rejected }
  said
}

// Makes two figures the same person, along with all that either is already linked to.
pub fn Album.link(edit self, one: FigureId, other: FigureId) {
  claim if succeeds {
    @figures[one].chain == @figures[other].chain
  } else {
    identical(self, old self)
  }

  kept = @figure(one).chain
  joining = @figure(other).chain
  if kept == joining { return }
  if @link_objection(kept, joining) is some(refusal) { fail refusal }
  for _, edit figure in @figures {
    if figure.chain == joining { figure.chain = kept }
  }
}

// The figure keeps the suggestions that were made for it, and no longer shares the others'.
pub fn Album.unlink(edit self, id: FigureId) {
  claim never panics
  claim if old @figures.get(id)?.photo is some(photo) { loses_none_unseen(old self, self, photo) }

  _ = @figure(id)
  chain = Chain(@take_id())
  @figures[id].chain = chain
}

// Why two different chains can't be joined. A name that's confirmed for one would spread to both.
pub fn Album.link_objection(self, first: Chain, second: Chain) -> Refusal? {
  if shared_photo(@figures, first, second) is some(photo) { return :linked_in_one_picture(photo) }
  if @confirmed_for(first) is some(person) and @objection(person, second) is some(refusal) {
    return refusal
  }

  @objection(try @confirmed_for(second), first)
}

fn Album.figure(self, id: FigureId) -> Figure { @figures.get(id) else fail Refusal.missing }

pub fn Album.chain_of(self, said: Suggestion) -> Chain {
  require @figures.has(said.figure)

  @figures[said.figure].chain
}

// The person who is confirmed for the figures of a chain.
pub fn Album.confirmed_for(self, chain: Chain) -> PersonId? {
  claim every _, said in @suggestions {
    not said.is_confirmed() or @chain_of(said) != chain or result == said.person
  }

  claim result is none or any _, said in @suggestions {
    said.is_confirmed() and @chain_of(said) == chain and result == said.person
  }

  for _, said in @suggestions {
    if said.is_confirmed() and @chain_of(said) == chain { return said.person }
  }

  none
}

// Why this person can't be confirmed for the figures of a chain.
pub fn Album.objection(self, person: PersonId, chain: Chain) -> Refusal? {
  require @people.has(person)
  claim (result is none) == @has_room(person, chain)

  if @confirmed_for(chain) is some(named) and named != person { return :named_otherwise(named) }
  for _, said in @suggestions {
    if not said.is_confirmed() or said.person != person or @chain_of(said) == chain { continue }
    if shared_photo(@figures, chain, @chain_of(said)) is some(photo) {
      return :twice(person, photo)
    }
  }

  :outside_lifetime(person, try picture_outside(@photos, @figures, @people[person].life, chain))
}
