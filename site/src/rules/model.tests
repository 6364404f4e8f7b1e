// Compares the album with a slow model that knows only README.md's rules. The proofs show that the
// album never breaks one, and this shows that it refuses nothing else, and changes nothing else.
import ./album { Album }
import ./consequences { warning }
import ./decisions { confirm_name, reject_name, rejections_for, reopen_name, unlink_and_reject }
import ./fixtures { add_figure, add_person, add_photo, name_of, suggest }
import ./merging { Merge }
import ./records { FigureId, Person, PersonId, Photo, PhotoId, SuggestionId, Verdict, Words }
import ./sources { Erasure, Source, sources }
import ./survey { Candidate, Entry, Survey }
import ./warnings { newly_overruled, stranded }
import ./years { Lifetime, Period, Year }

// There are three people, and three pictures with two figures each, so that steps often collide.
// Whatever is removed is replaced by a new one, so that a long run doesn't end up with nothing.
type Three = Int where 0 <= it < 3
type Six = Int where 0 <= it < 6

const villagers: List<Words> = ["Ada", "Edith", "Rose"]

// One of the names on offer, as it's seen from one of the figures that share it.
data Pick { name: u8, seen_from: Three }

type Step =
  | suggest(figure: Six, person: Three)
  | confirm(Pick)
  | confirm_latest
  | take_back(Pick)
  | reject(Pick)
  | reject_only_here(Pick)
  | erase(at: u8)
  | erase_source(witness: Three)
  | link(one: Six, other: Six)
  | unlink(figure: Six)
  | set_life(person: Three, start: Three, length: Three)
  | set_date(photo: Three, start: Three, length: Three)
  | remove_figure(figure: Six)
  | remove_photo(photo: Three)
  | remove_person(person: Three)
  | merge(kept: Three, gone: Three, takes_birth: Bool, takes_death: Bool)

data Said {
  figure: Int,
  person: Int,
  witness: Int,
  source: Text,
  verdict: Verdict = :open,
  offered_as: Text? = none,
}

fn Said.is_rejected(self) -> Bool { @verdict is :rejected(_) }

data Model {
  main_names: List<Words> = villagers,
  lives: List<(Int, Int)> = List.filled(3, (1900, 1904)),
  dates: List<(Int, Int)> = [(1900, 1900), (1901, 1901), (1902, 1902)],
  groups: List<Int> = [0, 1, 2, 3, 4, 5],
  said: List<Said> = [],
  turn: Int = 0,
}

fn span(start: Three, length: Three) -> (Int, Int) { (1900 + start, 1900 + start + length) }

// Each reason is different, so one that's moved to another suggestion is noticed.
fn Model.words(self) -> Words { "Turn {@turn}" }

// So is each spelling of a source, though there are only three sources, who take turns.
fn Model.source(self) -> Text { "Witness {" ".repeat(@turn)}{@witness()}" }
fn Model.witness(self) -> Int { @turn % 3 }

fn Model.are_linked(self, one: Int, other: Int) -> Bool { @groups[one] == @groups[other] }

// The figure and the person that a pick comes to.
fn Model.picked(self, pick: Pick) -> (Int, Int)? {
  standing = @said.filter(it => not it.is_rejected())
  if standing.is_empty() { return none }
  said = standing[pick.name % standing.size]
  sharing = [0, 1, 2, 3, 4, 5].filter(figure => @are_linked(figure, said.figure))
  (sharing[pick.seen_from % sharing.size], said.person)
}

// The positions of the unrejected suggestions of a person, for a figure or one that's linked to it.
fn Model.backing(self, figure: Int, person: Int) -> List<Int> {
  List.filled_by(@said.size, at => at).filter(at => {
    said = @said[at]
    not said.is_rejected() and said.person == person and @are_linked(said.figure, figure)
  })
}

fn Model.confirming(self, figure: Int, person: Int) -> Model {
  var next = copy self
  backing = @backing(figure, person)
  own = backing.filter(at => @said[at].figure == figure)
  for at in if own.is_empty() { backing[..1] } else { own[..] } {
    next.said[at].verdict = :confirmed
  }

  next
}

fn Model.decide(edit self, pick: Pick, verdict: Verdict) {
  (figure, person) = @picked(pick) else return
  for at in @backing(figure, person) { @said[at].verdict = verdict }
}

fn Model.unlink(edit self, figure: Int) { @groups[figure] = (@groups.max() else 0) + 1 }

fn Model.remove_figure(edit self, figure: Int) {
  @said.retain(it => it.figure != figure)
  @unlink(figure)
}

fn Model.replace_person(edit self, person: Int) {
  @main_names[person] = @words()
  @lives[person] = (1900, 1904)
}

// What a step would lead to, or none if it has to be refused.
fn Model.after(self, step: Step) -> Model? {
  var next = copy self
  match step {
    :suggest(figure, person) =>
      next.said.push(Said { figure, person, witness: @witness(), source: @source() })
    :confirm(pick) => if @picked(pick) is some((figure, person)) {
      next = @confirming(figure, person)
    }
    :confirm_latest => if not @said.is_empty() { next.said[@said.size - 1].verdict = :confirmed }
    :take_back(pick) => next.decide(pick, :open)
    :reject(pick) => next.decide(pick, :rejected(@words()))
    :reject_only_here(pick) => if @picked(pick) is some((figure, person)) {
      next.unlink(figure)
      for at in next.backing(figure, person) { next.said[at].verdict = :rejected(@words()) }
    }
    :erase(at) => if not @said.is_empty() { next.said.remove(at % @said.size) }
    :erase_source(witness) => {
      next.said.retain(it => it.witness != witness or it.is_rejected())
      if next.said == @said and @said.any(it => it.witness == witness) { return none }
    }
    :link(one, other) =>
      next.groups = @groups.map(it => if it == @groups[other] { @groups[one] } else { it })
    :unlink(figure) => next.unlink(figure)
    :set_life(person, start, length) => next.lives[person] = span(start, length)
    :set_date(photo, start, length) => next.dates[photo] = span(start, length)
    :remove_figure(figure) => next.remove_figure(figure)
    :remove_photo(photo) => {
      for figure in [photo * 2, photo * 2 + 1] { next.remove_figure(figure) }
      next.dates[photo] = (1901, 1901)
    }
    :remove_person(person) => {
      if @said.any(it => it.person == person) { return none }
      next.replace_person(person)
    }
    :merge(kept, gone, takes_birth, takes_death) => if kept != gone {
      born = @lives[if takes_birth { gone } else { kept }].0
      died = @lives[if takes_death { gone } else { kept }].1
      if died < born { return none }
      next.lives[kept] = (born, died)
      for edit said in next.said {
        if said.person != gone { continue }
        said.person = kept
        if said.offered_as is none { said.offered_as = @main_names[gone] }
      }

      next.replace_person(gone)
    }
  }

  keeps_rejections = @said.all(it => {
    not it.is_rejected()
      or next.said.any(
        now => (now.figure, now.source, now.verdict) == (it.figure, it.source, it.verdict)
      )
  })

  if keeps_rejections and next.is_sound() { next } else { none }
}

fn Model.names(self, figure: Int) -> List<Int> {
  confirmed = @said.filter(it => it.verdict is :confirmed and @are_linked(it.figure, figure))
  confirmed.map(it => it.person)
}

// The figures in other pictures from which unlinking or removing would take a confirmed name.
fn Model.losers(self, step: Step, next: Model) -> List<Int> {
  photo = match step {
    :unlink(figure) | :remove_figure(figure) => figure / 2
    :reject_only_here(pick) => (@picked(pick) else return []).0 / 2
    :remove_photo(removed) => removed
    else => return []
  }

  [0, 1, 2, 3, 4, 5].filter(it => {
    it / 2 != photo and not @names(it).is_empty() and next.names(it).is_empty()
  })
}

// The sources of the rejections of a name that a figure would newly get, for it or its links.
fn Model.overruled(self, next: Model) -> List<Text> {
  overruled = next.said.filter(said => {
    rejected_as = @said.first_where(it => it.source == said.source)?.person else said.person
    said.is_rejected() and any figure in 0..6 {
      next.are_linked(figure, said.figure)
        and next.names(figure).has(said.person)
        and not @names(figure).has(rejected_as)
    }
  })

  overruled.map(said => said.source)
}

fn Model.is_sound(self) -> Bool {
  every figure in 0..6 {
    neighbor = figure ^ 1
    (first, last) = @dates[figure / 2]
    names = @names(figure)
    @groups[figure] != @groups[neighbor] and every name in names {
      (born, died) = @lives[name]
      name == names[0] and not @names(neighbor).has(name) and born <= first and last <= died
    }
  }
}

fn Model.offered(self, figure: Int) -> List<Int> {
  [0, 1, 2].filter(person => not @backing(figure, person).is_empty())
}

// Whether all the names on offer in a picture could be right together.
fn Model.agrees(self, photo: Int) -> Bool {
  (left, right) = (@offered(photo * 2), @offered(photo * 2 + 1))
  (first, last) = @dates[photo]
  left.size <= 1
    and right.size <= 1
    and not left.any(it => right.has(it))
    and any year in first..=last {
      (left + right).all(person => @lives[person].0 <= year <= @lives[person].1)
    }
}

// The real album, and the ids that the model's numbers stand for.
data Rig {
  album: Album = Album(),
  people: List<PersonId> = [],
  photos: List<PhotoId> = [],
  figures: List<FigureId> = [],
}

fn Rig.new() -> Rig {
  var rig = Rig {}
  for year in 1900..=1902 {
    rig.people.push(add_person(edit rig.album, villagers[year - 1900], born: 1900, died: 1904))
    photo = add_photo(edit rig.album, year)
    rig.photos.push(photo)
    for _ in 0..2 { rig.figures.push(add_figure(edit rig.album, photo)) }
  }

  rig
}

fn Rig.entry(self, figure: Int) -> Entry {
  Survey.of(@album, @photos[figure / 2])
      .entries()
      .first_where(it => it.boxed.id == @figures[figure])
    else panic("the figure isn't in its picture")
}

fn Rig.candidate(self, figure: Int, person: Int) -> Candidate {
  @entry(figure).candidates.first_where(it => it.person == @people[person])
    else panic("the name isn't on offer")
}

fn listed(album: Album, witness: Int) -> Source? {
  sources(album).first_where(it => it.name.ends_with("{witness}"))
}

fn Rig.take_step(edit self, model: Model, step: Step) {
  said: List<SuggestionId> = @album.suggestions.keys()
  match step {
    :suggest(figure, person) =>
      suggest(edit @album, @figures[figure], @people[person], source: model.source())
    :confirm(pick) | :take_back(pick) | :reject(pick) | :reject_only_here(pick) => {
      (figure, person) = model.picked(pick) else return
      candidate = @candidate(figure, person)
      match step {
        :confirm(_) => confirm_name(edit @album, @figures[figure], candidate)
        :take_back(_) => reopen_name(edit @album, candidate)
        :reject(_) => reject_name(edit @album, candidate, model.words())
        else => unlink_and_reject(edit @album, @figures[figure], candidate, model.words())
      }
    }
    :confirm_latest => @album.confirm(said.last() else return)
    :erase(at) => if not said.is_empty() { @album.withdraw(said[at % said.size]) }
    :erase_source(witness) => @album.erase_source((listed(@album, witness) else return).id)
    :link(one, other) => @album.link(@figures[one], @figures[other])
    :unlink(figure) => @album.unlink(@figures[figure])
    :set_life(person, start, length) => {
      (born, died) = span(start, length)
      @album.change_person(@people[person], Person {
        ..@album.people[@people[person]],
        life: Lifetime { born, died },
      })
    }
    :set_date(photo, start, length) => {
      (first, last) = span(start, length)
      changed = Photo { ..@album.photos[@photos[photo]], taken: Period { first, last } }
      @album.change_photo(@photos[photo], changed)
    }
    :remove_figure(figure) => {
      @album.remove_figure(@figures[figure])
      @figures[figure] = add_figure(edit @album, @photos[figure / 2])
    }
    :remove_photo(photo) => {
      @album.remove_photo(@photos[photo])
      @photos[photo] = add_photo(edit @album, 1901)
      for side in 0..2 {
        @figures[photo * 2 + side] = add_figure(edit @album, @photos[photo])
      }
    }
    :remove_person(person) => {
      @album.remove_person(@people[person])
      @people[person] = add_person(edit @album, model.words(), born: 1900, died: 1904)
    }
    :merge(kept, gone, takes_birth, takes_death) => if kept != gone {
      @album.merge(Merge { kept: @people[kept], gone: @people[gone], takes_birth, takes_death })
      @people[gone] = add_person(edit @album, model.words(), born: 1900, died: 1904)
    }
  }
}

fn Rig.accepts(edit self, model: Model, step: Step) -> Bool {
  @take_step(model, step) catch _ { return false }
  true
}

fn expect_same_records(rig: Rig, model: Model) {
  album = rig.album
  expect (album.people.size, album.photos.size, album.figures.size) == (3, 3, 6)
  expect album.suggestions.map(
    (_, it) => (it.figure, it.person, "{it.testimony.source}", it.verdict)
  ) == model.said.map(it => (rig.figures[it.figure], rig.people[it.person], it.source, it.verdict))
  expect album.suggestions.map((_, it) => it.offered_as.map(name => "{name}"))
    == model.said.map(it => it.offered_as)
  for person in 0..3 {
    (record, (born, died)) = (album.people[rig.people[person]], model.lives[person])
    expect record.name == model.main_names[person]
    expect record.life == Lifetime { born: Year(born), died: Year(died) }
    expect model.said.all(
      it => it.person != person or record.has_name(it.offered_as else record.name)
    )
  }

  expect sources(album).map(it => ("{it.name}", it.count, it.rejected))
    == [0, 1, 2].filter_map(witness => {
      own = model.said.filter(it => it.witness == witness)
      ((try own.first()).source, own.size, own.count(it => it.is_rejected()))
    })

  for photo in 0..3 {
    expect Survey.of(album, rig.photos[photo]).clashes.is_empty() == model.agrees(photo)
  }
}

// These are what the figure's panel is drawn from, and what its buttons are disabled by.
fn expect_same_figure(rig: Rig, model: Model, figure: Six) {
  (album, id, entry) = (rig.album, rig.figures[figure], rig.entry(figure))
  expect name_of(album, id) == model.names(figure).first().map(person => rig.people[person])
  expect entry.candidates.size == model.offered(figure).size
  for person in model.offered(figure) {
    expect (rig.candidate(figure, person).outlook is :possible | :confirmed)
      == model.confirming(figure, person).is_sound()
  }

  expect rejections_for(album, id).map(it => ("{it.said.testimony.source}", it.is_overruled))
    == model.said
      .filter(it => it.is_rejected() and model.are_linked(it.figure, figure))
      .map(it => (it.source, model.names(figure).has(it.person)))
  for other in 0..6 {
    (own, theirs) = (album.figures[id].chain, album.figures[rig.figures[other]].chain)
    expect (own == theirs) == model.are_linked(figure, other)
    expect (own == theirs or album.link_objection(own, theirs) is none)
      == (model.after(:link(figure, other)) is not none)
  }
}

fn expect_same_warnings(before: Album, rig: Rig, model: Model, step: Step, next: Model) {
  (after, losers, overruled) = (rig.album, model.losers(step, next), model.overruled(next))
  expect stranded(before, after).map(id => rig.figures.find(id) else -1).sorted() == losers
  expect newly_overruled(before, after).map(id => "{after.suggestions[id].testimony.source}")
    == overruled
  expect (warning(before, after) else "").split_text("•").list().size - 1
    == losers.size + overruled.size

  if step is :erase_source(witness) and listed(before, witness) is some(source) {
    unnamed =
      [0, 1, 2, 3, 4, 5].filter(it => not model.names(it).is_empty() and next.names(it).is_empty())
    erasure = Erasure.of(before, source)
    expect erasure.erased == model.said.size - next.said.size
    expect erasure.kept == next.said.count(it => it.witness == witness)
    expect erasure.unnamed.map(id => rig.figures.find(id) else -1).sorted() == unnamed
  }

  // No other button goes by way of the warning.
  expect overruled.is_empty()
    or step is :confirm(_) | :confirm_latest | :link(_, _) | :merge(_, _, _, _)
}

fn compare(steps: [Step]) {
  var rig = Rig(), model = Model {}
  for step in steps {
    (next, before) = (model.after(step), copy rig.album)
    expect rig.accepts(model, step) == (next is not none)
    if next is some(accepted) {
      expect_same_warnings(before, rig, model, step, accepted)
      model = copy accepted
    }

    model.turn += 1
    expect_same_records(rig, model)
    for figure in 0..6 { expect_same_figure(rig, model, figure) }
  }
}

test "the album accepts just the changes that keep the rules" (steps: List<Step>) { compare(steps) }

// Few steps are refused until some names have been confirmed, so each of these rounds tries one.
test "the album agrees with the model once it has names and links" (
  rounds: List<(Six, Three, Six, Step, Step)>,
) {
  set_time_limit(480s)
  compare(rounds.flat_map(((figure, person, other, first, second)) => {
    [Step.suggest(figure, person), :confirm_latest, first, :link(figure, other), second].list()
  }))
}

type FewRounds = List<(Six, Six, Three, Step)> where it.size <= 5

// Few steps overrule a rejection until a rejected name has been offered again.
test "the album agrees with the model once rejected names are on offer again" (rounds: FewRounds) {
  set_time_limit(120s)
  compare(rounds.flat_map(((figure, other, person, step)) => {
    [
      Step.suggest(figure, person),
      :reject(Pick { name: 0, seen_from: 0 }),
      :suggest(other, person),
      :confirm_latest,
      :link(figure, other),
      step,
    ].list()
  }))
}

type FewMerges = List<(Six, Three, Six, Three, Step, Bool, Bool)> where it.size <= 4

// Few merges are refused, or overrule anything, until the two records meet at a figure or a
// picture.
test "the album agrees with the model on merging rejected and confirmed names" (rounds: FewMerges) {
  set_time_limit(120s)
  compare(rounds.flat_map(((figure, rejected, other, named, step, keeps_named, takes_birth)) => {
    (kept, gone) = if keeps_named { (named, rejected) } else { (rejected, named) }
    [
      Step.suggest(figure, rejected),
      :reject(Pick { name: 0, seen_from: 0 }),
      :suggest(figure, named),
      :confirm_latest,
      :suggest(other, rejected),
      :confirm_latest,
      step,
      :merge(kept, gone, takes_birth, not takes_birth),
    ].list()
  }))
}

type FewErasures = List<(Six, Six, Three, Step, Three)> where it.size <= 4

// Few names rest on two sources' words until two confirmed figures are linked.
test "the album agrees with the model on erasing the source of confirmed names" (
  rounds: FewErasures,
) {
  set_time_limit(120s)
  compare(rounds.flat_map(((figure, other, person, step, witness)) => {
    [
      Step.suggest(figure, person),
      :confirm_latest,
      :suggest(other, person),
      :confirm_latest,
      :link(figure, other),
      step,
      :erase_source(witness),
    ].list()
  }))
}
