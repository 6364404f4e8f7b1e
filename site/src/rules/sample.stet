// The album that a first visit opens on. The village and everyone in it are made up.
import ./album { Album }
import ./records { FigureId, Person, PersonId, Photo, SuggestionId, Sureness, Testimony }
import ./scenes { Role, Scene, Setting, Sitter }
import ./years { Lifetime, Period, Year }

table Villager | full_name: Str | born: Year? | died: Year? | face: u32 {
  josiah       | "Josiah Wren"  | 1861        | 1934        | 3
  martha       | "Martha Finch" | 1876        | 1950        | 64
  tom          | "Tom Hale"     | 1899        | 1917        | 18
  walter       | "Walter Pryce" | 1900        | 1972        | 25
  edith        | "Edith Finch"  | 1901        | 1987        | 12
  nellie       | "Nellie Cobb"  | 1901        | 1979        | 31
  rose         | "Rose Tanner"  | 1902        | none        | 47
  sidney       | "Sidney Cobb"  | 1902        | 1968        | 9
  ada          | "Ada Finch"    | 1903        | 1991        | 5
  harold       | "Harold Finch" | 1905        | 1944        | 40
  lily         | "Lily Marsh"   | 1905        | 1999        | 52
  doris        | "Doris Tanner" | 1918        | 2009        | 77
  george       | "George Reeve" | none        | none        | 36
}

// An album that's being filled, and the ids that it has given the villagers.
type Draft { album: Album, people: List<PersonId> }

pub fn sample_album() -> Album {
  fill() catch _ { panic("the sample breaks the album's rules") }
}

fn fill() -> Album {
  var album = Album()
  people = Villager.all.map(it => album.add_person(Person {
    name: it.full_name,
    life: Lifetime { born: it.born, died: it.died },
  }))

  var draft = Draft { album, people }
  school = draft.add_school()
  draft.add_harvest(school)
  draft.add_wedding(school)
  _ = draft.album.add_photo(Photo {
    title: "The infants' class",
    taken: Period { first: 1933, last: 1935 },
    scene: Scene.invent(:school, [5, 4], 8),
  })

  draft.album
}

fn Draft.add_school(edit self) -> List<FigureId> {
  rows: List<List<Sitter>> = [
    [
      known(:man, :josiah), known(:girl, :edith), stranger(:boy, 101), known(:girl, :ada),
      known(:boy, :tom), known(:girl, :nellie), known(:boy, :walter),
    ],
    [
      stranger(:boy, 102), known(:boy, :sidney), known(:girl, :rose), stranger(:girl, 103),
      known(:boy, :george), known(:boy, :harold),
    ],
    [
      known(:girl, :lily), stranger(:boy, 104), stranger(:girl, 105), stranger(:boy, 106),
      stranger(:girl, 107),
    ],
  ]

  // The last two are left for the visitor to box.
  figures =
    @add_boxed("Ashby village school", Period { first: 1912, last: 1912 }, :school, rows, 16)
  @album.confirm(@offer(figures[0], :josiah, "The back of the print", :certain, "Mr Wren, master"))
  @album.confirm(@offer(figures[1], :edith, "Joan Pryce", :certain, "My great-aunt"))
  @offer(figures[4], :tom, "Peter Hale", :certain, "We have his army portrait at home")
  @offer(figures[5], :nellie, "Mary Cobb", :fairly_sure)
  @offer(figures[5], :rose, "Peter Hale", :guess)
  @offer(figures[2], :tom, "Joan Pryce", :fairly_sure, "Gran always pointed to the boy by the door")
  @album.confirm(@offer(figures[8], :sidney, "Mary Cobb", :certain, "My grandfather"))
  @offer(figures[9], :doris, "Alan Reeve", :guess, "She has the Tanner look")
  nellie = @offer(figures[10], :nellie, "Alan Reeve", :guess)
  @album.reject(nellie, "Mary Cobb says that Nellie was the tallest girl, and always at the back")
  @offer(figures[11], :george, "Alan Reeve", :fairly_sure)
  @album.confirm(@offer(figures[12], :harold, "Joan Pryce", :certain))
  @offer(figures[13], :lily, "Mary Cobb", :guess)
  figures
}

fn Draft.add_harvest(edit self, school: [FigureId]) {
  rows: List<List<Sitter>> = [
    [stranger(:man, 111), known(:man, :tom), known(:woman, :martha), known(:man, :walter)],
    [known(:girl, :doris), stranger(:woman, 112), stranger(:boy, 113)],
  ]

  figures = @add_boxed("Harvest at Glebe Farm", Period { first: 1915, last: 1923 }, :field, rows, 7)
  @offer(figures[1], :tom, "Peter Hale", :fairly_sure, "Just before he joined up")
  @offer(figures[2], :martha, "Joan Pryce", :fairly_sure)
  @offer(figures[4], :doris, "Alan Reeve", :fairly_sure)
  @album.link(school[6], figures[3])
}

fn Draft.add_wedding(edit self, school: [FigureId]) {
  rows: List<List<Sitter>> = [
    [
      known(:woman, :rose), known(:man, :sidney), stranger(:woman, 121), known(:man, :josiah),
      stranger(:man, 101), known(:man, :harold),
    ],
    [
      known(:woman, :edith), known(:groom, :walter), known(:bride, :ada), known(:woman, :martha),
      stranger(:girl, 122),
    ],
  ]

  figures = @add_boxed("The Pryce wedding", Period { first: 1926, last: 1926 }, :church, rows, 11)
  @offer(figures[0], :rose, "Alan Reeve", :fairly_sure)
  @offer(figures[3], :josiah, "Peter Hale", :guess, "The old schoolmaster?")
  @offer(figures[4], :tom, "Joan Pryce", :guess)
  @album.confirm(@offer(figures[7], :walter, "The parish magazine", :certain, "July 1926"))
  @album.confirm(@offer(figures[8], :ada, "The parish magazine", :certain, "July 1926"))
  @offer(figures[8], :ada, "Joan Pryce", :certain, "My grandmother")
  @album.confirm(@offer(figures[9], :martha, "Joan Pryce", :certain, "The bride's mother"))
  for (pupil, guest) in [(8, 1), (1, 6), (6, 7), (3, 8)] {
    @album.link(school[pupil], figures[guest])
  }
}

fn known(role: Role, villager: Villager) -> Sitter { Sitter { role, face: villager.face } }
fn stranger(role: Role, face: u32) -> Sitter { Sitter { role, face } }

// Adds a picture, and boxes its first few sitters.
fn Draft.add_boxed(
  edit self,
  title: Str,
  taken: Period,
  setting: Setting,
  rows: List<List<Sitter>>,
  count: Size,
) -> List<FigureId> {
  scene = Scene { setting, rows }
  photo = @album.add_photo(Photo { title, taken, scene })
  scene.poses()[..count].map(pose => @album.add_figure(photo, scene.head_box(pose.face_point())))
}

fn Draft.offer(
  edit self,
  figure: FigureId,
  who: Villager,
  source: Str,
  sureness: Sureness,
  remark: Str = "",
) -> ignorable SuggestionId {
  @album.suggest(figure, @people[Int(who)], Testimony { source, sureness, remark })
}
