// Whatever is pressed in a tab, whichever of its saves fail and whenever it sleeps, another tab's
// saved work stays. The only exception is work that was on show when a Replace was asked about.
import random
import test_tabs { BrowserTab, css, open_tab }
import ./rules/album { Album }
import ./rules/fixtures { add_figure, add_person, add_photo, suggest }
import ./steps { backup_of, open_backup, open_with, saved_album, store_album }

with test_tabs

type Press = add_box | remove_box | undo | redo | replace | replace_slowly

// Each piece of the other tab's work is a new name for the first box.
type Trial {
  tab: BrowserTab,
  dice: random.Rng,
  names: Int = 0,
  // The other tab's names that have to stay saved.
  owed: List<Text> = [],
}

fn one_box() -> Album {
  var album = Album()
  _ = add_figure(edit album, add_photo(edit album, 1912))
  album
}

fn Trial.new(seed: Int) -> Trial { Trial { tab: open_with(one_box()), dice: random.new(seed) } }

fn Trial.other_saves(edit self) {
  @names += 1
  name = "Name {@names} Lamb"
  var album = saved_album(@tab)
  suggest(edit album, album.figures.keys()[0], add_person(edit album, name))

  store_album(@tab, album, is_heard: @dice.below(2) == 0)
  @owed.push(name)
}

// If she's slow, the other tab saves while the question is open.
fn Trial.replace(edit self, is_slow: Bool) {
  shown = @tab.texts(css(".caption")).join("")
  @tab.click("Your album")
  open_backup(@tab, backup_of(one_box()))
  if is_slow { @other_saves() }
  @tab.click("Replace")
  @owed.retain(name => not shown.contains(name))
  if @tab.count(css("dialog")) > 0 { @tab.click("Done") }
}

fn Trial.press(edit self, press: Press) {
  match press {
    :add_box => {
      if @tab.count(css(".hint")) == 0 { @tab.press("b") }
      @tab.press_in("add a box", "enter")
    }
    :remove_box => if @tab.count(css(".box")) > 1 {
      for key in ["escape", "p", "delete"] { @tab.press(key) }
    }
    :undo => @tab.press("ctrl+z")
    :redo => @tab.press("ctrl+shift+z")
    :replace | :replace_slowly => @replace(press == :replace_slowly)
  }

  saved = saved_album(@tab).people.map((_, person) => "{person.name}")
  expect @owed.filter(name => not saved.has(name)) == []
}

fn Trial.press_any(edit self) { @press(Press.all[@dice.below(Press.all.size)]) }

test "no run of changes, Undo, Redo and Replace loses what another tab has saved" {
  set_time_limit(240s)
  var trial = Trial(each(1..=8))
  for _ in 0..4 {
    // Storage that's full still takes a smaller album, so boxes are added to make a save fail.
    trial.tab.set_storage_full(trial.dice.below(4) > 0)
    for press in [Press.add_box, :add_box, :undo] { trial.press(press) }
    if trial.dice.below(2) == 0 { trial.press_any() }
    trial.tab.set_storage_full(false)

    trial.other_saves()
    for _ in 0..3 { trial.press_any() }
    if trial.dice.below(2) == 0 { trial.tab.reload() }
  }
}
