// A tab that couldn't save, by itself and once it has been overtaken by one that could.
import random
import test_tabs { BrowserTab, css, open_tab }
import ./rules/album { Album }
import ./rules/fixtures { add_figure, add_person, add_photo }
import ./steps {
  backup_of, captioned, choose, open_backup, open_with, reject, saved_album, saved_text,
  store_album, store_text, suggest,
}

with test_tabs

// Nothing else on the page may say that a save failed.
fn is_warned(tab: BrowserTab) -> Bool {
  has_warning = tab.count(css(".unsaved")) == 1
  expect tab.has_text(css("body"), "couldn't be saved") == has_warning
  has_warning
}

test "each change that can't be saved is reported, in a warning that can't be dismissed" {
  tab = open_tab("/")
  tab.set_storage_full(true)
  for (number, name) in [(14, "Lily Marsh"), (5, "Tom Hale")] {
    choose(tab, number)
    tab.click("Confirm {name}")
    expect is_warned(tab) and tab.texts(css(".unsaved button")) == ["Download a backup"]
  }
}

test "whichever way of saving fails, there's a warning until one works" {
  set_time_limit(120s)
  buttons = each("Confirm Lily Marsh", "Undo", "Redo", "Your album|Start empty|Replace")
  tab = open_tab("/")
  for (number, name) in [(12, "George Reeve"), (14, "Lily Marsh")] {
    choose(tab, number)
    tab.click("Confirm {name}")
  }

  tab.press("ctrl+z")
  expect not is_warned(tab)
  tab.set_storage_full(true)
  for button in buttons.split('|') { tab.click(button) }
  expect is_warned(tab)

  tab.click("Download a backup")
  expect not tab.downloads()[0].body.contains(saved_text(tab) else "")
  tab.set_storage_full(false)
  tab.click(if buttons == "Undo" { "Redo" } else { "Undo" })
  expect not is_warned(tab)
}

const overtaken = "That would overwrite what another tab has saved. Download a backup of this tab's album, and then reload the page."

// Lily Marsh is saved, and Bertie Lamb isn't. The second tab is opened between the two.
fn fail_to_save() -> (BrowserTab, BrowserTab) {
  first = open_tab("/")
  choose(first, 14)
  first.click("Confirm Lily Marsh")
  second = open_tab("/")
  first.set_storage_full(true)
  choose(first, 8)
  suggest(first, "Bertie Lamb", "Joan Pryce")
  expect is_warned(first)
  first.set_storage_full(false)
  (first, second)
}

fn overtake(tab: BrowserTab) {
  choose(tab, 10)
  reject(tab, "Doris Tanner", "Not born yet")
}

fn expect_saved_work(tab: BrowserTab) {
  expect (captioned(tab, 14), captioned(tab, 8)) == ("Lily Marsh", "unknown")
  choose(tab, 10)
  expect tab.has_text(css(".panel"), "Doris Tanner, from Alan Reeve")
  expect tab.texts(css(".reason")) == ["Reason: Not born yet"]
}

fn expect_own_backup(tab: BrowserTab) {
  tab.click("Download a backup")
  expect tab.downloads()[0].body.contains("Bertie Lamb")
}

test "after a failed save, Undo and Redo don't save over another tab's work" {
  set_time_limit(120s)
  (first, second) = fail_to_save()
  overtake(second)
  for button in ["Undo", "Undo"] { first.click(button) }
  first.press("ctrl+shift+z")
  expect_saved_work(second)
  expect_saved_work(open_tab("/"))
  expect is_warned(first) and first.is_visible(overtaken)
  expect_own_backup(first)
}

test "after a failed save, Redo of a step undone before another tab saved keeps that tab's work" {
  set_time_limit(120s)
  (first, second) = fail_to_save()
  first.set_storage_full(true)
  for button in ["Undo", "Undo"] { first.click(button) }
  first.set_storage_full(false)
  overtake(second)
  first.click("Redo")
  expect_saved_work(second)
  expect is_warned(first) and first.is_visible(overtaken)
}

test "after a failed save and another tab's work, Replace is refused until a reload" {
  set_time_limit(120s)
  (first, second) = fail_to_save()
  overtake(second)
  for button in ["Your album", "Start empty", "Replace"] { first.click(button) }
  expect_saved_work(second)
  expect first.texts(css("dialog .problem")) == [overtaken]
  first.click("Done")
  expect_own_backup(first)

  first.reload()
  expect_saved_work(first)
  for button in ["Your album", "Start empty", "Replace"] { first.click(button) }
  expect first.is_visible("The album is empty") and second.is_visible("The album is empty")
}

test "a tab that takes back its unsaved work by hand catches up, and has nothing to undo" {
  set_time_limit(120s)
  (first, second) = fail_to_save()
  first.click("Undo")
  first.set_storage_full(true)
  choose(first, 12)
  first.click("Confirm George Reeve")
  first.set_storage_full(false)
  overtake(second)
  first.click("Take back")
  first.press("ctrl+z")
  for tab in [second, first] { expect_saved_work(tab) }
  expect not is_warned(first) and first.is_disabled("Undo")
}

test "after a failed save, Undo and Replace save if no other tab has, even to cleared storage" {
  set_time_limit(120s)
  (first, second) = fail_to_save()
  if each(false, true) { store_text(first, none) }
  buttons = each("Undo|Undo", "Your album|Restore the sample|Replace")
  for button in buttons.split('|') { first.click(button) }
  expect not is_warned(first) and saved_text(first) is not none
  expect captioned(second, 14) == "possibly Lily Marsh"
}

type Press = add_box | remove_box | undo | redo | replace | replace_slowly

// Each piece of the other tab's work is a new name for the first box.
type Trial {
  tab: BrowserTab,
  dice: random.Rng,
  names: Int = 0,
  // The other tab's names that have to stay saved.
  owed: List<Text> = [],
}

fn one_box() -> Album {
  var album = Album()
  _ = add_figure(edit album, add_photo(edit album, 1912))
  album
}

fn Trial.new(seed: Int) -> Trial { Trial { tab: open_with(one_box()), dice: random.new(seed) } }

fn Trial.other_saves(edit self) {
  @names += 1
  name = "Name {@names} Lamb"
  var album = saved_album(@tab)
  fixtures.suggest(edit album, album.figures.keys()[0], add_person(edit album, name))

  store_album(@tab, album, is_heard: @dice.below(2) == 0)
  @owed.push(name)
}

// If she's slow, the other tab saves while the question is open.
fn Trial.replace(edit self, is_slow: Bool) {
  shown = @tab.texts(css(".caption")).join("")
  @tab.click("Your album")
  open_backup(@tab, backup_of(one_box()))
  if is_slow { @other_saves() }
  @tab.click("Replace")
  @owed.retain(name => not shown.contains(name))
  if @tab.count(css("dialog")) > 0 { @tab.click("Done") }
}

fn Trial.press(edit self, press: Press) {
  match press {
    :add_box => {
      if @tab.count(css(".hint")) == 0 { @tab.press("b") }
      @tab.press_in("add a box", "enter")
    }
    :remove_box => if @tab.count(css(".box")) > 1 {
      for key in ["escape", "p", "delete"] { @tab.press(key) }
    }
    :undo => @tab.press("ctrl+z")
    :redo => @tab.press("ctrl+shift+z")
    :replace | :replace_slowly => @replace(press == :replace_slowly)
  }

  saved = saved_album(@tab).people.map((_, person) => "{person.name}")
  expect @owed.filter(name => not saved.has(name)) == []
}

fn Trial.press_any(edit self) { @press(Press.all[@dice.below(Press.all.size)]) }

// Whatever is pressed in a tab, whichever of its saves fail and whenever it sleeps, another tab's
// saved work stays. The only exception is work that was on show when a Replace was asked about.
test "no run of changes, Undo, Redo and Replace loses what another tab has saved" {
  set_time_limit(240s)
  var trial = Trial(each(1..=8))
  for _ in 0..4 {
    // Storage that's full still takes a smaller album, so boxes are added to make a save fail.
    trial.tab.set_storage_full(trial.dice.below(4) > 0)
    for press in [Press.add_box, :add_box, :undo] { trial.press(press) }
    if trial.dice.below(2) == 0 { trial.press_any() }
    trial.tab.set_storage_full(false)

    trial.other_saves()
    for _ in 0..3 { trial.press_any() }
    if trial.dice.below(2) == 0 { trial.tab.reload() }
  }
}
