import test_tabs { BrowserTab, css, open_tab, role, wait }
import ./opening { laptop, open_with }
import ./reading { drag, point_at, threads }
import ./samples { level_fan, score_of }

with test_tabs

const one_fan = score_of([level_fan(5000, 15_000, 5000, 7000, 2)], [])

test "Space plays and pauses once, whichever button has the focus" {
  tab = open_tab("/")
  tab.click("Add fan")
  tab.key_down("space")
  tab.key_repeat("space")
  tab.key_up("space")
  wait(1s)
  expect tab.is_visible("Pause") and tab.count(css(".fan")) == 4
  tab.press_in("Pause", "space")
  tab.press("0")
  expect tab.is_visible("Play") and tab.texts(role(:timer)) == ["0.0 / 30 s"]
}

test "Space is left to the switch and to the menu" {
  tab = open_tab("/")
  tab.press_in("Let chords ring on", "space")
  expect not tab.is_checked("Let chords ring on") and tab.is_visible("Play")
  tab.click("Examples")
  tab.press_in("One curve", "space")
  expect tab.count(css(".fan")) == 1 and tab.is_visible("Play")
}

test "keys add, remove, undo and redo" {
  tab = open_with(one_fan)
  for (key, fans, chords) in [
    ("f", 2, 0), ("c", 2, 1), ("delete", 2, 0), ("backspace", 2, 0), ("ctrl+z", 2, 1),
    ("ctrl+z", 2, 0), ("ctrl+z", 1, 0), ("ctrl+shift+z", 2, 0), ("ctrl+y", 2, 1),
  ] {
    tab.press(key)
    expect (tab.count(css(".fan")), tab.count(css(".flag"))) == (fans, chords)
  }
}

test "Escape or Undo drops a drag, and letting go afterward changes nothing" {
  tab = open_with(one_fan)
  tab.click("Gold")
  for key in ["escape", "ctrl+z"] {
    point_at(tab, 15_000, 7000)
    tab.pointer_down()
    point_at(tab, 20_000, 9000)
    expect threads(tab)[1] == (5000, 7000, 20_000, 9000)
    tab.press(key)
    point_at(tab, 21_000, 9000)
    tab.pointer_up()
    expect threads(tab)[1] == (5000, 7000, 15_000, 7000) and tab.is_disabled("Undo")
  }
}

test "a fan that's removed in the middle of a drag stays removed" {
  tab = open_with(one_fan)
  tab.click("Gold")
  point_at(tab, 15_000, 7000)
  tab.pointer_down()
  point_at(tab, 20_000, 9000)
  tab.press("delete")
  point_at(tab, 21_000, 9000)
  tab.pointer_up()
  expect tab.count(css(".guide")) == 0
}

test "Undo takes back a first guide" {
  tab = open_with(one_fan)
  drag(tab, (20_000, 4000, 22_000, 6000))
  tab.click("Undo")
  expect tab.count(css(".guide")) == 2 and tab.count(css(".prompt p")) == 0
}

test "the keys are listed" {
  tab = open_tab("/")
  tab.click("Keys")
  expect tab.is_visible("Play or pause")
}

test "an arrow key in the middle of a drag doesn't double the drag" {
  tab = open_with(one_fan)
  tab.click("Gold")
  point_at(tab, 15_000, 7000)
  tab.pointer_down()
  point_at(tab, 20_000, 8000)
  tab.press("up")
  tab.pointer_up()
  expect threads(tab)[1] == (5000, 7000, 20_000, 8100)
}

// Presses on a grip or a flag, drags it some pixels, presses a key, and cancels the drag.
fn saved_after_canceled_drag(target: Str, pixels: F64, key: Str) -> Text? {
  tab = open_with(score_of(one_fan.fans, [(8000, :c, :minor)]), screen: laptop)
  tab.click("Gold")
  tab.point_at(target, 12.0, 12.0)
  tab.pointer_down()
  tab.point_at(target, 12.0 + pixels, 12.0)
  tab.press(key)
  tab.press("escape")
  tab.pointer_up()
  saved = tab.stored(:local, "score")
  tab.close()
  saved
}

test "a drag that's canceled leaves no trace, whichever key was pressed during it" {
  set_time_limit(120s)
  (target, key) = (each("Move the whole fan", "Cm"), each("left", "up", "f", "c", "delete"))
  expect saved_after_canceled_drag(target, 100.0, key)
    == saved_after_canceled_drag(target, 0.0, key)
}

const one_chord = score_of(one_fan.fans, [(8000, :c, :minor)])

test "Backspace and Delete leave the selected chord alone while the Examples menu is open" {
  tab = open_with(one_chord)
  tab.click("Cm")
  tab.click("Examples")
  for key in ["backspace", "delete"] { tab.press(key) }
  expect tab.texts(css(".flag")) == ["Cm"]

  tab.press("escape")
  tab.click("Cm")
  tab.press("delete")
  expect tab.count(css(".flag")) == 0
}

type Opening = by_pointer | by_enter | by_arrow
type Place = where_it_opens | after_an_arrow | under_the_pointer | after_typing

fn open_menu(tab: BrowserTab, opening: Opening, place: Place) {
  match opening {
    :by_pointer => tab.click("Examples")
    :by_enter => tab.press_in("Examples", "enter")
    :by_arrow => tab.press_in("Examples", "down")
  }

  match place {
    :where_it_opens => {}
    :after_an_arrow => tab.press("up")
    :under_the_pointer => tab.hover("Vaults")
    :after_typing => tab.press("v")
  }
}

test "no plain key edits the score behind the menu, wherever the focus is in it" {
  set_time_limit(120s)
  tab = open_with(one_chord)
  tab.click(each("Cm", "Gold"))
  for opening in Opening.all {
    for place in Place.all {
      open_menu(tab, opening, place)
      for key in ["backspace", "delete", "f", "c"] { tab.press(key) }
      expect tab.count(role(:menu)) == 1 and tab.is_disabled("Undo")
      tab.press("escape")
    }
  }

  // Once it's closed, the selection is still there to remove.
  tab.press("delete")
  expect tab.count(css(".fan")) + tab.count(css(".flag")) == 1
}
