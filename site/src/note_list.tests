import test_tabs { css, wait }
import ./opening { laptop, open_with, phone }
import ./reading { choose, names, notes, threads }
import ./samples { score_of, unison, with_written }
import ./score { Score }
import ./written { Written }

with test_tabs

fn lone_chord(pitches: Written) -> Score { with_written(score_of([], []), 15_000, pitches) }

test "the panel adds, moves and removes notes, and each edit is one step to undo" {
  tab = open_with(with_written(score_of([unison(6000, 2)], []), 30_000, [6000]), screen: laptop)
  tab.click(css(".flag"))
  tab.type("Note to add", "E4")
  tab.click("Add note")
  expect notes(tab) == "C4 ×1, E4 ×1"
  tab.click("Lower E4")
  tab.click("Raise C4")
  expect threads(tab).map(it => it.3).sorted() == [6100, 6300]
  tab.click("Remove D♭4")
  expect notes(tab) == "E♭4 ×2"

  for earlier in ["D♭4 E♭4", "C4 E♭4", "C4 E4", "C4"] {
    tab.click("Undo")
    expect names(tab) == earlier
  }

  expect tab.is_disabled("Undo")
}

test "the keys keep to one note as it hops over others, and Delete removes just that note" {
  tab = open_with(lone_chord([6000, 6100, 6200, 6700]), screen: laptop)
  tab.click(css(".flag"))
  tab.press_in("Raise C4", "enter")
  expect names(tab) == "D♭4 D4 E♭4 G4" and tab.is_focused("Raise E♭4")
  for (key, expected) in [
    ("up", "D♭4 D4 E4 G4"), ("down", "D♭4 D4 E♭4 G4"), ("down", "C4 D♭4 D4 G4"),
    ("delete", "D♭4 D4 G4"),
  ] {
    tab.press(key)
    expect names(tab) == expected
  }

  // The focus stays among the notes, even when its row goes.
  tab.press_in("Remove G4", "backspace")
  for _ in 0..2 { tab.press("delete") }
  expect names(tab) == "D♭4" and tab.count(css(".flag")) == 1
}

test "a ninth note is refused with the reason, and so is one that's there already" {
  tab = open_with(lone_chord([3600, 4000, 4400, 4800, 5200, 5600, 6000, 9600]), screen: laptop)
  tab.click(css(".flag"))
  tab.click("Add note")
  expect tab.has_text(css(".toasts"), "C4 is in this chord already.")
  tab.type("Note to add", "D4")
  tab.click("Add note")
  expect tab.has_text(css(".toasts"), "A written chord holds eight notes.")
  for label in ["Raise C7", "Lower C2"] { tab.click(label) }
  expect tab.texts(css(".flag")) == ["C2 +7"] and tab.is_disabled("Undo")
}

test "on blank paper a chord is written from its root, and its last note can't be removed" {
  tab = open_with(score_of([], [(15_000, :b_flat, :major)]), screen: laptop)
  tab.click(css(".flag"))
  choose(tab, "Written")
  expect notes(tab) == "B♭4 ×0, D5 ×0, F5 ×0"
  for label in ["Remove F5", "Remove D5"] { tab.click(label) }
  expect tab.texts(css(".flag")) == ["B♭4"] and tab.count(css(".toast")) == 0
  tab.click("Remove B♭4")
  expect notes(tab) == "B♭4 ×0" and tab.has_text(css(".toast"), "needs at least one note")

  choose(tab, "Named")
  choose(tab, "Written")
  expect names(tab) == "B♭4 D5 F5"
}

test "a finger can make each edit on a phone, with the score in view" {
  tab = open_with(lone_chord([6000, 6100, 6200]), screen: phone)
  tab.tap("C4 +2")
  tab.type("Note to add", "B3")
  for label in ["Add note", "Raise D4", "Remove D♭4"] {
    tab.tap(label)
    wait(1s)  // A row comes where Add note was, and a quick second tap there would be ignored.
  }

  expect names(tab) == "B3 C4 E♭4"
  expect tab.bounding_boxes(css(".notes button")).all(box => min(box.width, box.height) >= 32.0)
  expect tab.bounding_box(css(".paper")).y > 0.0 and not tab.overflows_horizontally(css("html"))
}
