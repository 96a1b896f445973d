import test_tabs { css }
import ./opening { open_copied_link, open_with, phone }
import ./reading { choose, click_at, drag, names, notes, point_at, select, threads }
import ./samples { fullest_written, level_fan, score_of, unison, with_written }

with test_tabs

const third = with_written(score_of([unison(6000, 3)], []), 15_000, [6000, 6400])

test "dragging a note writes a bass line, which a link carries and Undo takes back" {
  tab = open_with(score_of([level_fan(0, 30_000, 4800, 7200, 4)], [(15_000, :f, :major)]))
  named = threads(tab)
  select(tab, "F")
  choose(tab, "Written")
  drag(tab, (15_000, 4800, 15_000, 5300))
  expect threads(tab) == [(0, 4800, 30_000, 5800), named[1], named[2], named[3]]
  expect tab.texts(css(".flag")) == ["F3 +3"] and notes(tab) == "F3 ×1, A3 ×1, F4 ×1, C5 ×1"

  friend = open_copied_link(tab)
  expect threads(friend) == threads(tab) and friend.texts(css(".flag")) == ["F3 +3"]

  tab.click("Undo")
  expect tab.texts(css(".flag")) == ["C3 +3"]
  tab.click("Undo")
  expect tab.texts(css("h2")) == ["F major"] and threads(tab) == named and tab.is_disabled("Undo")
}

test "a click on the line adds the nearest semitone, and a click on a note removes it" {
  tab = open_with(third)
  select(tab, "C4 +1")
  for (time, pitch, expected) in [
    (15_000, 6070, "C4 D♭4 E4"), (15_250, 7140, "C4 D♭4 E4 B4"), (14_900, 6430, "C4 D♭4 B4"),
    (15_000, 6030, "D♭4 B4"), (15_000, 7100, "D♭4"), (15_000, 6100, "D♭4"),
  ] {
    click_at(tab, time, pitch)
    expect names(tab) == expected
  }

  expect tab.has_text(css(".toast"), "needs at least one note")
}

test "only a selected, written chord's line takes clicks, and a drag from it still draws" {
  tab = open_with(third)
  click_at(tab, 15_000, 8000)
  select(tab, "C4 +1")
  click_at(tab, 15_400, 8000)
  expect tab.is_disabled("Undo") and names(tab) == ""

  select(tab, "C4 +1")
  drag(tab, (15_000, 8000, 20_000, 9000))
  expect tab.has_text(css(".prompt"), "Now drag a second line.")
  tab.click("Cancel")

  select(tab, "C4 +1")
  choose(tab, "Named")
  click_at(tab, 15_000, 8000)
  expect tab.texts(css(".flag")) == ["Dm"]
}

test "a note that's dragged over another never merges, and the drag is one step or none" {
  tab = open_with(third)
  select(tab, "C4 +1")
  point_at(tab, 15_000, 6000)
  tab.pointer_down()
  for (pitch, expected) in [(6210, "D4 E4"), (6400, "E♭4 E4"), (6420, "E4 F4"), (6000, "C4 E4")] {
    point_at(tab, 16_000, pitch)
    expect names(tab) == expected
  }

  tab.pointer_up()
  expect names(tab) == "C4 E4" and tab.is_disabled("Undo")

  point_at(tab, 15_000, 6000)
  tab.pointer_down()
  point_at(tab, 15_000, 5000)
  tab.press("escape")
  tab.pointer_up()
  expect names(tab) == "C4 E4" and tab.is_disabled("Undo")
}

test "a note is heard where it's dragged to, while the score plays" {
  tab = open_with(third)
  select(tab, "C4 +1")
  tab.click("Play")
  point_at(tab, 15_000, 6400)
  tab.pointer_down()
  point_at(tab, 15_000, 6500)

  // The speaker's tested claims hold the music to these threads.
  expect threads(tab).map(it => it.3).sorted() == [6000, 6000, 7000]
  tab.pointer_up()
  expect tab.is_visible("Pause")
}

test "notes in the corners of the paper can be clicked from outside it" {
  tab = open_with(with_written(score_of([], []), 30_000, [3600, 6000, 9600]))
  select(tab, "C2 +2")

  // The band round the line starts 12 pixels to its left, and 5 above the paper.
  for y in [2.0, 608.0] {
    tab.point_at(css(".written-line"), 15.0, y)
    tab.pointer_down()
    tab.pointer_up()
  }

  expect names(tab) == "C4"
}

test "on a phone's paper, a finger drags and taps notes, and a mouse moves one by a semitone" {
  tab = open_with(third, screen: phone)
  tab.tap("C4 +1")
  (paper, box) = (css(".paper"), tab.bounding_box(css(".paper")))
  (x, step) = (box.width / 2.0, box.height / 60.0)

  tab.finger_down(paper, x + 5.0, 36.0 * step + 8.0)
  for note in [40.0, 48.0] { tab.finger_move(paper, x, note * step + 8.0) }
  tab.finger_up()
  expect names(tab) == "C3 E4"
  for note in [12.0, 32.0] {
    tab.finger_down(paper, x, note * step)
    tab.finger_up()
  }

  expect names(tab) == "C3 C6" and step < 6.0
  tab.point_at(paper, x, 12.0 * step)
  tab.pointer_down()
  tab.point_at(paper, x, 11.0 * step)
  tab.pointer_up()
  expect names(tab) == "C3 D♭6"
}

test "a note is dragged in the largest score, with twelve chords of eight notes" {
  set_time_limit(120s)
  var score = fullest_written(1)
  score.set_written(0, [4000, 5000, 5500, 6000, 6500, 7000, 7500, 8000])
  tab = open_with(score)
  tab.click(css(".flag:first-child"))
  drag(tab, (1500, 4000, 1500, 8500))
  expect names(tab) == "D3 G3 C4 F4 B♭4 E♭5 A♭5 D♭6" and tab.count(css(".thread")) == 384
  expect tab.count(css("[data-marker='0'] .pin")) == 8
}
