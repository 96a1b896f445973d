import test_tabs { css, open_tab }
import ./opening { open_with }
import ./reading { click_at, drag, threads }
import ./samples { level_fan, score_of }
import ./score { Score }

with test_tabs

const one_fan = score_of([level_fan(5000, 15_000, 5000, 7000, 3)], [])
const level = [(5000, 5000, 15_000, 5000), (5000, 6000, 15_000, 6000), (5000, 7000, 15_000, 7000)]

test "two drags stretch a fan, which is saved and can be undone" {
  tab = open_with(Score())
  expect tab.is_visible("Drag anywhere to draw a guide line.")
  drag(tab, (2000, 4000, 4300, 6300))
  expect tab.has_text(css(".prompt"), "Now drag a second line.") and threads(tab).is_empty()
  drag(tab, (20_000, 8600, 22_300, 4000))
  fan = List.filled_by(24, i => (2000 + i * 100, 4000 + i * 100, 20_000 + i * 100, 8600 - i * 200))
  expect threads(tab) == fan and tab.count(css(".prompt p")) == 0

  tab.click("Undo")
  expect threads(tab).is_empty() and tab.is_disabled("Undo")
  tab.click("Redo")
  tab.reload()
  expect threads(tab) == fan
}

test "a first guide can be canceled, and a click doesn't count as the second" {
  tab = open_with(Score())
  drag(tab, (2000, 4000, 4000, 6000))
  click_at(tab, 20_000, 5000)
  expect tab.count(css(".guide")) == 1
  tab.click("Cancel")
  expect tab.count(css(".guide")) == 0 and tab.is_disabled("Undo")
}

test "a click on a thread selects its fan, and a click on bare paper doesn't" {
  tab = open_with(one_fan)
  click_at(tab, 8000, 6080)
  expect tab.count(css(".grip")) == 5
  click_at(tab, 16_000, 6000)
  expect tab.count(css(".grip")) == 0
}

test "a grip reshapes the fan, and each drag is one step to undo" {
  tab = open_with(one_fan)
  click_at(tab, 8000, 6000)
  drag(tab, (15_000, 7000, 17_000, 9000))
  expect threads(tab) == [level[0], (5000, 6000, 16_000, 7000), (5000, 7000, 17_000, 9000)]
  tab.click("Undo")
  drag(tab, (10_000, 6000, 1000, 5000))
  expect threads(tab) == [(0, 4000, 10_000, 4000), (0, 5000, 10_000, 5000), (0, 6000, 10_000, 6000)]
  tab.click("Undo")
  expect threads(tab) == level and tab.is_disabled("Undo")
}

test "the arrow keys move a grip, and a run of them is one step" {
  tab = open_with(one_fan)
  click_at(tab, 8000, 6000)
  for key in ["up", "up", "left"] { tab.press_in("Start of the first guide", key) }
  expect threads(tab)[0] == (4750, 5200, 15_000, 5000)
  tab.click("Undo")
  expect threads(tab) == level
}

test "a second finger is ignored, and an interrupted drag changes nothing" {
  tab = open_with(one_fan)
  click_at(tab, 8000, 6000)
  tab.finger_down(css(".paper"), 600.0, 260.0)
  tab.finger_move(css(".paper"), 600.0, 160.0)
  tab.finger_down(css(".paper"), 900.0, 400.0, finger: 2)
  tab.finger_move(css(".paper"), 1000.0, 500.0, finger: 2)
  tab.finger_up(finger: 2)
  expect threads(tab)[2] == (5000, 7000, 15_000, 8000) and tab.count(css(".guide")) == 2
  tab.cancel_touch()
  expect threads(tab) == level and tab.is_disabled("Undo")
}

test "a ninth fan is refused, with the reason" {
  tab = open_with(score_of(List.filled(8, level_fan(5000, 15_000, 5000, 7000, 2)), []))
  drag(tab, (20_000, 4000, 24_000, 6000))
  expect tab.has_text(css(".toast"), "A score holds eight fans.")
  expect tab.count(css(".guide")) == 16
}

test "another tab shows a change, and can't undo over it" {
  first = open_with(one_fan)
  second = open_tab("/")
  click_at(first, 8000, 6000)
  first.press_in("Move the whole fan", "up")
  expect threads(second)[0] == (5000, 5100, 15_000, 5100)
  second.store(:local, "score", "\{}")
  expect threads(first).is_empty() and first.is_disabled("Undo")
}
