import test_tabs { BrowserTab, css, open_tab, role, wait }
import ./opening { open_with }
import ./reading { choose, select }
import ./samples { level_fan, score_of }

with test_tabs

fn clock(tab: BrowserTab) -> Text { tab.texts(role(:timer))[0] }

// Puts the pointer on the ruler, at a fraction of its width.
fn point_on_ruler(tab: BrowserTab, fraction: F64) {
  tab.point_at("Playhead", tab.bounding_box("Playhead").width * fraction, 10.0)
}

test "the playhead runs, pauses, and goes back to the start" {
  tab = open_tab("/")
  tab.click("Play")
  wait(2s)
  tab.click("Pause")
  wait(1s)
  expect clock(tab) == "2.0 / 30 s"
  expect tab.count(role(:alert)) == 0
  tab.click("Back to the start")
  expect clock(tab) == "0.0 / 30 s"
}

test "it stops at the end unless it loops, even in a hidden tab" {
  tab = open_tab("/")
  for (button, time) in [("Play", "0.0 / 30 s"), ("Pause", "2.0 / 30 s")] {
    tab.click("Play")
    tab.hide()
    wait(31s)
    tab.show()
    wait(1s)
    expect tab.is_visible(button) and clock(tab) == time
    tab.click("Loop")
  }
}

test "holding the ruler holds the moment, and play goes on from there" {
  tab = open_tab("/")
  tab.click("Play")
  point_on_ruler(tab, 0.5)
  tab.pointer_down()
  wait(1s)
  expect clock(tab) == "15.0 / 30 s"
  tab.pointer_up()
  wait(1s)
  expect clock(tab) == "16.0 / 30 s"
}

test "the playhead snaps to a marker, and lights the threads only while it's held" {
  tab = open_tab("/")
  point_on_ruler(tab, 28.7 / 30.0)
  tab.pointer_down()
  expect clock(tab) == "28.6 / 30 s"
  expect tab.attribute(css(".beads[data-silk=gold]"), "d") == ""
  beads = tab.attribute(css(".beads[data-silk=coral]"), "d") else panic("no beads")
  pitches = beads.split_text("L28600 -").list()[1..].map(it => it.first_bytes(4).to_int() else 0)
  expect pitches.size == 40

  // The two chords before this one hold one thread. The rest are on a D, an F♯ or an A.
  expect pitches.count(it => [200, 600, 900].any(note => (it % 1200 - note).abs() <= 1)) == 39
  tab.pointer_up()
  expect tab.count(css(".beads")) == 0 and clock(tab) == "28.6 / 30 s"
}

test "an interrupted touch doesn't leave the moment sounding" {
  tab = open_tab("/")
  tab.finger_down("Playhead", 300.0, 10.0)
  expect tab.count(css(".beads")) == 3
  tab.cancel_touch()
  expect tab.count(css(".beads")) == 0
}

test "the arrow keys move the playhead, as far as the start" {
  tab = open_tab("/")
  for key in ["left", "right", "right", "right", "left"] { tab.press_in("Playhead", key) }
  expect clock(tab) == "2.0 / 30 s"
}

test "Enter holds the moment under the playhead for a little while" {
  tab = open_tab("/")
  for key in ["right", "right", "enter"] { tab.press_in("Playhead", key) }
  expect tab.count(css(".beads")) == 3 and clock(tab) == "2.0 / 30 s"
  wait(2s)
  expect tab.count(css(".beads")) == 0 and clock(tab) == "2.0 / 30 s"
}

fn drag_to_the_end(tab: BrowserTab) {
  point_on_ruler(tab, 0.5)
  tab.pointer_down()
  point_on_ruler(tab, 1.0)
  tab.pointer_up()
}

test "one press of Play at the very end plays from the start" {
  tab = open_tab("/")
  drag_to_the_end(tab)
  expect clock(tab) == "30.0 / 30 s"
  tab.click("Play")
  wait(1s)
  expect tab.is_visible("Pause") and clock(tab) == "1.0 / 30 s"
}

test "wherever the playhead is left, one press has it playing, from there or from the start" {
  set_time_limit(120s)
  tab = open_tab("/")
  if each(false, true) { tab.click("Loop") }
  is_by_space = each(false, true)
  for (keys, time) in [("0", "0.5"), ("left", "29.5"), ("left right", "0.5"), ("right", "0.5")] {
    drag_to_the_end(tab)
    for key in keys.words() { tab.press_in("Playhead", key) }
    if is_by_space { tab.press("space") } else { tab.click("Play") }
    wait(500ms)
    expect tab.is_visible("Pause") and clock(tab) == "{time} / 30 s"
    tab.click("Pause")
  }
}

test "editing a chord holds it for a moment, unless the score is playing" {
  tab = open_with(score_of([level_fan(0, 30_000, 4800, 7200, 24)], [(20_000, :c, :major)]))
  tab.click("Play")
  wait(1s)
  select(tab, "C")
  choose(tab, "Light")
  wait(500ms)
  expect tab.is_visible("Pause") and clock(tab) == "1.5 / 30 s"

  tab.click("Pause")
  choose(tab, "Firm")
  expect clock(tab) == "20.0 / 30 s"
  wait(2s)
  expect clock(tab) == "1.5 / 30 s"
}
