import test_tabs { BrowserTab, css, role, wait }
import ./chord { Root }
import ./opening { open_with }
import ./paper { Time }
import ./reading { lines, threads }
import ./samples { level_fan, score_of, with_tutti }

with test_tabs

const fan = level_fan(0, 20_000, 6150, 6950, 3)

fn point_in_lane(tab: BrowserTab, time: Int) { tab.point_at(css(".lane"), F64(time) / 25.0, 38.0) }

fn drag_in_lane(tab: BrowserTab, from: Int, to: Int) {
  point_in_lane(tab, from)
  tab.pointer_down()
  point_in_lane(tab, to)
  tab.pointer_up()
}

fn marker_times(tab: BrowserTab) -> List<Int> {
  List.filled_by(tab.count(css(".marker")), id => lines(tab, "[data-marker='{id}']", "moment")[0].0)
}

test "a click in the lane pins a chord, and the threads tilt to its notes" {
  tab = open_with(score_of([fan], []))
  drag_in_lane(tab, 10_000, 10_000)
  expect tab.texts(css(".flag")) == ["Dm"]
  expect threads(tab) == [(0, 6150, 20_000, 6250), (0, 6550, 20_000, 6450), (0, 6950, 20_000, 6850)]
  expect lines(tab, ".marker", "pin").map(pin => (pin.0, pin.1))
    == [(10_000, 6200), (10_000, 6500), (10_000, 6900)]
  tab.click("Undo")
  expect threads(tab) == [6150, 6550, 6950].map(it => (0, it, 20_000, it))
}

test "a new chord sounds for a moment, and then the playhead goes back" {
  tab = open_with(score_of([fan], []))
  drag_in_lane(tab, 10_000, 10_000)
  expect tab.texts(role(:timer)) == ["10.0 / 30 s"] and tab.count(css(".beads")) == 1
  wait(2s)
  expect tab.texts(role(:timer)) == ["0.0 / 30 s"] and tab.count(css(".beads")) == 0
}

test "a flag is dragged, and stops short of another" {
  tab = open_with(score_of([fan], [(5000, :c, :major), (15_000, :f, :major)]))
  drag_in_lane(tab, 5100, 8100)
  expect marker_times(tab) == [8000, 15_000]
  drag_in_lane(tab, 8000, 14_800)
  expect marker_times(tab) == [14_000, 15_000]
  expect not tab.bounding_box(css(".flag", text: "C"))
    .overlaps(tab.bounding_box(css(".flag", text: "F")))
}

test "a click just beside a flag selects it, and adds nothing" {
  tab = open_with(score_of([fan], [(5000, :c, :major)]))
  drag_in_lane(tab, 5800, 5800)
  expect tab.texts(css(".flag[aria-pressed=true]")) == ["C"] and tab.is_disabled("Undo")
}

test "the keyboard adds, selects and moves a chord" {
  tab = open_with(score_of([fan], []))
  tab.click("Add chord")
  tab.click("Add chord")
  expect marker_times(tab) == [15_000, 7500]
  for key in ["enter", "right", "right"] { tab.press_in("Dm", key) }
  expect marker_times(tab) == [15_500, 7500]
  expect tab.texts(css(".flag[aria-pressed=true]")) == ["Dm"]
}

test "Add chord keeps to the fan once every thread has two pins" {
  tab = open_with(score_of([], []))
  tab.click("Add fan")
  for _ in 0..7 {
    tab.click("Add chord")
    expect tab.has_text(css(".summary"), "It pins") and tab.count(css(".notes .missing")) == 0
  }

  times = marker_times(tab)
  expect times.size == 7 and times[..4] == [10_000, 5000, 14_500, 7500]
  expect times.all(time => 1000 <= time <= 17_000)
}

test "Add chord works on blank paper" {
  tab = open_with(score_of([], []))
  for _ in 0..2 { tab.click("Add chord") }
  expect marker_times(tab) == [15_000, 7500]
}

test "a thirteenth chord is refused, with the reason" {
  tab = open_with(score_of([fan], List.filled_by(12, i => (i * 2000, :c, :major))))
  drag_in_lane(tab, 28_000, 28_000)
  tab.click("Add chord")
  expect tab.count(css(".flag")) == 12
    and tab.has_text(css(".toast"), "A score holds twelve chords.")
}

test "Delete removes the flag that the arrow keys have just moved" {
  tab = open_with(score_of([fan], [(5000, :c, :minor), (15_000, :f, :minor)]))
  tab.click("Gold")
  tab.press_in("Fm", "left")
  tab.press("delete")
  expect tab.texts(css(".flag")) == ["Cm"] and threads(tab).size == 3
}

test "a new chord follows the pointer until it's let go, and is one step to undo" {
  tab = open_with(score_of([fan], []))
  drag_in_lane(tab, 10_000, 13_000)
  expect marker_times(tab) == [13_000]
  tab.click("Undo")
  expect marker_times(tab).is_empty()
}

test "a chord's notes flash as the playhead passes" {
  tab = open_with(score_of([fan], [(1000, :d, :minor)]))
  tab.click("Play")
  wait(900ms)
  expect tab.count(css(".flash")) == 0
  wait(200ms)
  expect tab.count(css(".flash")) == 3
  expect tab.count(css(".flash[d='M1000 -6500h0']")) == 1
}

test "the arrow keys take a flag up to another, and then past it" {
  tab = open_with(score_of([fan], [(5000, :c, :minor), (6400, :f, :minor)]))
  for time in [5250, 5400, 7400, 7650] {
    tab.press_in("Cm", "right")
    expect marker_times(tab) == [time, 6400]
  }
}

test "only a Tutti's flag stands out, and says so to a screen reader" {
  chords = score_of([fan], [(5000, :c, :major), (15_000, :g, :major)])
  tab = open_with(with_tutti(chords, [1]))
  expect tab.texts(css(".flag.tutti")) == ["G"]
  expect tab.count(role(:button, "G, Tutti")) == 1 and tab.count(role(:button, "C")) == 1
}

test "a flag flies higher if it's within 2.6 s after one that doesn't" {
  roots = [Root.c, :d, :e]
  cases: List<(List<Time>, Text)> = [
    ([5000, 7000, 9000], "D"),
    ([5000, 7599], "D"),
    ([5000, 7600], ""),
  ]
  (times, raised) = each(cases)
  tab = open_with(score_of([], List.filled_by(times.size, at => (times[at], roots[at], :major))))
  expect tab.texts(css(".flag.raised")).join(" ") == raised
  flags = tab.bounding_boxes(css(".flag"))
  expect if raised.is_empty() { flags[1].y == flags[0].y } else { flags[1].y < flags[0].y }
}
