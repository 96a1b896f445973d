// The page in small windows.
import json
import random
import test_tabs { BoundingBox, BrowserTab, css, open_blank_tab }
import ./chord { Quality, Root }
import ./link
import ./paper { Pitch }
import ./samples { level_fan, pair, progression, score_of, with_written }
import ./score { Score }
import ./shelf { Shelf }
import ./weaving/weave { pitches_on, weave }
import ./written { Written }

with test_tabs

const eight_semitones: Written = [4800, 4900, 5000, 5100, 5200, 5300, 5400, 5500]

data Screen { width: Int, height: Int, is_touch: Bool = true }

// Opens a score as one's own, or from a link.
fn open_on(screen: Screen, score: Score, is_shared: Bool = false) -> BrowserTab {
  tab = open_blank_tab()
  if screen.is_touch { tab.add_touch_screen() }
  tab.resize(screen.width, screen.height)
  if is_shared {
    tab.visit("/#{link.to_code(score)}")
  } else {
    tab.store(:local, "score", json.encode(score))
    tab.visit("/")
  }

  tab
}

fn Screen.box(self) -> BoundingBox {
  BoundingBox { x: 0.0, y: 0.0, width: F64(@width), height: F64(@height) }
}

// A box scrolls by whole pixels, so it may stop short by a part of one.
fn is_within(inner: BoundingBox, outer: BoundingBox) -> Bool {
  inner.x > outer.x - 1.0
    and inner.y > outer.y - 1.0
    and inner.x + inner.width < outer.x + outer.width + 1.0
    and inner.y + inner.height < outer.y + outer.height + 1.0
}

// Clicks a control of the panel, which has to be wholly in view by then.
fn use(tab: BrowserTab, screen: Screen, target: Str) {
  tab.focus(target)
  box = tab.bounding_box(target)
  expect is_within(box, screen.box()) and is_within(box, tab.bounding_box(css("aside")))
  tab.click(target)
}

test "on a small phone held sideways, the panel and the paper can be used" {
  set_time_limit(120s)
  screen = each(
    Screen { width: 667, height: 375 },
    Screen { width: 740, height: 360 },
    Screen { width: 667, height: 331 },
    Screen { width: 568, height: 320 },
    Screen { width: 640, height: 350, is_touch: false },
  )

  score = score_of([level_fan(0, 30_000, 4800, 7200, 4)], [(15_000, :c, :major)])
  tab = open_on(screen, score, is_shared: each(false, true))
  tab.click(css(".flag"))
  for label in ["Light", "Firm", "Tutti", "Full", "Gold", "Choir", "60 s"] {
    use(tab, screen, label)
    expect tab.attribute(label, "aria-pressed") == "true"
  }

  use(tab, screen, "Threads")
  tab.type("Threads", "9")
  expect tab.count(css(".thread")) == 9

  tab.hover(css(".flag"))  // This scrolls the top of the paper into view.
  tab.point_at(css(".paper"), 60.0, 20.0)
  tab.pointer_down()
  tab.point_at(css(".paper"), 100.0, 40.0)
  tab.pointer_up()
  expect tab.has_text(css(".prompt"), "Now drag a second line.")
  tab.click("Play")
  expect tab.is_visible("Pause")
}

test "a large window has the panel beside the paper, and doesn't scroll" {
  tab = open_on(Screen { width: 1280, height: 800, is_touch: false }, Score())
  expect tab.bounding_box(css(".paper"))
    == BoundingBox { x: 40.0, y: 126.0, width: 904.0, height: 574.0 }
  expect tab.bounding_box(css("aside"))
    == BoundingBox { x: 984.0, y: 56.0, width: 296.0, height: 744.0 }
}

// Each side of each width and height at which the layout changes, and the smallest of all.
const screens: List<Screen> = [
  Screen { width: 320, height: 320 },
  Screen { width: 320, height: 568, is_touch: false },
  Screen { width: 559, height: 320, is_touch: false },
  Screen { width: 560, height: 320 },
  Screen { width: 760, height: 559 },
  Screen { width: 760, height: 560 },
  Screen { width: 761, height: 320, is_touch: false },
]

test "in any window, Tab brings every control wholly into view, and the paper has room" {
  set_time_limit(120s)
  screen = each(screens)
  var score = with_written(
    score_of(List.filled(8, pair(4800, 7200)), [(5000, :b_flat, :diminished)]),
    20_000,
    eight_semitones,
  )

  score.length = :vast

  // A link's notice leaves the least room.
  tab = open_on(screen, score, is_shared: true)
  paper = tab.bounding_box(css(".paper"))
  expect paper.width >= 224.0 and paper.height >= 90.0

  for (selected, first) in [("B♭dim", "Blank paper"), ("C3 +7", "Named"), ("Gold", "Add fan")] {
    tab.press_in(selected, "enter")
    expect not tab.overflows_horizontally(css("html"))
    expect not tab.overflows_horizontally(css("aside"))
    tab.focus(first)
    while not tab.is_focused(css("[role=switch]")) {
      tab.press("tab")

      // The control comes last, after the panel if it's in that.
      boxes = tab.bounding_boxes(css("aside:focus-within, :focus"))
      expect is_within(boxes[boxes.size - 1], screen.box())
      expect is_within(boxes[boxes.size - 1], boxes[0])
    }
  }
}

test "in the smallest window, the last of ten scores under Examples can be reached" {
  screen = each(screens[0], screens[6])
  tab = open_on(screen, Score())
  shelf = Shelf { scores: List.filled_by(10, at => progression(at + 1, 0, 1000)) }
  tab.store(:local, "shelf", json.encode(shelf))
  tab.click("Examples")
  tab.press("end")
  expect is_within(tab.bounding_box("Your score of 1 fan and 10 chords"), screen.box())
}

// Selects the score's only chord, and returns how many names it shows. Each has to be whole.
fn count_clear_names(tab: BrowserTab, score: Score) -> Int {
  tab.store(:local, "score", json.encode(score))
  tab.click(css(".flag"))
  (paper, names) = (tab.bounding_box(css(".paper")), tab.bounding_boxes(css(".pin-name")))
  for at, name in names {
    expect not names[..at].any(other => other.overlaps(name))
    expect name.x >= paper.x and name.x + name.width <= paper.x + paper.width
  }

  names.size
}

test "eight semitones have all their names, wherever they stand" {
  set_time_limit(120s)
  (width, height) = each((667, 375), (375, 553), (390, 800), (1280, 800))
  tab = open_on(Screen { width, height }, Score())
  for time in [0, 1300, 15_000, 30_000] {
    expect count_clear_names(tab, with_written(Score(), time, eight_semitones)) == 8
  }
}

test "a ninth chord over the whole paper has all its 26 names" {
  set_time_limit(120s)
  (width, height) = each((667, 375), (375, 553), (1280, 800))
  tab = open_on(Screen { width, height }, Score())
  for time in [0, 15_000, 30_000] {
    score = score_of([level_fan(0, 30_000, 3600, 9600, 48)], [(time, :c, :minor_ninth)])
    expect count_clear_names(tab, score) == 26
  }
}

test "in any window, any chord has a clear name for each of its notes" {
  set_time_limit(120s)
  screen = each(screens)
  tab = open_on(screen, Score())
  var rng = random.new(u32(screen.width + screen.height))
  for _ in 0..4 {
    lowest_note = 3600 + 100 * rng.below(54)
    cluster = List<Pitch>.filled_by(8, step => lowest_note + 100 * step)
    expect count_clear_names(tab, with_written(Score(), rng.below(30_001), cluster)) == 8
  }

  // The first two have the longest names, which are such as A♭♭3 and F♯♯3.
  chords: List<(Root, Quality)> = [
    (:d_flat, :diminished),
    (:b, :augmented),
    (Root.all[rng.below(12)], :minor_ninth),
  ]
  for (root, quality) in chords {
    score = score_of([level_fan(0, 30_000, 3600, 9600, 48)], [(rng.below(30_001), root, quality)])
    expect count_clear_names(tab, score) == pitches_on(weave(score), score.markers[0]).size
  }
}
