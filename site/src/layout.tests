// Where things are, in windows of every size: the panel, then the flags, and then the names.
import random
import test_tabs { BoundingBox, BrowserTab, css, open_tab }
import ./chord { Quality, Root }
import ./examples { Example }
import ./opening { Screen, laptop, open_link_to, open_with, phone, store_score }
import ./paper { Pitch }
import ./reading { select }
import ./samples { cadence, level_fan, pair, score_of, ten_scores, with_tutti, with_written }
import ./score { Score }
import ./weaving/weave { pitches_on, weave }
import ./written { Written }

with test_tabs

const eight_semitones: Written = [4800, 4900, 5000, 5100, 5200, 5300, 5400, 5500]

fn box_of(screen: Screen) -> BoundingBox {
  BoundingBox { x: 0.0, y: 0.0, width: F64(screen.width), height: F64(screen.height) }
}

// A box scrolls by whole pixels, so it may stop short by a part of one.
fn is_within(inner: BoundingBox, outer: BoundingBox) -> Bool {
  inner.x > outer.x - 1.0
    and inner.y > outer.y - 1.0
    and inner.x + inner.width < outer.x + outer.width + 1.0
    and inner.y + inner.height < outer.y + outer.height + 1.0
}

// Clicks a control of the panel, which has to be wholly in view by then.
fn use(tab: BrowserTab, screen: Screen, target: Str) {
  tab.focus(target)
  box = tab.bounding_box(target)
  expect is_within(box, box_of(screen)) and is_within(box, tab.bounding_box(css("aside")))
  tab.click(target)
}

test "on a phone the score stays in view while a chord is edited" {
  tab = open_with(Example.daybreak.score(), screen: phone)
  tab.tap("Dm7")
  tab.click("Full")
  paper = tab.bounding_box(css(".paper"))
  expect paper.y > 0.0 and paper.height > 200.0 and not tab.overflows_horizontally(css("html"))
}

test "on a small phone held sideways, the panel and the paper can be used" {
  set_time_limit(120s)
  screen = each(
    Screen { width: 667, height: 375 },
    Screen { width: 740, height: 360 },
    Screen { width: 667, height: 331 },
    Screen { width: 568, height: 320 },
    Screen { width: 640, height: 350, is_touch: false },
  )

  score = score_of([level_fan(0, 30_000, 4800, 7200, 4)], [(15_000, :c, :major)])
  tab = if each(false, true) {
    open_link_to(score, screen: screen)
  } else {
    open_with(score, screen: screen)
  }

  tab.click(css(".flag"))
  for label in ["Light", "Firm", "Tutti", "Full", "Gold", "Choir", "60 s"] {
    use(tab, screen, label)
    expect tab.attribute(label, "aria-pressed") == "true"
  }

  use(tab, screen, "Threads")
  tab.type("Threads", "9")
  expect tab.count(css(".thread")) == 9

  tab.hover(css(".flag"))  // This scrolls the top of the paper into view.
  tab.point_at(css(".paper"), 60.0, 20.0)
  tab.pointer_down()
  tab.point_at(css(".paper"), 100.0, 40.0)
  tab.pointer_up()
  expect tab.has_text(css(".prompt"), "Now drag a second line.")
  tab.click("Play")
  expect tab.is_visible("Pause")
}

test "a large window has the panel beside the paper, and doesn't scroll" {
  tab = open_with(Score(), screen: laptop)
  expect tab.bounding_box(css(".paper"))
    == BoundingBox { x: 40.0, y: 126.0, width: 904.0, height: 574.0 }
  expect tab.bounding_box(css("aside"))
    == BoundingBox { x: 984.0, y: 56.0, width: 296.0, height: 744.0 }
}

// Each side of each width and height at which the layout changes, and the smallest of all.
const screens: List<Screen> = [
  Screen { width: 320, height: 320 },
  Screen { width: 320, height: 568, is_touch: false },
  Screen { width: 559, height: 320, is_touch: false },
  Screen { width: 560, height: 320 },
  Screen { width: 760, height: 559 },
  Screen { width: 760, height: 560 },
  Screen { width: 761, height: 320, is_touch: false },
]

test "in any window, Tab brings every control wholly into view, and the paper has room" {
  set_time_limit(120s)
  screen = each(screens)
  var score = with_written(
    score_of(List.filled(8, pair(4800, 7200)), [(5000, :b_flat, :diminished)]),
    20_000,
    eight_semitones,
  )

  score.length = :vast

  // A link's notice leaves the least room.
  tab = open_link_to(score, screen: screen)
  paper = tab.bounding_box(css(".paper"))
  expect paper.width >= 224.0 and paper.height >= 90.0

  for (selected, first) in [("B♭dim", "Blank paper"), ("C3 +7", "Named"), ("Gold", "Add fan")] {
    tab.press_in(selected, "enter")
    expect not tab.overflows_horizontally(css("html"))
    expect not tab.overflows_horizontally(css("aside"))
    tab.focus(first)
    while not tab.is_focused(css("[role=switch]")) {
      tab.press("tab")

      // The control comes last, after the panel if it's in that.
      boxes = tab.bounding_boxes(css("aside:focus-within, :focus"))
      expect is_within(boxes[boxes.size - 1], box_of(screen))
      expect is_within(boxes[boxes.size - 1], boxes[0])
    }
  }
}

test "in the smallest window, the last of ten scores under Examples can be reached" {
  screen = each(screens[0], screens[6])
  tab = open_with(Score(), screen: screen, shelved: ten_scores())
  tab.click("Examples")
  tab.press("end")
  expect is_within(tab.bounding_box("Your score of 1 fan and 10 chords"), box_of(screen))
}

test "all four pulls fit in one row of the panel, also on a phone" {
  tab = open_with(cadence)
  select(tab, "G")
  for width in [320, 360, 761, 1280] {
    tab.resize(width, 700)
    panel = tab.bounding_box(css("aside"))
    pulls = ["Light", "Firm", "Full", "Tutti"]
    boxes = pulls.map(pull => tab.bounding_box(pull))
    expect boxes.all(it => it.y == boxes[0].y and it.x + it.width <= panel.x + panel.width)
    expect not pulls.any(pull => tab.overflows_horizontally(pull))
  }
}

test "the octaves are named beside their lines" {
  tab = open_with(Score())
  expect tab.texts(css(".octaves span")) == ["C2", "C3", "C4", "C5", "C6", "C7"]
  name = tab.bounding_box(css(".octaves span", text: "C4"))
  expect (name.y + name.height / 2.0 - tab.bounding_box(css(".paper")).y).is_near(360.0, 1.0)
}

test "on a phone the longest flags fit at both ends of the score" {
  quality = each(Quality.major_seventh, Quality.added_ninth)
  score = score_of([], [(0, :b_flat, quality), (30_000, :d_flat, quality)])
  tab = open_with(score, screen: Screen { ..phone, is_touch: false })
  expect tab.bounding_boxes(css(".flag")).all(box => box.x >= 0.0 and box.x + box.width <= 360.0)
  expect tab.count(css(".flag")) == 2 and not tab.overflows_horizontally(css("html"))
}

test "flags at the paper's ends keep clear of the C7 label and of the side panel" {
  set_time_limit(120s)
  tab = open_tab("/")
  eight: Written = [5400, 5500, 5600, 5700, 5800, 5900, 6000, 6100]
  for score in [
    score_of([], [(0, :b_flat, :major_seventh), (30_000, :d_flat, :major_seventh)]),
    score_of([], [(0, :a_flat, :added_ninth), (30_000, :f_sharp, :added_ninth)]),
    with_written(with_written(Score(), 0, eight), 30_000, eight),
    with_tutti(score_of([], [(0, :b_flat, :major_seventh), (30_000, :d_flat, :added_ninth)]), [
      0, 1,
    ]),
    with_tutti(with_written(with_written(Score(), 0, eight), 30_000, eight), [0, 1]),
  ] {
    store_score(tab, score)
    for width in [360, 760, 761, 1280] {
      tab.resize(width, 700)
      label = tab.bounding_box(css(".octaves span", text: "C7"))
      expect tab.count(css(".flag")) == 2
      for flag in tab.bounding_boxes(css(".flag")) {
        expect not flag.overlaps(label) and not flag.overlaps(tab.bounding_box(css("aside")))
        expect flag.x >= 0.0 and flag.x + flag.width <= F64(width)
      }
    }
  }
}

// Selects the score's only chord, and counts its names.
fn count_names_of(tab: BrowserTab, score: Score) -> Int {
  store_score(tab, score)
  tab.click(css(".flag"))
  count_clear_names(tab)
}

// How many names the selected chord shows. Each has to be whole.
fn count_clear_names(tab: BrowserTab) -> Int {
  (paper, names) = (tab.bounding_box(css(".paper")), tab.bounding_boxes(css(".pin-name")))
  for at, name in names {
    expect not names[..at].any(other => other.overlaps(name))
    expect name.x >= paper.x and name.x + name.width <= paper.x + paper.width
  }

  names.size
}

test "the names beside a cluster are clear of each other at both ends of the paper" {
  set_time_limit(120s)
  tab = open_tab("/")
  clusters: List<Written> = [
    [4800, 4900, 5000, 5100],
    [5400, 5500, 5600, 5700, 5800, 5900, 6000, 6100],
  ]

  for cluster in clusters {
    score = with_written(with_written(Score(), 0, cluster), 30_000, cluster)
    store_score(tab, score)
    for (width, height, flag) in [(1280, 800, 1), (1280, 800, 2), (360, 700, 1), (360, 700, 2)] {
      tab.resize(width, height)
      tab.click(css(".flag:nth-child({flag})"))
      expect count_clear_names(tab) == cluster.size
    }
  }
}

test "eight semitones have all their names, wherever they stand" {
  set_time_limit(120s)
  (width, height) = each((667, 375), (375, 553), (390, 800), (1280, 800))
  tab = open_with(Score(), screen: Screen { width, height })
  for time in [0, 1300, 15_000, 30_000] {
    expect count_names_of(tab, with_written(Score(), time, eight_semitones)) == 8
  }
}

test "a ninth chord over the whole paper has all its 26 names" {
  set_time_limit(120s)
  (width, height) = each((667, 375), (375, 553), (1280, 800))
  tab = open_with(Score(), screen: Screen { width, height })
  for time in [0, 15_000, 30_000] {
    score = score_of([level_fan(0, 30_000, 3600, 9600, 48)], [(time, :c, :minor_ninth)])
    expect count_names_of(tab, score) == 26
  }
}

test "in any window, any chord has a clear name for each of its notes" {
  set_time_limit(120s)
  screen = each(screens)
  tab = open_with(Score(), screen: screen)
  var rng = random.new(u32(screen.width + screen.height))
  for _ in 0..4 {
    lowest_note = 3600 + 100 * rng.below(54)
    cluster = List<Pitch>.filled_by(8, step => lowest_note + 100 * step)
    expect count_names_of(tab, with_written(Score(), rng.below(30_001), cluster)) == 8
  }

  // The first two have the longest names, which are such as A♭♭3 and F♯♯3.
  chords: List<(Root, Quality)> = [
    (:d_flat, :diminished),
    (:b, :augmented),
    (Root.all[rng.below(12)], :minor_ninth),
  ]
  for (root, quality) in chords {
    score = score_of([level_fan(0, 30_000, 3600, 9600, 48)], [(rng.below(30_001), root, quality)])
    expect count_names_of(tab, score) == pitches_on(weave(score), score.markers[0]).size
  }
}
