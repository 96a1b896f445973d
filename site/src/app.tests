import json
import test_tabs { css, open_blank_tab, open_tab, role }
import ./chord { Quality }
import ./crossings { bells }
import ./reading { Drawn, lines, open_with, threads }
import ./samples { crowded, score_of, with_tutti, with_written }
import ./score { Score }
import ./weaving/weave { weave }
import ./written { Written }

with test_tabs

test "the page opens on an example, with its fans and its chords" {
  tab = open_tab("/")
  expect tab.texts(css(".flag")) == ["Dm7", "B♭maj7", "Gm9", "Asus", "D"]
  expect tab.count(css(".thread")) == 40 + 32 + 40
  expect lines(tab, "[data-silk=gold]", "guide")
    == [(400, 7900, 6000, 3800), (8000, 3800, 19_000, 7700)]
}

test "a new score replaces the old one, until that's undone" {
  tab = open_tab("/")
  tab.click("Examples")
  tab.click("One curve")
  expect tab.texts(css(".flag")) == ["Am"] and tab.texts(role(:timer)) == ["0.0 / 15 s"]
  tab.click("Blank paper")
  expect tab.count(css(".thread")) == 0 and tab.is_visible("Click in this strip to pin a chord")
  tab.click("Undo")
  expect tab.count(css(".thread")) == 36
}

test "a saved score that can't be read gives way to the example" {
  tab = open_tab("/")
  tab.store(:local, "score", `{"fans": 3}`)
  tab.reload()
  expect tab.count(css(".flag")) == 5
}

test "editing goes on when the browser's storage is full" {
  tab = open_tab("/")
  tab.set_storage_full(true)
  tab.click("Add chord")
  expect tab.count(css(".flag")) == 6
}

test "replacing one's own work says how to get it back" {
  tab = open_tab("/")
  tab.click("Blank paper")
  expect tab.count(css(".toast")) == 0
  tab.click("Add fan")
  tab.click("Blank paper")
  expect tab.has_text(css(".toast"), "Undo brings back the score that was here.")
}

test "on a phone the score stays in view while a chord is edited" {
  tab = open_blank_tab()
  tab.add_touch_screen()
  tab.resize(360, 700)
  tab.visit("/")
  tab.tap("Dm7")
  tab.click("Full")
  paper = tab.bounding_box(css(".paper"))
  expect paper.y > 0.0 and paper.height > 200.0 and not tab.overflows_horizontally(css("html"))
}

test "the page survives someone who presses things at random" {
  set_time_limit(120s)
  tab = open_tab("/")
  tab.set_frame_rate(5)
  tab.run_random_steps(60)
  expect tab.is_visible("Add fan")
}

test "every pin in the picture is on a note of its chord, with a drawn thread through it" {
  tab = open_tab("/")
  drawn = ["gold", "teal", "coral"].flat_map(silk => threads(tab, silk: silk))

  // These are the notes of Dm7, B♭maj7, Gm9, Asus and D, in semitones above C.
  chords: List<List<Int>> = [[0, 2, 5, 9], [2, 5, 9, 10], [2, 5, 7, 9, 10], [2, 4, 9], [2, 6, 9]]
  for id, notes in chords {
    pins = lines(tab, "[data-marker='{id}']", "pin")
    expect Set.of(pins.map(pin => pin.1 % 1200)).keys().sorted() == notes.map(note => note * 100)
    for (time, pitch, _, _) in pins {
      expect drawn.any(((start, from, end, to)) => {
        height = F64(from) + F64(to - from) * F64(time - start) / F64(end - start)
        start <= time <= end and height.is_near(F64(pitch), 1.0)
      })
    }
  }
}

test "the picture has each woven thread once, and a dot for each bell" {
  score = crowded(each(1, 2, 3))
  woven = weave(score)
  tab = open_tab("/")
  tab.store(:local, "score", json.encode(score))
  tab.reload()

  expected: List<Drawn> = woven.map(
    it => (it.slide.start.time, it.slide.start.pitch, it.slide.end.time, it.slide.end.pitch)
  )
  expect woven.any(thread => thread.slide != thread.drawn) and not bells(score, woven).is_empty()
  expect tab.count(css(".thread")) == woven.size
  expect score.fans.flat_map(fan => threads(tab, silk: fan.silk.name)) == expected
  expect tab.attribute(css(".bells"), "d")
    == bells(score, woven).map(it => "M{it.time} -{it.pitch}h0").join("")
}

test "the octaves are named beside their lines" {
  tab = open_with(Score())
  expect tab.texts(css(".octaves span")) == ["C2", "C3", "C4", "C5", "C6", "C7"]
  name = tab.bounding_box(css(".octaves span", text: "C4"))
  expect (name.y + name.height / 2.0 - tab.bounding_box(css(".paper")).y).is_near(360.0, 1.0)
}

test "on a phone the longest flags fit at both ends of the score" {
  quality = each(Quality.major_seventh, Quality.added_ninth)
  tab = open_blank_tab()
  tab.resize(360, 700)
  tab.store(
    :local,
    "score",
    json.encode(score_of([], [(0, :b_flat, quality), (30_000, :d_flat, quality)])),
  )
  tab.visit("/")
  expect tab.bounding_boxes(css(".flag")).all(box => box.x >= 0.0 and box.x + box.width <= 360.0)
  expect tab.count(css(".flag")) == 2 and not tab.overflows_horizontally(css("html"))
}

test "flags at the paper's ends keep clear of the C7 label and of the side panel" {
  set_time_limit(120s)
  tab = open_tab("/")
  eight: Written = [5400, 5500, 5600, 5700, 5800, 5900, 6000, 6100]
  for score in [
    score_of([], [(0, :b_flat, :major_seventh), (30_000, :d_flat, :major_seventh)]),
    score_of([], [(0, :a_flat, :added_ninth), (30_000, :f_sharp, :added_ninth)]),
    with_written(with_written(Score(), 0, eight), 30_000, eight),
    with_tutti(score_of([], [(0, :b_flat, :major_seventh), (30_000, :d_flat, :added_ninth)]), [
      0, 1,
    ]),
    with_tutti(with_written(with_written(Score(), 0, eight), 30_000, eight), [0, 1]),
  ] {
    tab.store(:local, "score", json.encode(score))
    for width in [360, 760, 761, 1280] {
      tab.resize(width, 700)
      label = tab.bounding_box(css(".octaves span", text: "C7"))
      expect tab.count(css(".flag")) == 2
      for flag in tab.bounding_boxes(css(".flag")) {
        expect not flag.overlaps(label) and not flag.overlaps(tab.bounding_box(css("aside")))
        expect flag.x >= 0.0 and flag.x + flag.width <= F64(width)
      }
    }
  }
}

test "the names beside a cluster are clear of each other at both ends of the paper" {
  set_time_limit(120s)
  tab = open_tab("/")
  clusters: List<Written> = [
    [4800, 4900, 5000, 5100],
    [5400, 5500, 5600, 5700, 5800, 5900, 6000, 6100],
  ]

  for cluster in clusters {
    score = with_written(with_written(Score(), 0, cluster), 30_000, cluster)
    tab.store(:local, "score", json.encode(score))
    for (width, height, flag) in [(1280, 800, 1), (1280, 800, 2), (360, 700, 1), (360, 700, 2)] {
      tab.resize(width, height)
      tab.click(css(".flag:nth-child({flag})"))
      (paper, names) = (tab.bounding_box(css(".paper")), tab.bounding_boxes(css(".pin-name")))
      expect names.size == cluster.size
      for at, name in names {
        expect not names[..at].any(other => other.overlaps(name))
        expect name.x >= paper.x and name.x + name.width <= paper.x + paper.width
      }
    }
  }
}
