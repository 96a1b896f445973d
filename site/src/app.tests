import test_tabs { css, open_tab, role, wait }
import ./crossings { bells }
import ./opening { laptop, open_with }
import ./reading { Drawn, lines, notes, summary, threads }
import ./samples { crowded }
import ./weaving/weave { weave }

with test_tabs

test "the page opens on an example, with its fans and its chords" {
  tab = open_tab("/")
  expect tab.texts(css(".flag")) == ["Dm7", "B♭maj7", "Gm9", "Asus", "D"]
  expect tab.count(css(".thread")) == 40 + 32 + 40
  expect lines(tab, "[data-silk=gold]", "guide")
    == [(400, 7900, 6000, 3800), (8000, 3800, 19_000, 7700)]
}

test "README.md's first piece comes out as it says" {
  set_time_limit(120s)
  tab = open_tab("/")
  for button in ["Blank paper", "Add fan", "Add chord"] { tab.click(button) }
  expect threads(tab).size == 24 and tab.texts(css(".heading")) == ["D minor at 10.0 s"]
  expect notes(tab) == "D ×4, F ×7, A ×13"
  expect summary(tab) == "It pins 24 of 24 threads here. Their tilt averages 1.4 semitones."

  for button in ["Play", "Save sound"] { tab.click(button) }
  wait(1s)
  expect tab.is_visible("Pause") and tab.downloads().map(file => file.name) == ["threads.wav"]
}

test "a new score replaces the old one, until that's undone" {
  tab = open_tab("/")
  tab.click("Examples")
  tab.click("One curve")
  expect tab.texts(css(".flag")) == ["Am"] and tab.texts(role(:timer)) == ["0.0 / 15 s"]
  tab.click("Blank paper")
  expect tab.count(css(".thread")) == 0 and tab.is_visible("Click in this strip to pin a chord")
  tab.click("Undo")
  expect tab.count(css(".thread")) == 36
}

test "a saved score that can't be read gives way to the example" {
  tab = open_tab("/")
  tab.store(:local, "score", `{"fans": 3}`)
  tab.reload()
  expect tab.count(css(".flag")) == 5
}

test "editing goes on when the browser's storage is full" {
  tab = open_tab("/")
  tab.set_storage_full(true)
  tab.click("Add chord")
  expect tab.count(css(".flag")) == 6
}

test "replacing one's own work says how to get it back" {
  tab = open_tab("/")
  tab.click("Blank paper")
  expect tab.count(css(".toast")) == 0
  tab.click("Add fan")
  tab.click("Blank paper")
  expect tab.has_text(css(".toast"), "Undo brings back the score that was here.")
}

test "the page survives someone who presses things at random" {
  set_time_limit(120s)
  tab = open_tab("/")
  tab.set_frame_rate(5)
  tab.run_random_steps(60)
  expect tab.is_visible("Add fan")
}

test "every pin in the picture is on a note of its chord, with a drawn thread through it" {
  tab = open_tab("/")
  drawn = ["gold", "teal", "coral"].flat_map(silk => threads(tab, silk: silk))

  // These are the notes of Dm7, B♭maj7, Gm9, Asus and D, in semitones above C.
  chords: List<List<Int>> = [[0, 2, 5, 9], [2, 5, 9, 10], [2, 5, 7, 9, 10], [2, 4, 9], [2, 6, 9]]
  for id, notes in chords {
    pins = lines(tab, "[data-marker='{id}']", "pin")
    expect Set.of(pins.map(pin => pin.1 % 1200)).keys().sorted() == notes.map(note => note * 100)
    for (time, pitch, _, _) in pins {
      expect drawn.any(((start, from, end, to)) => {
        height = F64(from) + F64(to - from) * F64(time - start) / F64(end - start)
        start <= time <= end and height.is_near(F64(pitch), 1.0)
      })
    }
  }
}

test "the picture has each woven thread once, and a dot for each bell" {
  score = crowded(each(1, 2, 3))
  woven = weave(score)
  tab = open_with(score, screen: laptop)

  expected: List<Drawn> = woven.map(
    it => (it.slide.start.time, it.slide.start.pitch, it.slide.end.time, it.slide.end.pitch)
  )
  expect woven.any(thread => thread.slide != thread.drawn) and not bells(score, woven).is_empty()
  expect tab.count(css(".thread")) == woven.size
  expect score.fans.flat_map(fan => threads(tab, silk: fan.silk.name)) == expected
  expect tab.attribute(css(".bells"), "d")
    == bells(score, woven).map(it => "M{it.time} -{it.pitch}h0").join("")
}
