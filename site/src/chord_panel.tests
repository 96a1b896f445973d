import test_tabs { BrowserTab, css }
import ./chord { Quality, Root }
import ./examples { Example }
import ./opening { open_copied_link, open_with }
import ./paper { Time }
import ./reading { choose, drag, lines, notes, select, summary, threads }
import ./samples { cadence, level_fan, pair, score_of, unison, with_tutti, with_written }

with test_tabs

fn final_pitches(tab: BrowserTab) -> List<Int> { threads(tab).map(thread => thread.3) }

test "changing the chord moves the threads, and the panel says how" {
  // The threads lie at 6000, 6250, 6500 and 6750, and the marker is at their end.
  tab = open_with(score_of([level_fan(0, 12_000, 6000, 6750, 4)], [(12_000, :c, :major)]))
  select(tab, "C")
  expect tab.texts(css("h2")) == ["C major"] and tab.is_visible("at 12.0 s")
  expect final_pitches(tab) == [6000, 6400, 6400, 6700] and notes(tab) == "C ×1, E ×2, G ×1"
  expect summary(tab) == "It pins 4 of 4 threads here. Their tilt averages 0.8 semitones."
  expect tab.texts(css(".pin-name")) == ["C4", "E4", "G4"] and tab.count(css(".reason")) == 0
  expect lines(tab, ".ghosts", "ghost").map(ghost => ghost.3) == [6000, 6250, 6500, 6750]

  choose(tab, "F")
  choose(tab, "minor 7")
  expect tab.texts(css(".flag")) == ["Fm7"] and final_pitches(tab) == [6000, 6300, 6500, 6800]

  choose(tab, "minor")
  choose(tab, "Light")
  expect final_pitches(tab) == [6000, 6250, 6500, 6800] and notes(tab) == "F ×1, A♭ ×1, C ×1"
  expect summary(tab) == "It pins 3 of 4 threads here. Their tilt averages 0.2 semitones."
}

test "a third chord is told that the threads are taken, until one is removed" {
  fan = level_fan(0, 30_000, 6000, 6700, 2)
  tab = open_with(
    score_of([fan], [(5000, :c, :fifths), (15_000, :c, :major), (25_000, :c, :minor)])
  )
  select(tab, "Cm")
  expect summary(tab) == "It pins 0 of 2 threads here. 2 are held by two other chords."
  expect notes(tab) == "C ×0, E♭ ×0, G ×0"
  expect tab.texts(css(".reason"))
    == ["C, E♭ and G are missing: the threads within reach are needed for other notes."]
  select(tab, "C")
  tab.click("Remove chord")
  select(tab, "Cm")
  expect tab.texts(css(".flag")) == ["C5", "Cm"] and notes(tab) == "C ×1, E♭ ×0, G ×1"
  expect tab.texts(css(".reason"))
    == ["E♭ is missing: the threads within reach are needed for other notes."]
}

test "a chord with no threads says what to do" {
  tab = open_with(score_of([], [(5000, :c, :major)]))
  select(tab, "C")
  expect summary(tab) == "No threads pass this moment. Drag the flag over a fan."
  expect tab.texts(css(".reason"))
    == ["C, E and G are missing: no thread of its fans passes this moment."]
  choose(tab, "60 s")
  expect tab.is_visible("at 10.0 s")
}

test "a chord shows all of its notes though its neighbour's pull is Full" {
  fan = level_fan(0, 30_000, 4800, 7200, 24)
  tab = open_with(score_of([fan], [(14_000, :c, :major), (15_000, :d, :major)]))
  for pull in ["Full", "Light"] {
    select(tab, "D")
    choose(tab, pull)
    for symbol in ["C", "D"] {
      select(tab, symbol)
      expect tab.count(css(".notes li")) == 3 and not notes(tab).contains("×0")
    }
  }
}

test "a chord shows its notes on threads that end at the edge of the paper" {
  tab = open_with(score_of([pair(6000, 9600)], [(15_000, :g, :octaves)]))
  select(tab, "G oct")
  expect notes(tab) == "G ×2" and threads(tab) == [(0, 6200, 30_000, 9600), (0, 6200, 30_000, 9600)]
  choose(tab, "fifths")
  expect notes(tab) == "G ×1, D ×1"
}

test "choosing Light lets go of a costly second thread, and Full takes it back" {
  fan = level_fan(0, 30_000, 4800, 7200, 4)
  tab = open_with(score_of([fan], [(5000, :c, :major), (11_000, :d, :minor)]))
  at_full = threads(tab)
  select(tab, "C")
  choose(tab, "Light")
  expect notes(tab) == "C ×1, E ×1, G ×1"
  choose(tab, "Full")
  expect notes(tab) == "C ×2, E ×1, G ×1" and threads(tab) == at_full
}

test "switching to Written moves no thread, and Named forgets the notes" {
  tab = open_with(score_of([level_fan(0, 30_000, 4800, 7200, 4)], [(15_000, :f, :major)]))
  named = threads(tab)
  select(tab, "F")
  expect tab.texts(css(".choices [aria-pressed=true]"))[..3] == ["Named", "F", "major"]
  choose(tab, "Written")
  expect notes(tab) == "C3 ×1, A3 ×1, F4 ×1, C5 ×1" and threads(tab) == named
  expect tab.texts(css(".flag")) == ["C3 +3"] and not tab.is_visible("Root")
  expect tab.texts(css(".pin-name")) == ["C3", "A3", "F4", "C5"]

  choose(tab, "Named")
  expect tab.texts(css("h2")) == ["F major"] and notes(tab) == "F ×1, A ×1, C ×2"
  choose(tab, "octaves")
  choose(tab, "Written")
  expect notes(tab) == "F3 ×2, F4 ×1, F5 ×1"
}

test "Daybreak's last chord is written as eight of its thirteen pitches, and goes back" {
  tab = open_with(Example.daybreak.score())
  first = ["gold", "teal", "coral"].flat_map(silk => threads(tab, silk: silk))
  select(tab, "D")
  expect tab.count(css(".pin-name")) == 13
  choose(tab, "Written")
  expect tab.texts(css(".pin-name")) == ["D2", "F♯2", "A2", "D3", "F♯3", "A3", "D4", "F♯4"]
  choose(tab, "Named")
  expect ["gold", "teal", "coral"].flat_map(silk => threads(tab, silk: silk)) == first
}

test "a written note with no thread is hollow, and the panel says why" {
  tab = open_with(with_written(score_of([unison(6000, 2)], []), 15_000, [5900, 6000, 6200, 8400]))
  expect lines(tab, ".marker", "pin").map(it => it.1) == [5900, 6000]
  expect lines(tab, ".marker", "hollow").map(it => it.1) == [6200, 8400]
  select(tab, "B3 +3")
  expect notes(tab) == "B3 ×1, C4 ×1, D4 ×0, C6 ×0"
  expect tab.texts(css(".reason")) == [
    "C6 is missing: out of reach of its fans' threads, even with no other pin.",
    "D4 is missing: the threads within reach are needed for other notes.",
  ]

  // Choosing Written again doesn't start the notes afresh.
  choose(tab, "Written")
  expect tab.texts(css(".pin-name")) == ["B3", "C4", "D4", "C6"] and tab.is_disabled("Undo")
}

const two_fans = score_of([unison(6000, 2), unison(6600, 2)], [(15_000, :c, :major)])

fn players(tab: BrowserTab) -> List<Text> { tab.texts(css(".players [aria-pressed=true]")) }

test "a fan that's left out is where it was drawn, and isn't counted" {
  tab = open_with(two_fans)
  select(tab, "C")
  expect notes(tab) == "C ×2, E ×1, G ×1" and players(tab) == ["Gold", "Teal"]

  tab.click("Teal plays it")
  expect notes(tab) == "C ×1, E ×1, G ×0" and players(tab) == ["Gold"]
  expect summary(tab) == "It pins 2 of 2 threads here. Their tilt averages 4.0 semitones."
  expect final_pitches(tab).sorted() == [6000, 6800]
  expect threads(tab, silk: "teal") == [(0, 6600, 30_000, 6600), (0, 6600, 30_000, 6600)]

  tab.click("Gold plays it")
  expect final_pitches(tab) == [6000, 6000] and tab.count(css(".pin")) == 0
  expect summary(tab) == "It has no threads to pin. Let another fan play it, or drag the flag."
  expect tab.texts(css(".reason"))
    == ["C, E and G are missing: no thread of its fans passes this moment."]

  // Who plays it is kept when the chord is written, and a new chord has every fan.
  tab.click("Teal plays it")
  choose(tab, "Written")
  expect players(tab) == ["Teal"]
  tab.click("Add chord")
  expect players(tab) == ["Gold", "Teal"]
}

test "a new fan in a left-out one's colour plays, and Undo brings the old one back left out" {
  tab = open_with(two_fans)
  select(tab, "C")
  tab.click("Teal plays it")
  tab.click(css(".fans button", text: "Teal"))
  tab.click("Remove fan")
  drag(tab, (2000, 7000, 2000, 8000))
  drag(tab, (20_000, 7000, 20_000, 8000))
  select(tab, "C")
  expect players(tab) == ["Gold", "Teal"] and tab.has_text(css(".summary"), "of 26 threads")

  for _ in 0..2 { tab.click("Undo") }
  expect players(tab) == ["Gold"] and threads(tab, silk: "teal").size == 2
  tab.reload()
  select(tab, "C")
  expect players(tab) == ["Gold"] and notes(tab) == "C ×1, E ×1, G ×0"
}

fn expect_all_notes(tab: BrowserTab) {
  for at in 1..=3 {
    tab.click(css(".flag:nth-child({at})"))
    expect tab.count(css(".notes li")) == 3 and not notes(tab).contains("×0")
  }
}

test "any one of three chords pins all 24 threads once it's Tutti" {
  set_time_limit(120s)
  tab = open_with(cadence)
  symbol = each("C", "F", "G")
  select(tab, symbol)
  expect summary(tab).starts_with("It pins 16 of 24 threads here.")
  choose(tab, "Tutti")
  expect summary(tab).starts_with("It pins 24 of 24 threads here.")
  expect tab.texts(css(".flag.tutti")) == [symbol] and tab.count(css(".ghosts .ghost")) == 24
  expect_all_notes(tab)
}

test "Tutti is kept by a reload and a link, is one step to undo, and isn't a new chord's pull" {
  set_time_limit(120s)
  tab = open_with(cadence)
  at_full = threads(tab)
  select(tab, "G")
  choose(tab, "Tutti")
  at_tutti = threads(tab)
  expect at_tutti != at_full

  friend = open_copied_link(tab)
  expect friend.texts(css(".flag.tutti")) == ["G"] and threads(friend) == at_tutti
  tab.reload()
  expect tab.texts(css(".flag.tutti")) == ["G"] and threads(tab) == at_tutti

  select(tab, "G")
  choose(tab, "Full")
  expect tab.count(css(".flag.tutti")) == 0 and threads(tab) == at_full
  tab.click("Undo")
  expect tab.texts(css(".flag.tutti")) == ["G"] and threads(tab) == at_tutti
  expect tab.is_disabled("Undo")

  tab.click("Add chord")
  expect tab.texts(css(".choices [aria-pressed=true]")).has("Full")
  expect tab.texts(css(".flag.tutti")) == ["G"]
}

test "a Tutti's panel says why it lacks threads, and its count is what's drawn" {
  fans = [level_fan(0, 30_000, 4800, 7200, 24)]
  tab = open_with(score_of(fans, [(14_000, :c, :major), (15_000, :d, :major)]))
  select(tab, "C")
  expect tab.count(css(".reason")) == 0
  choose(tab, "Tutti")
  expect summary(tab).starts_with("It pins 21 of 24 threads here.")
  expect tab.count(css(".ghosts .ghost")) == 21
  expect tab.texts(css(".reason"))
    == ["3 threads are within reach, but needed for other chords' notes."]
  select(tab, "D")
  expect notes(tab) == "D ×1, F♯ ×1, A ×1" and tab.count(css(".reason")) == 0
}

test "a written chord can be Tutti" {
  tab = open_with(with_written(score_of([unison(6500, 3)], []), 25_000, [6000, 7200]))
  select(tab, "C4 +1")
  choose(tab, "Tutti")
  expect notes(tab) == "C4 ×2, C5 ×1" and tab.is_visible("C4 +1, Tutti")
  expect threads(tab).sorted()
    == [(0, 6500, 30_000, 5900), (0, 6500, 30_000, 5900), (0, 6500, 30_000, 7340)]
}

// The next three are the scores of README.md's first limit. They record what happens today.
test "a Tutti can miss a stand-in" {
  chords: List<(Time, Root, Quality)> = [
    (7000, :c, :minor), (15_000, :d, :minor), (16_000, :f, :major), (19_000, :e, :major),
  ]

  tab = open_with(with_tutti(score_of(cadence.fans, chords), [1]))
  select(tab, "Dm")
  expect notes(tab) == "D ×7, F ×7, A ×8" and summary(tab).starts_with("It pins 22 of 24 threads")
  expect tab.texts(css(".reason"))
    == ["2 threads are within reach, but needed for other chords' notes."]
}

const six_threads = level_fan(0, 30_000, 4800, 7200, 6)

fn notes_of_each(tab: BrowserTab, symbols: [Str]) -> List<Text> {
  symbols.map(symbol => {
    select(tab, symbol)
    notes(tab)
  })
}

test "a Tutti can cost other chords a note" {
  chords: List<(Time, Root, Quality)> = [
    (8000, :b_flat, :major), (11_000, :e, :major), (13_000, :b, :major), (16_000, :f, :major),
  ]

  tab = open_with(score_of([six_threads], chords))
  expect notes_of_each(tab, ["E", "B", "F", "B♭"])
    == ["E ×1, G♯ ×1, B ×1", "B ×1, D♯ ×1, F♯ ×1", "F ×1, A ×1, C ×1", "B♭ ×1, D ×1, F ×1"]
  choose(tab, "Tutti")
  expect notes_of_each(tab, ["B", "F", "B♭"])
    == ["B ×0, D♯ ×1, F♯ ×1", "F ×1, A ×1, C ×0", "B♭ ×1, D ×1, F ×3"]
}

test "a Tutti can get fewer threads than Full would" {
  chords: List<(Time, Root, Quality)> = [
    (7000, :b, :major), (22_000, :d, :major), (25_000, :a, :minor), (26_000, :a, :minor),
  ]

  tab = open_with(score_of([six_threads], chords))
  select(tab, "B")
  expect summary(tab).starts_with("It pins 4 of 6 threads")
  choose(tab, "Tutti")
  expect summary(tab).starts_with("It pins 3 of 6 threads")
}
