import ../fan { Fan }
import ../report { summarize }
import ../samples {
  crowded, fullest, level_fan, mixed, score_of, unison, with_some_tutti, with_tutti, with_written,
}
import ../weaving/weave { weave }

test "every thread has a seat of its own, and keeps it when another fan goes" {
  var score = fullest()
  before = arrange(score, weave(score), []).parts.map(part => part.seat)
  expect before.sorted() == List.filled_by(seats, seat => seat)
  score.remove_fan(:gold)
  expect arrange(score, weave(score), []).parts.map(part => part.seat) == before[48..].list()
}

test "each thread is played by its fan's section" {
  fan = level_fan(0, 9000, 5000, 6000, 2)
  score = score_of([Fan { ..fan, section: :choir }, Fan { ..fan, section: :horns }], [])
  expect arrange(score, weave(score), []).parts.map(part => part.section.name).join(" ")
    == "choir choir horns horns"
}

test "a chord swells at its marker only if it has threads, and rings on at just their notes" (
  seed: u32,
) {
  score = each(crowded(seed), mixed(seed))
  threads = weave(score)
  music = arrange(score, threads, [])
  pinned = Set.of(threads.flat_map(it => it.pins.map(pin => (pin.marker.time, pin.pitch)))).keys()
  expect music.strikes.map(it => (it.time, it.pitch)).sorted() == pinned.sorted()
  expect music.chords_at.sorted() == Set.of(pinned.map(it => it.0)).keys().sorted()
}

test "a written note with no thread doesn't ring" {
  score = with_written(score_of([unison(6000, 2)], []), 15_000, [5900, 6000, 6200, 8400])
  expect arrange(score, weave(score), []).strikes.map(it => Int(it.pitch)) == [5900, 6000]
}

test "a Tutti swells and rings as a Full chord with the same threads does" {
  full = score_of([level_fan(0, 30_000, 4800, 7200, 24)], [(15_000, :c, :major)])
  tutti = with_tutti(full, [0])
  expect arrange(tutti, weave(tutti), []) == arrange(full, weave(full), [])
}

test "the parts that swell at a chord are as many as its panel counts, and are on its notes" (
  seed: u32,
) {
  score = with_some_tutti(mixed(seed), seed)
  threads = weave(score)
  parts = arrange(score, threads, []).parts
  for marker in score.markers {
    swelling = parts.filter(part => part.accents.any(it => it.time == marker.time))
    heard = swelling.map(part => {
      pitch = part.slide.pitch_at(F64(marker.time))
      marker.note_of((pitch / 100.0).round().to_int_clamped(36, 96) * 100)
    })

    summary = summarize(threads, marker)
    expect swelling.size == summary.pinned
    expect summary.notes.all(((note, count)) => heard.count(it => it == note) == count)
  }
}
