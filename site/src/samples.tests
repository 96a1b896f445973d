// Small scores that several files' tests share.
import random
import ./chord { Chord, Pull, Quality, Root }
import ./fan { Fan, Guide, Silk, ThreadCount }
import ./paper { Pitch, Point, Time }
import ./score { Score }
import ./suggest { next_chord }
import ./written { Written }

// A guide that stands upright at one moment.
pub fn upright(time: Time, from: Pitch, to: Pitch) -> Guide {
  Guide { from: Point { time, pitch: from }, to: Point { time, pitch: to } }
}

// A fan of level threads, which last from `start` to `end`.
pub fn level_fan(start: Time, end: Time, low: Pitch, high: Pitch, count: ThreadCount) -> Fan {
  Fan { silk: :gold, first: upright(start, low, high), second: upright(end, low, high), count }
}

// Two threads that are drawn in the same place, right across the paper.
pub fn pair(from: Pitch, to: Pitch) -> Fan {
  Fan { silk: :gold, first: upright(0, from, from), second: upright(30_000, to, to), count: 2 }
}

// A fan of 24 threads, whose outline dips from F♯6 at each side of the paper.
pub const curved_fan = Fan {
  silk: :gold,
  first: Guide { from: Point { time: 1000, pitch: 9000 }, to: Point { time: 12_000, pitch: 4000 } },
  second: Guide {
    from: Point { time: 16_000, pitch: 4000 },
    to: Point { time: 29_000, pitch: 9000 },
  },
  count: 24,
}

pub fn score_of(fans: [Fan], chords: [(Time, Root, Quality)]) -> Score {
  var score = Score()
  for fan in fans {
    score.put_fan(Fan { ..fan, silk: score.free_silk() else break })
  }

  for (time, root, quality) in chords {
    _ = score.add_marker(time, Chord { root, quality }) catch _ { continue }
  }

  score
}

// A fan whose threads are all drawn level on one pitch, right across the paper.
pub fn unison(pitch: Pitch, count: ThreadCount) -> Fan { level_fan(0, 30_000, pitch, pitch, count) }

// The score with one more chord, which has these notes.
pub fn with_written(take score: Score, time: Time, notes: Written, pull: Pull = :full) -> Score {
  marker = score.add_marker(time, next_chord(score)) catch _ { panic("no room") }
  score.set_written(marker.id, notes)
  score.set_pull(marker.id, pull)
  score
}

// The curved fan under the chords that Add chord would choose, at even steps.
pub fn progression(count: Int, first: Time, step: Time, pull: Pull = :full) -> Score {
  var score = score_of([curved_fan], [])
  for at in 0..count {
    marker = score.add_marker(first + at * step, next_chord(score)) catch _ { panic("no room") }
    score.set_pull(marker.id, pull)
  }

  score
}

// As many scores as Examples keeps. The first has one chord, and the last has ten.
pub fn ten_scores() -> List<Score> { List.filled_by(10, at => progression(at + 1, 0, 1000)) }

// A score in which up to twelve chords compete for a few threads, anywhere on the paper.
pub fn crowded(seed: u32) -> Score {
  var rng = random.new(seed), score = Score()
  for silk in Silk.all[..1 + rng.below(3)] {
    first = Guide { from: any_point(edit rng, 0), to: any_point(edit rng, 0) }
    second = Guide { from: any_point(edit rng, 15_000), to: any_point(edit rng, 15_000) }
    score.put_fan(Fan { silk, first, second, count: 2 + rng.below(12) })
  }

  for _ in 0..2 + rng.below(14) {
    chord = Chord { root: Root.all[rng.below(12)], quality: Quality.all[rng.below(12)] }
    marker = score.add_marker(rng.below(30_001), chord) catch _ { continue }
    score.set_pull(marker.id, any_pull_but_tutti(edit rng))
  }

  score
}

// A score that's drawn on a coarse grid, so that many of its voicings are equally good.
pub fn full_of_ties(seed: u32) -> Score {
  var rng = random.new(seed), fans = List<Fan>(), chords = List<(Time, Root, Quality)>()
  for _ in 0..1 + rng.below(3) {
    low = 4800 + 50 * rng.below(24)
    fan = level_fan(5000 * rng.below(2), 30_000, low, low + 600 * rng.below(3), 2 + rng.below(8))
    fans.push(if rng.below(2) == 0 { fan } else { fan.twisted() })
  }

  for _ in 0..1 + rng.below(8) {
    chords.push((2500 * rng.below(13), Root.all[rng.below(12)], Quality.all[rng.below(12)]))
  }

  var score = score_of(fans, chords)
  for id in 0..score.markers.size { score.set_pull(u8(id), any_pull_but_tutti(edit rng)) }
  score
}

// The score with about two thirds of its chords written, from clusters to widely spread ones.
pub fn rewritten(take score: Score, seed: u32) -> Score {
  var rng = random.new(seed)
  for id in 0..score.markers.size {
    if rng.below(3) > 0 {
      score.set_written(u8(id), any_notes(edit rng, 1 + rng.below(8)))
    }
  }

  score
}

// The score with each fan left out of about a third of its chords.
pub fn thinned(take score: Score, seed: u32) -> Score {
  var rng = random.new(seed)
  for id in 0..score.markers.size {
    for silk in Silk.all { score.set_playing(u8(id), silk, rng.below(3) > 0) }
  }

  score
}

// A crowded score in which some chords are written, and some leave out fans.
pub fn mixed(seed: u32) -> Score { thinned(rewritten(crowded(seed), seed), seed) }

// The score with these chords made Tutti.
pub fn with_tutti(take score: Score, ids: [u8]) -> Score {
  for id in ids { score.set_pull(id, :tutti) }
  score
}

// The score with one of its chords made Tutti, and about a quarter of the others.
pub fn with_some_tutti(take score: Score, seed: u32) -> Score {
  var rng = random.new(seed)
  first = rng.below(score.markers.size)
  for id in 0..score.markers.size {
    if id == first or rng.below(4) == 0 { score.set_pull(u8(id), :tutti) }
  }

  score
}

// 24 level threads from C3 to C5, under three Full chords.
pub const cadence = score_of(
  [level_fan(0, 30_000, 4800, 7200, 24)],
  [(8000, :c, :major), (15_000, :f, :major), (22_000, :g, :major)],
)

// weave.tests has recorded the threads of scores that were drawn before there were Tuttis, so a
// seed has to go on giving the same score. A test that wants Tuttis adds them by `with_some_tutti`.
fn any_pull_but_tutti(edit rng: random.Rng) -> Pull { [Pull.light, :firm, :full][rng.below(3)] }

fn any_notes(edit rng: random.Rng, count: Int) -> Written {
  spread = count + rng.below(62 - count)
  low = 36 + rng.below(62 - spread)
  var pitches = List<Pitch>.filled_by(spread, step => (low + step) * 100)
  rng.shuffle(edit pitches)
  pitches[..count].sorted()
}

fn any_point(edit rng: random.Rng, earliest: Time) -> Point {
  Point.nearest(earliest + rng.below(15_001), 3300 + rng.below(6600))
}

// The most that a score can hold, with every thread sounding from start to end.
pub fn fullest() -> Score {
  fans = List.filled_by(8, i => Fan {
    silk: :gold,
    first: upright(0, 3700 + i * 310, 6900 + i * 330),
    second: upright(30_000, 9400 - i * 170, 3800 + i * 450),
    count: 48,
  })

  var score =
    score_of(fans, List.filled_by(12, i => (1500 + i * 2400, Root.all[i], Quality.all[i])))
  score.bells = :many
  score
}

// The same, with eight written notes in each chord.
pub fn fullest_written(seed: u32) -> Score {
  var rng = random.new(seed), score = fullest()
  for id in 0..12 { score.set_written(u8(id), any_notes(edit rng, 8)) }
  score
}
