// What holds of weaving as a whole. Each step's own tests are beside that step.
import ../examples { Example }
import ../fan { Silk }
import ../samples {
  crowded, full_of_ties, fullest, level_fan, mixed, pair, progression, score_of, unison,
  with_some_tutti,
}
import ./woven { counts_at, ends_of, pins_on_each, sounded_notes }

test "a marker leaves alone the threads that don't reach it" {
  fans = [level_fan(0, 8000, 5000, 6000, 4), level_fan(9000, 20_000, 5050, 6050, 5)]
  score = score_of(fans, [(3000, :d, :minor), (25_000, :c, :major)])
  expect pins_on_each(score) == [4, 0]
  expect weave(score)[4..].all(thread => thread.slide == thread.drawn)
}

test "threads that end at the top of the paper reach a near note by their other ends" {
  expect ends_of(score_of([pair(6000, 9600)], [(15_000, :g, :octaves)]))
    == [(6200, 9600), (6200, 9600)]

  fifths = score_of([pair(6000, 9600)], [(15_000, :g, :fifths)])
  expect ends_of(fifths) == [(6000, 8800), (6200, 9600)] and sounded_notes(fifths) == ["G D"]
}

test "an end that's near the edge goes as far as the edge, and the other end does the rest" {
  expect ends_of(score_of([pair(6000, 9500)], [(20_000, :d_flat, :octaves)]))
    == [(6300, 9600), (6300, 9600)]
}

test "a Light chord gets its note from a thread that starts at the bottom of the paper" {
  var score = score_of([pair(3600, 6000)], [(10_000, :g, :octaves)])
  score.set_pull(0, :light)
  expect ends_of(score) == [(3600, 5700), (3600, 6000)] and pins_on_each(score) == [1]
}

test "a chord never pins a fan that it leaves out, even for a missing note" {
  var score = score_of([unison(6000, 2), unison(6600, 2)], [(15_000, :c, :major)])
  expect counts_at(score, 0) == [2, 1, 1]
  score.set_playing(0, :teal, false)
  expect counts_at(score, 0) == [1, 1, 0]
  expect ends_of(score) == [(6000, 6000), (6000, 6800), (6600, 6600), (6600, 6600)]
  score.set_playing(0, :gold, false)
  expect weave(score) == stretch(score)
}

test "a chord that leaves out every fan might as well not be there" (seed: u32, pick: u8) {
  var silent = mixed(seed), without = mixed(seed)
  id = silent.markers[pick % silent.markers.size].id
  for silk in Silk.all { silent.set_playing(id, silk, false) }
  without.remove_marker(id)
  expect weave(silent) == weave(without)
}

// A number that changes if either end of any thread moves.
fn fingerprint(score: Score) -> Int {
  var hash = 0
  for thread in weave(score) {
    hash =
      ((hash * 10_007 + thread.slide.start.pitch) * 10_007 + thread.slide.end.pitch) % 999_999_937
  }

  hash
}

// Scores are saved without their threads, so a change to these numbers changes people's music.
test "scores whose chords are complete keep their threads where they were recorded" {
  expect Example.all.map(example => fingerprint(example.score()))
    == [740_761_672, 813_006_758, 935_269_096, 84_098_325, 670_638_011]
  expect fingerprint(progression(9, 5000, 2500, pull: :firm)) == 74_632_198
  expect fingerprint(fullest()) == 662_470_055
}

test "crowded scores keep their threads too, and ties are broken as they were recorded" {
  expect List.filled_by(100, seed => fingerprint(crowded(u32(seed)))).sum() == 51_100_075_200
  expect List.filled_by(100, seed => fingerprint(full_of_ties(u32(seed)))).sum() == 51_186_138_900
}

// In each of these, a chord could take one more thread for exactly the same notes and tilt.
test "a voicing isn't changed for one that's only as good" {
  expect [crowded(2331), full_of_ties(1069), full_of_ties(2348)].map(score => fingerprint(score))
    == [619_618_171, 487_349_406, 277_380_945]
}

test "scores with written chords, left-out fans and Tuttis keep their threads too" {
  seeds = List.filled_by(100, seed => u32(seed))
  expect seeds.sum(it => fingerprint(mixed(it))) == 51_776_508_378
  expect seeds.sum(it => fingerprint(with_some_tutti(mixed(it), it))) == 50_604_616_719
  expect seeds.sum(it => fingerprint(with_some_tutti(full_of_ties(it), it))) == 52_576_108_456
}
