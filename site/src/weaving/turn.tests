import ../chord { Pull, Quality, Root }
import ../fan { Fan }
import ../paper { Time }
import ../samples {
  crowded, full_of_ties, fullest, fullest_written, level_fan, mixed, rewritten, score_of, unison,
  with_some_tutti, with_written,
}
import ../score { Score }
import ./stretch { stretch }
import ./weave { voicing_of, weave }
import ./woven { counts_at, ends_of }

fn final_pitches(threads: [Thread]) -> List<Int> {
  threads.map(thread => Int(thread.slide.end.pitch))
}

test "a thorough turn voices a chord from nothing, and then has no more to do" {
  var score = score_of([level_fan(0, 10_000, 6000, 6180, 7)], [(10_000, :c, :fifths)])
  score.set_pull(0, :firm)
  var threads = stretch(score)
  expect take_thorough_turn(edit threads, score.markers[0])
  expect final_pitches(threads) == [5500, 6000, 6000, 6000, 6120, 6150, 6180]
  expect not take_thorough_turn(edit threads, score.markers[0])
}

test "a thorough turn mends a poor voicing" {
  score = score_of([level_fan(0, 10_000, 5950, 6750, 3)], [(10_000, :c, :major)])
  marker = score.markers[0]
  var threads =
    stretch(score).filter_map(thread => thread.with_pin_added(Pin { marker, pitch: 6400 }))
  expect take_thorough_turn(edit threads, marker)
  expect final_pitches(threads) == [6000, 6400, 6700]
}

fn sung_at(threads: [Thread], marker: Marker) -> List<Int> {
  voicing_of(threads, marker).map(choice => Int(choice.pitch))
}

test "each thread goes to its nearest note when that sounds the whole chord" {
  // The threads lie at 5950, 6350 and 6750, and the marker is halfway along them.
  score = score_of([level_fan(0, 10_000, 5950, 6750, 3)], [(5000, :c, :major)])
  threads = weave(score)
  expect sung_at(threads, score.markers[0]) == [6000, 6400, 6700]
  expect threads.map(it => (it.slide.start.pitch, it.slide.end.pitch))
    == [(5950, 6050), (6350, 6450), (6750, 6650)]
}

test "a narrow fan is spread so that the whole chord is heard" {
  score = score_of([level_fan(0, 10_000, 5980, 6020, 3)], [(10_000, :c, :major)])
  expect sung_at(weave(score), score.markers[0]) == [5500, 6000, 6400]
}

test "a lighter pull takes only the nearest threads, and one for each missing note" {
  // The threads lie at 6000, 6030, 6060 and so on to 6180, and the marker is at their end.
  var score = score_of([level_fan(0, 10_000, 6000, 6180, 7)], [(10_000, :c, :fifths)])
  expect weave(score).map(it => Int(it.slide.end.pitch))
    == [6000, 6000, 6000, 6000, 6000, 6000, 6700]
  score.set_pull(0, :firm)
  expect weave(score).map(it => Int(it.slide.end.pitch))
    == [5500, 6000, 6000, 6000, 6120, 6150, 6180]
  score.set_pull(0, :light)
  expect weave(score).map(it => Int(it.slide.end.pitch))
    == [5500, 6000, 6060, 6090, 6120, 6150, 6180]
}

test "an earlier chord gives way if that saves tilt at a later one" {
  // C is a little nearer than G. But once all three threads have to end on G, only one stays on C.
  fan = level_fan(0, 20_000, 6340, 6340, 3)
  alone = score_of([fan], [(2000, :c, :fifths)])
  both = score_of([fan], [(2000, :c, :fifths), (18_000, :g, :octaves)])
  expect sung_at(weave(alone), alone.markers[0]).sorted() == [6000, 6000, 6700]
  expect sung_at(weave(both), both.markers[0]).sorted() == [6000, 6700, 6700]
}

test "two written notes an octave apart each get a thread, where a named one is content with one" {
  var score = with_written(score_of([unison(6500, 3)], []), 25_000, [6000, 7200], pull: :light)
  expect counts_at(score, 0) == [1, 1]
  expect ends_of(score) == [(6500, 5900), (6500, 6500), (6500, 7340)]
  score.set_pull(0, :full)
  expect counts_at(score, 0) == [2, 1]

  var named = score_of([unison(6500, 3)], [(25_000, :c, :octaves)])
  named.set_pull(0, :light)
  expect counts_at(named, 0) == [1]
}

test "a written note isn't met in a nearer octave" {
  score = with_written(score_of([unison(6000, 2)], []), 15_000, [5900, 6000, 6200, 8400])
  expect counts_at(score, 0) == [1, 1, 0, 0] and ends_of(score) == [(6000, 5800), (6000, 6000)]
}

test "a cluster of eight notes gets eight threads" {
  cluster = with_written(score_of([unison(6000, 9)], []), 30_000, [
    5700, 5800, 5900, 6000, 6100, 6200, 6300, 6400,
  ])

  expect counts_at(cluster, 0) == [1, 1, 1, 2, 1, 1, 1, 1]
}

// Tries every note on the paper for every thread. None may be a pin that was missed, or a way to
// tilt a thread less without silencing one of the chord's notes.
fn expect_nothing_better(score: Score) {
  threads = weave(score)
  for marker in score.markers {
    voicing = voicing_of(threads, marker)
    for thread in threads {
      for pitch in 3600..=9600 by 100 {
        other = thread.with_pin_added(Pin { marker, pitch }) else continue
        pinned_pitch = thread.pitch_on(marker) else {
          expect other.tilt() - thread.tilt() > marker.pull.cents
          continue
        }

        note = marker.note_of(pinned_pitch)
        is_needed = voicing.count(choice => choice.note == note) == 1
        if not is_needed or marker.note_of(pitch) == note { expect other.tilt() >= thread.tilt() }
      }
    }
  }
}

test "no thread is left out or tilted more than it needs" (
  fans: (Fan, Fan),
  chords: List<(Time, Root, Quality)>,
  pulls: [Pull; 12],
) {
  var score = score_of([fans.0, fans.1], chords)
  for id, pull in pulls { score.set_pull(u8(id), pull) }
  expect_nothing_better(score)
}

test "after pins are given up, each chord still gathers its threads and tilts them least" (
  seed: u32,
) {
  expect_nothing_better(crowded(seed))
}

test "written chords gather their threads and tilt them least, among named ones" (seed: u32) {
  expect_nothing_better(rewritten(each(crowded(seed), full_of_ties(seed)), seed))
}

test "chords that leave out fans gather the other threads and tilt them least" (seed: u32) {
  expect_nothing_better(mixed(seed))
}

test "with Tuttis too, each chord gathers its threads and tilts them least" (seed: u32) {
  expect_nothing_better(with_some_tutti(each(full_of_ties(seed), mixed(seed)), seed))
}

test "the fullest score is woven, and each of its chords is complete" {
  score = fullest()
  threads = weave(score)
  expect threads.size == 384
  for marker in score.markers { expect note_count(threads, marker) == marker.notes().size }

  expect_nothing_better(score)
}

test "the fullest score is woven with eight written notes in each chord" {
  expect_nothing_better(fullest_written(1))
}
