import ../chord { Quality, Root }
import ../fan { Fan }
import ../paper { Time }
import ../samples {
  cadence, crowded, full_of_ties, fullest, fullest_written, level_fan, mixed, score_of, unison,
  with_some_tutti, with_tutti, with_written,
}
import ../score { Score }
import ./notes { note_count }
import ./stretch { stretch }
import ./weave { voicing_of, weave }
import ./woven { counts_at, ends_of, pins_on_each, sounded_notes }

test "a Tutti pins every thread wherever it stands, and the other chords share what's left" {
  expect pins_on_each(cadence) == [16, 16, 16]

  // The earlier of the other two takes one more than its half, to sound all of its notes.
  (id, pins) = each((u8(0), [24, 13, 11]), (u8(1), [13, 24, 11]), (u8(2), [13, 11, 24]))
  score = with_tutti(cadence, [id])
  expect pins_on_each(score) == pins.list() and sounded_notes(score) == ["C E G", "F A C", "G B D"]
}

test "the last of four chords pins every thread once it's Tutti" {
  chords: List<(Time, Root, Quality)> = [
    (6000, :c, :major), (12_000, :a, :minor), (18_000, :f, :major), (24_000, :g, :major),
  ]

  score = with_tutti(score_of(cadence.fans, chords), [3])
  expect pins_on_each(score)[3] == 24
    and sounded_notes(score) == ["C E G", "A C E", "F A C", "G B D"]
}

test "a written Tutti is voiced as it is at Full" {
  score = with_written(score_of([unison(6500, 3)], []), 25_000, [6000, 7200], pull: :tutti)
  expect counts_at(score, 0) == [2, 1]
  expect ends_of(score) == [(6500, 5900), (6500, 5900), (6500, 7340)]
}

test "a chord that's alone has the same threads at Tutti as at Full" (seed: u32) {
  var score = each(crowded(seed), full_of_ties(seed), mixed(seed))
  for id in 1..12 { score.remove_marker(u8(id)) }
  score.set_pull(0, :full)
  expect weave(with_tutti(score, [0])).map(it => it.slide) == weave(score).map(it => it.slide)
}

test "a Tutti has no call on a fan that it leaves out" {
  named = score_of(
    [unison(6000, 6), unison(6400, 6), unison(6700, 6)],
    [(8000, :c, :major), (15_000, :c, :major)],
  )

  var score = with_written(named, 22_000, [6000, 6400, 6700], pull: :tutti)
  score.set_playing(2, :coral, false)
  pinned = weave(score).filter(it => it.pitch_on(score.markers[2]) is not none)
  expect pinned.size == 12 and pinned.all(it => it.silk != :coral)
  expect sounded_notes(score) == ["C E G", "C E G", "C4 E4 G4"]
}

test "a Tutti gives up just the threads that a near chord needs for its notes" {
  fan = level_fan(0, 30_000, 4800, 7200, 24)
  score = score_of([fan], [(14_000, :c, :major), (each(13_000, 15_000), :d, :major)])
  expect pins_on_each(with_tutti(score, [0])) == [21, 3]
  expect pins_on_each(with_tutti(score, [1])) == [3, 21]
  expect sounded_notes(with_tutti(score, [each(0, 1)])) == ["C E G", "D F♯ A"]
}

test "another chord never costs a Tutti one of its notes" (seed: u32) {
  score = with_some_tutti(each(crowded(seed), full_of_ties(seed), mixed(seed)), seed)
  var alone = copy score
  for marker in score.markers {
    if not marker.is_tutti() { alone.remove_marker(marker.id) }
  }

  (threads, threads_alone) = (weave(score), weave(alone))
  for tutti in alone.markers {
    expect note_count(threads, tutti) >= note_count(threads_alone, tutti)
  }
}

test "a Tutti takes a thread from spare pins, but not a note's last thread" {
  chords = score_of(
    [unison(6000, 3)],
    [(5000, :c, :octaves), (15_000, :c, :octaves), (25_000, :c, :octaves)],
  )

  (first, second, tutti) =
    (chords.markers[0], chords.markers[1], with_tutti(chords, [2]).markers[2])
  var threads = stretch(chords)
    .filter_map(it => it.with_pin_added(Pin { marker: first, pitch: 6000 }))
    .filter_map(it => it.with_pin_added(Pin { marker: second, pitch: 6000 }))
  expect call_in(edit threads, tutti)
  expect [first, second, tutti].map(it => Int(voicing_of(threads, it).size)) == [2, 1, 3]
  expect not call_in(edit threads, tutti)
}

test "two Tuttis each pin the whole of their own fan" {
  var score = with_tutti(cadence, [0, 2])
  score.put_fan(Fan { ..level_fan(0, 30_000, 7800, 9000, 6), silk: :teal })
  score.set_playing(0, :teal, false)
  score.set_playing(2, :gold, false)
  pins = pins_on_each(score)
  expect pins[0] == 24 and pins[2] == 6 and sounded_notes(score) == ["C E G", "F A C", "G B D"]
}

test "three Tuttis share the threads as Full chords do, since a thread has only two pins" {
  expect pins_on_each(with_tutti(cadence, [0, 1, 2])) == [16, 16, 16]
}

test "two near Tuttis meet on the note that they share, so that both have all that they can" {
  fan = level_fan(0, 30_000, 4800, 7200, 24)
  score = with_tutti(score_of([fan], [(14_000, :c, :major), (15_000, :f, :major)]), [0, 1])
  threads = weave(score)

  // No line meets both chords but on C, so each leaves the other a thread for two of its notes.
  expect score.markers.map(it => Int(voicing_of(threads, it).size)) == [22, 22]
  expect score.markers.all(it => note_count(threads, it) == 3)
}

// The thread as it was drawn, with a pin on each of these chords, in every way that it can have
// them.
fn ways_to_meet(thread: Thread, markers: [Marker]) -> List<Thread> {
  var ways: List<Thread> = [Thread(thread.silk, thread.drawn)]
  for marker in markers {
    pins = List.filled_by(61, step => Pin { marker, pitch: 3600 + step * 100 })
    ways = ways.flat_map(way => pins.filter_map(pin => way.with_pin_added(pin)))
  }

  ways
}

// A Tutti lacks a thread only if that can't also keep its other Tutti and the notes it alone
// sounds.
fn expect_first_call(score: Score) {
  threads = weave(score)
  for tutti in score.markers.filter(it => it.pull == :tutti) {
    for thread in threads.filter(it => it.pitch_on(tutti) is none) {
      needed = thread.pins.filter(pin => {
        note = pin.marker.note_of(pin.pitch)
        voicing_of(threads, pin.marker).count(it => it.note == note) == 1
      })

      held = thread.pins.filter(pin => pin.marker.pull == :tutti or needed.has(pin))
      ways = ways_to_meet(thread, held.map(pin => pin.marker) + [tutti])
      expect not ways.any(way => needed.all(pin => way.pins.has(pin)))
    }
  }
}

test "a Tutti has every thread that's free to go to it" (seed: u32) {
  expect_first_call(with_some_tutti(each(crowded(seed), full_of_ties(seed), mixed(seed)), seed))
}

test "the fullest scores are woven with one, two or twelve Tuttis" {
  set_time_limit(120s)
  ids = List.filled_by(each(1, 2, 12), at => u8(11 - at))
  score = with_tutti(fullest(), ids)
  threads = weave(score)
  expect score.markers.all(it => note_count(threads, it) == it.size())
  expect_first_call(score)
  expect_first_call(with_tutti(fullest_written(1), ids))
}
