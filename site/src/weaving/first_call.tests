import ../samples {
  crowded, full_of_ties, fullest, fullest_written, level_fan, mixed, score_of, unison,
  with_some_tutti, with_tutti,
}
import ../score { Score }
import ./notes { note_count }
import ./stretch { stretch }
import ./weave { voicing_of, weave }

test "a Tutti takes a thread from spare pins, but not a note's last thread" {
  chords = score_of(
    [unison(6000, 3)],
    [(5000, :c, :octaves), (15_000, :c, :octaves), (25_000, :c, :octaves)],
  )

  (first, second, tutti) =
    (chords.markers[0], chords.markers[1], with_tutti(chords, [2]).markers[2])
  var threads = stretch(chords)
    .filter_map(it => it.with_pin_added(Pin { marker: first, pitch: 6000 }))
    .filter_map(it => it.with_pin_added(Pin { marker: second, pitch: 6000 }))
  expect call_in(edit threads, tutti)
  expect [first, second, tutti].map(it => Int(voicing_of(threads, it).size)) == [2, 1, 3]
  expect not call_in(edit threads, tutti)
}

test "two near Tuttis meet on the note that they share, so that both have all that they can" {
  fan = level_fan(0, 30_000, 4800, 7200, 24)
  score = with_tutti(score_of([fan], [(14_000, :c, :major), (15_000, :f, :major)]), [0, 1])
  threads = weave(score)

  // No line meets both chords but on C, so each leaves the other a thread for two of its notes.
  expect score.markers.map(it => Int(voicing_of(threads, it).size)) == [22, 22]
  expect score.markers.all(it => note_count(threads, it) == 3)
}

// The thread as it was drawn, with a pin on each of these chords, in every way that it can have
// them.
fn ways_to_meet(thread: Thread, markers: [Marker]) -> List<Thread> {
  var ways: List<Thread> = [Thread(thread.silk, thread.drawn)]
  for marker in markers {
    pins = List.filled_by(61, step => Pin { marker, pitch: 3600 + step * 100 })
    ways = ways.flat_map(way => pins.filter_map(pin => way.with_pin_added(pin)))
  }

  ways
}

// A Tutti lacks a thread only if that can't also keep its other Tutti and the notes it alone
// sounds.
fn expect_first_call(score: Score) {
  threads = weave(score)
  for tutti in score.markers.filter(it => it.pull == :tutti) {
    for thread in threads.filter(it => it.pitch_on(tutti) is none) {
      needed = thread.pins.filter(pin => {
        note = pin.marker.note_of(pin.pitch)
        voicing_of(threads, pin.marker).count(it => it.note == note) == 1
      })

      held = thread.pins.filter(pin => pin.marker.pull == :tutti or needed.has(pin))
      ways = ways_to_meet(thread, held.map(pin => pin.marker) + [tutti])
      expect not ways.any(way => needed.all(pin => way.pins.has(pin)))
    }
  }
}

test "a Tutti has every thread that's free to go to it" (seed: u32) {
  expect_first_call(with_some_tutti(each(crowded(seed), full_of_ties(seed), mixed(seed)), seed))
}

test "the fullest scores are woven with one, two or twelve Tuttis" {
  set_time_limit(120s)
  ids = List.filled_by(each(1, 2, 12), at => u8(11 - at))
  score = with_tutti(fullest(), ids)
  threads = weave(score)
  expect score.markers.all(it => note_count(threads, it) == it.size())
  expect_first_call(score)
  expect_first_call(with_tutti(fullest_written(1), ids))
}
