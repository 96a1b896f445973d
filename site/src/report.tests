import ./samples { cadence, level_fan, mixed, score_of, unison, with_tutti, with_written }
import ./score { Score }
import ./weaving/stretch { stretch }
import ./weaving/weave { weave }

fn reasons_at(score: Score, id: Int) -> List<Reason?> {
  (threads, marker) = (weave(score), score.markers[id])
  marker.notes().map(note => why_missing(threads, marker, note))
}

test "a missing note is out of reach, or else its threads are needed" {
  score = with_written(score_of([unison(6000, 2)], []), 15_000, [5900, 6000, 6200, 8400])
  expect reasons_at(score, 0) == [none, none, :needed_elsewhere, :out_of_reach]
}

test "a note that only a left-out fan could reach is out of reach" {
  var score = with_written(score_of([unison(6000, 2), unison(8400, 2)], []), 15_000, [6000, 8400])
  score.set_playing(0, :teal, false)
  expect reasons_at(score, 0) == [none, :out_of_reach]
}

test "nothing passes if the chord's own fans end before it" {
  fans = [level_fan(0, 9000, 6000, 6000, 2), unison(6000, 2)]
  var score = score_of(fans, [(9001, :c, :fifths)])
  score.set_playing(0, :teal, false)
  expect reasons_at(score, 0) == [:nothing_passes, :nothing_passes]
}

test "reach is judged from where a thread was drawn, whatever pins it has" {
  // Both threads are held by the first two chords, and a second pin couldn't reach the D.
  named = score_of([unison(6000, 2)], [(13_000, :c, :fifths), (14_000, :c, :fifths)])
  expect reasons_at(with_written(named, 15_000, [6200]), 2) == [:needed_elsewhere]
}

test "a note's threads are needed elsewhere just if a chord of that note alone would get one" (
  seed: u32,
) {
  score = mixed(seed)
  threads = weave(score)
  for marker in score.markers {
    for note in marker.notes() {
      reason = why_missing(threads, marker, note) else continue
      var is_met = false
      for pitch in 3600..=9600 by 100 {
        if marker.note_of(pitch) != note { continue }
        var alone = with_written(score_of(score.fans, []), marker.time, [pitch], pull: :light)
        for silk in marker.left_out { alone.set_playing(0, silk, false) }
        if weave(alone) != stretch(alone) { is_met = true }
      }

      expect (reason == :needed_elsewhere) == is_met
    }
  }
}

test "a Tutti explains just the threads that it could reach and doesn't have" {
  all_three = with_tutti(cadence, [0, 1, 2])
  expect explain_lacking(weave(all_three), all_three.markers[2])
    == ["8 threads are within reach, but held by another Tutti."]

  // The high fan is out of reach, and the F♯ takes one of the others.
  named = score_of([unison(6000, 3), unison(9000, 2)], [])
  score = with_written(with_written(named, 14_000, [6000], pull: :tutti), 15_000, [6600])
  expect explain_lacking(weave(score), score.markers[0])
    == ["1 thread is within reach, but needed for other chords' notes."]
  expect explain_lacking(weave(score), score.markers[1]) == []
}
