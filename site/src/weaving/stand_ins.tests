import ../chord { Quality, Root }
import ../paper { Time }
import ../samples { curved_fan, score_of, with_tutti }
import ./weave { weave }

test "a Tutti gets a note's only thread if another can stand in for it" {
  // The last thread is first taken for D♭ major, and then becomes F major 7's only one on C.
  chords: List<(Time, Root, Quality)> = [
    (21_503, :e, :minor_seventh), (14_713, :d, :minor), (19_330, :f, :major_seventh),
    (27_346, :d_flat, :major),
  ]

  score = with_tutti(score_of([curved_fan], chords), [0])
  (threads, tutti) = (weave(score), score.markers[0])
  expect threads.all(it => it.is_open_to(tutti) == (it.pitch_on(tutti) is not none))
  expect score.markers.all(it => note_count(threads, it) == it.size())
}
