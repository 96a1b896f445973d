import ./chord { Quality, Root }
import ./fan { Fan }
import ./samples { score_of }
import ./summary { summarize }
import ./weave { weave }

test "a new chord is on threads if it could be anywhere" (
  fan: Fan,
  chords: List<(Time, Root, Quality)>,
) {
  var score = score_of([fan], chords[..min(chords.size, 11)])
  slides = fan.slides()
  var could_be = false
  for time in 0..=last_tick {
    if score.has_room_at(time) and slides.any(slide => slide.spans(time)) { could_be = true }
  }

  marker = score.add_marker(open_time(score, weave(score)), next_chord(score))
  expect (summarize(weave(score), marker).passing > 0) == could_be
}
