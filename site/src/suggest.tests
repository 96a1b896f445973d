import ./chord { Quality, Root }
import ./fan { Fan }
import ./report { summarize }
import ./samples { level_fan, score_of }
import ./weaving/weave { weave }

test "a new chord is on threads if it could be anywhere" (
  fan: Fan,
  chords: List<(Time, Root, Quality)>,
) {
  var score = score_of([fan], chords[..min(chords.size, 11)])
  slides = fan.slides()
  var could_be = false
  for time in 0..=last_tick {
    if score.has_room_at(time) and slides.any(slide => slide.spans(time)) { could_be = true }
  }

  marker = score.add_marker(open_time(score, weave(score)), next_chord(score))
  expect (summarize(weave(score), marker).passing > 0) == could_be
}

fn time_for(start: Time, end: Time, markers: [Time]) -> Int {
  score = score_of([level_fan(start, end, 6000, 7200, 6)], markers.map(it => (it, :c, :octaves)))
  open_time(score, weave(score))
}

test "a new chord finds a short fan or a narrow gap between two half seconds" {
  expect time_for(1100, 1400, []) == 1400
  expect time_for(5000, 7500, [5200, 7200]) == 6200
}

test "a new chord goes on a fan at the very edge of the paper" {
  expect time_for(0, 1500, [1000]) == 0
}

test "with no room on any thread, a new chord goes where there's most space" {
  expect time_for(5000, 7500, [5200, 7199]) == 18_500
}

test "a new chord stays on threads that have two pins if that's where there's most space" {
  // Fewer threads pass 20 s than 5 s, where there's room too.
  fans = [level_fan(0, 30_000, 6000, 7200, 2), level_fan(0, 10_000, 6000, 7200, 24)]
  score = score_of(fans, [(1000, :c, :octaves), (10_000, :c, :octaves)])
  expect open_time(score, weave(score)) == 20_000
}
