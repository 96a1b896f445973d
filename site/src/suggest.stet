// Where a new marker goes and what it holds, until someone chooses otherwise.
import ./chord { Chord }
import ./paper { Time, last_tick }
import ./score { Score }
import ./thread { Thread, most_pins }

// These share a key, so they sound well in any order.
const progression = [
  Chord { root: :d, quality: :minor },
  Chord { root: :b_flat, quality: :major_seventh },
  Chord { root: :f, quality: :major },
  Chord { root: :c, quality: :added_ninth },
  Chord { root: :g, quality: :minor_seventh },
  Chord { root: :a, quality: :minor },
]

pub fn next_chord(score: Score) -> Chord { progression[score.markers.size % progression.size] }

// Looks for many threads that have a pin to spare, well away from other markers and from the ends.
pub fn open_time(score: Score, threads: [Thread]) -> Time {
  // If there's room for a marker anywhere that threads pass, this is such a moment.
  claim if any time: Time { is_on_threads(score, threads, time) } {
    is_on_threads(score, threads, result)
  }

  var best: Time = 0, best_merit = -1
  for time in 0..=last_tick by 500 {
    if not score.has_room_at(time) { continue }
    free = threads.count(thread => thread.drawn.spans(time) and thread.pins.size < most_pins)
    var space = min(time, last_tick - time)
    for marker in score.markers { space = min(space, (marker.time - time).abs()) }
    merit = (1 + free * 100) * space
    if merit > best_merit { (best, best_merit) = (time, merit) }
  }

  best
}

spec fn is_on_threads(score: Score, threads: [Thread], time: Time) -> Bool {
  score.has_room_at(time) and any thread in threads { thread.slide.spans(time) }
}
