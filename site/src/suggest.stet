// Where a new marker goes and what it holds, until someone chooses otherwise.
import ./chord { Chord }
import ./paper { Time, last_tick }
import ./score { Score }
import ./thread { Thread, most_pins }

// These share a key, so they sound well in any order.
const progression = [
  Chord { root: :d, quality: :minor },
  Chord { root: :b_flat, quality: :major_seventh },
  Chord { root: :f, quality: :major },
  Chord { root: :c, quality: :added_ninth },
  Chord { root: :g, quality: :minor_seventh },
  Chord { root: :a, quality: :minor },
]

pub fn next_chord(score: Score) -> Chord { progression[score.markers.size % progression.size] }

// A new marker goes on a half second if it can.
const round_step = 500

pub fn open_time(score: Score, threads: [Thread]) -> Time {
  // If there's room for a marker anywhere that threads pass, this is such a moment.
  claim if any time: Time { is_on_threads(score, threads, time) } {
    is_on_threads(score, threads, result)
  }

  freest = freest_time(score, threads)
  if score.has_room_at(freest) and passing(threads, freest) > 0 { return freest }

  // Threads that have two pins may still give one up. A short fan or a narrow gap can fall between
  // two half seconds, so then every tick is tried.
  busiest_time(score, threads, round_step) else busiest_time(score, threads, 1) else freest
}

// Looks for many threads that could take another pin, well away from other markers and the ends.
fn freest_time(score: Score, threads: [Thread]) -> Time {
  var best: Time = 0, best_merit = -1
  for time in 0..=last_tick by round_step {
    if not score.has_room_at(time) { continue }
    free = threads.count(thread => thread.drawn.spans(time) and thread.pins.size < most_pins)
    merit = (1 + free * 100) * space_at(score, time)
    if merit > best_merit { (best, best_merit) = (time, merit) }
  }

  best
}

// Looks in the same way for many threads, however they're pinned. It's none if no step that has
// room is on a thread.
fn busiest_time(score: Score, threads: [Thread], step: Int) -> Time? {
  require step > 0
  claim if result is some(time) { is_on_threads(score, threads, time) }
  claim if result is none and step == 1 {
    every time: Time { not is_on_threads(score, threads, time) }
  }

  var best: Time? = none, best_merit = 0
  for time in 0..=last_tick by step {
    invariant if best is none and step == 1 {
      every tried: Time { tried >= time or not is_on_threads(score, threads, tried) }
    }

    if not score.has_room_at(time) { continue }
    count = passing(threads, time)
    merit = count * space_at(score, time)
    if count > 0 and (best is none or merit > best_merit) { (best, best_merit) = (time, merit) }
  }

  best
}

fn passing(threads: [Thread], time: Time) -> Int {
  threads.count(thread => thread.drawn.spans(time))
}

// How far it is to the nearest marker, or to an end of the paper.
fn space_at(score: Score, time: Time) -> Int {
  var space = min(time, last_tick - time)
  for marker in score.markers { space = min(space, (marker.time - time).abs()) }
  space
}

spec fn is_on_threads(score: Score, threads: [Thread], time: Time) -> Bool {
  score.has_room_at(time) and any thread in threads { thread.slide.spans(time) }
}
