// What a chord's turn may do to the threads, and a thorough turn that leaves nothing more to do.
import ../chord { Marker }
import ../paper { Pitch }
import ../thread { Pin, Thread, most_pins }
import ./notes { is_better, is_sounded, note_count, total_strain, total_tilt }
import ./same_threads { has_only_added }
import ./search { best_of, is_one_of_each }

part proofs/turn

// Tries every note for every thread. If a thread is still to be gathered, or there is a better
// voicing, it takes the best one and returns true.
pub fn take_thorough_turn(edit threads: List<Thread>, marker: Marker) -> Bool {
  proved require every thread in threads { has_no_rival(thread, marker) }
  claim is_revoicing(threads, old threads, marker)
  claim if result { is_a_gain(threads, old threads, marker) }
  claim result
    or (identical(threads, old threads)
      and has_gathered(threads, marker)
      and is_voiced_best(threads, marker))

  pitches = marker.pitches()
  ways = threads.map(thread => ways_of(thread, marker, pitches))
  best = best_of(ways, marker)

  // A voicing that's only as good is no reason to change someone's music.
  may_stay = ways.map(choices => choices[choices.size - 1]) == threads
  if may_stay and not is_better(best, threads, marker) {
    proof nothing_is_left_to_do(threads, best, ways, marker)
    return false
  }

  proof the_best_is_a_gain(threads, best, ways, marker)
  threads = best
  true
}

// A way is the thread as it could lie after this turn, so there's one for each note that it can
// reach. It may also stay as it is, unless it's free and the marker's pull could catch it.
fn ways_of(thread: Thread, marker: Marker, pitches: [Pitch]) -> List<Thread> {
  proved require has_no_rival(thread, marker) and marker.has_just(pitches)
  claim are_its_ways(result, thread, marker)

  is_pinned = thread.pitch_on(marker) is not none
  if not thread.is_open_to(marker) or (thread.pins.size == most_pins and not is_pinned) {
    return [thread]
  }

  var ways = List<Thread>()
  for index, pitch in pitches {
    invariant every way in ways { is_pinning_of(way, thread, marker) }

    invariant every tried in pitches[..index] {
      if thread.with_pin_added(Pin { marker, pitch: tried }) is some(way) { ways.has(way) }
    }

    if thread.with_pin_added(Pin { marker, pitch }) is some(way) {
      proof pinning_adds_its_pull(way, thread, Pin { marker, pitch })
      ways.push(way)
    }
  }

  if is_pinned or ways.all(way => way.tilt() - thread.tilt() > marker.pull.cents) {
    ways.push(thread)
  }

  ways
}

// Every thread that the marker's pull could catch is pinned to it.
pub spec fn has_gathered(threads: [Thread], marker: Marker) -> Bool {
  every thread in threads { is_gathered(thread, marker) }
}

spec fn is_gathered(thread: Thread, marker: Marker) -> Bool {
  (any pin in thread.pins { pin.marker == marker }) or every pitch: Pitch {
    if thread.with_pin_added(Pin { marker, pitch }) is some(tilted) {
      tilted.tilt() - thread.tilt() > marker.pull.cents
    }
  }
}

// However its own threads were moved among its notes, and whichever others were pinned too, the
// chord would have no more notes, nor as many for less tilt.
pub spec fn is_voiced_best(threads: [Thread], marker: Marker) -> Bool {
  every other: List<Thread> {
    if is_revoicing(other, threads, marker) { not is_better(other, threads, marker) }
  }
}

pub spec fn is_revoicing(other: [Thread], threads: [Thread], marker: Marker) -> Bool {
  other.size == threads.size and every at, thread in threads {
    other[at] == thread or is_pinning_of(other[at], thread, marker)
  }
}

// A turn is taken only if it sounds more notes, or else lessens the strain, or else pins more
// threads.
pub spec fn is_a_gain(after: [Thread], before: [Thread], marker: Marker) -> Bool {
  (note_count(after, marker), -total_strain(after), pin_count(after))
    > (note_count(before, marker), -total_strain(before), pin_count(before))
}

spec fn pin_count(threads: [Thread]) -> Int { threads.sum(thread => thread.pins.size) }

// It's the same thread, pinned to some note of this marker.
spec fn is_pinning_of(tilted: Thread, thread: Thread, marker: Marker) -> Bool {
  any pitch: Pitch { thread.with_pin_added(Pin { marker, pitch }) == tilted }
}

// No other marker holds the thread at this marker's moment.
pub spec fn has_no_rival(thread: Thread, marker: Marker) -> Bool {
  every pin in thread.pins { pin.marker.time != marker.time or pin.marker == marker }
}
