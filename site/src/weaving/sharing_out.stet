// Each chord's first turn, in which it leaves the later chords their share of the threads.
import ../chord { Marker }
import ../thread { Thread, most_pins }
import ./quick_turn { Candidate, candidates, moved, moves }
import ./same_threads { has_only_gained }
import ./turn { is_revoicing, revoicing_keeps_the_threads }
import ./voicing { easiest }

// Gives each of these chords its first threads, from left to right.
pub fn share_out(edit threads: List<Thread>, markers: [Marker]) {
  claim has_only_gained(threads, old threads, markers)

  for at, marker in markers {
    invariant has_only_gained(threads, old threads, markers)

    spec before = threads
    take_first_turn(edit threads, marker, markers[at + 1..])
    proof revoicing_keeps_the_threads(threads, before, marker)
  }
}

// Voices a chord that has no threads yet, and leaves the `later` ones their share.
fn take_first_turn(edit threads: List<Thread>, marker: Marker, later: [Marker]) {
  claim is_revoicing(threads, old threads, marker)

  threads = moved(threads, marker, moves(threads, marker, fair_share(threads, marker, later)))
}

// A thread has only two pins, so if the first markers took all they could, later ones would get
// nothing. Of the threads that later markers may need, this one wants only its share, easiest
// first.
fn fair_share(threads: [Thread], marker: Marker, later: [Marker]) -> List<Candidate> {
  var found = candidates(threads, marker), contested = List<Int>(), share = 0.0
  for index, candidate in found {
    thread = threads[candidate.at]
    free_pins = most_pins - thread.pins.size
    takers = 1 + later.count(other => thread.is_open_to(other))
    if candidate.offer.is_wanted and takers > free_pins {
      contested.push(index)
      share += F64(free_pins) / F64(takers)
    }
  }

  contested.sort_by(index => easiest(found[index].offer.reach).tilt)
  for index in contested[share.round().to_int_clamped(0, contested.size)..] {
    found[index].offer.is_wanted = false
  }

  found
}
