// Each chord is first voiced without knowing the later ones. So the steps that can do better are
// repeated here, in order, until the chords have settled.
import ../chord { Marker, Pull }
import ../thread { Thread }
import ./first_call { call_in, has_first_call }
import ./letting_go { keeps_nothing_costly, let_go }
import ./notes { is_sounded, note_count, total_strain }
import ./quick_turn { take_quick_turn }
import ./same_threads { are_pinned_only_to, has_only_added, has_only_let_go, is_woven_from }
import ./spare { has_silenced_nothing }
import ./stand_ins { call_stand_ins, has_gained_by_stand_ins }
import ./supplying { lacks_nothing_to_spare, supply }
import ./turn {
  has_gathered, is_a_gain, is_revoicing, is_voiced_best, revoicing_keeps_the_threads,
  take_thorough_turn,
}

part proofs/settle

pub fn settle(edit threads: List<Thread>, markers: [Marker]) {
  proved require are_at_different_times(markers) and are_pinned_only_to(threads, markers)
  claim is_woven_from(threads, old threads, markers)

  // No chord ends up with fewer notes.
  claim every marker in markers {
    note_count(threads, marker) >= note_count(old threads, marker)
  }

  claim every marker in markers {
    lacks_nothing_to_spare(threads, marker)
      and has_gathered(threads, marker)
      and is_voiced_best(threads, marker)
  }

  claim every marker in markers {
    if marker.is_tutti() { has_first_call(threads, marker) }
  }

  claim every at in 0..threads.size { keeps_nothing_costly(threads, at) }
  claim terminates

  loop {
    invariant follows(threads, old threads, markers)
    decreases (missing_notes(threads, markers), strain_left(threads), free_pins(threads))

    meet_needs(edit threads, markers)

    // What a pin costs is known only once the chords have settled. Any chord may then gather the
    // threads that are freed.
    spec before = threads
    if let_go(edit threads) {
      proof letting_go_is_progress(threads, before, markers)
      continue
    }

    // Any thread that a Tutti still lacks is needed for a note, unless another can stand in for it.
    if call_stand_ins(edit threads, markers) {
      proof standing_in_is_progress(threads, before, markers)
      continue
    }

    // The quick turns break ties as saved scores expect, but that their voicings are the best is
    // only tested. So a search that's proved has the last word.
    if not take_thorough_turns(edit threads, markers) { return }
  }
}

// The chords take turns until each has the notes that it can, and each Tutti the threads.
pub fn meet_needs(edit threads: List<Thread>, markers: [Marker]) {
  proved require are_at_different_times(markers) and are_pinned_only_to(threads, markers)
  claim follows(threads, old threads, markers)
  claim every marker in markers { lacks_nothing_to_spare(threads, marker) }
  claim every marker in markers {
    if marker.is_tutti() { has_first_call(threads, marker) }
  }

  loop {
    invariant follows(threads, old threads, markers)
    decreases (missing_notes(threads, markers), strain_left(threads), free_pins(threads))

    take_quick_turns(edit threads, markers)

    // Only now are pins given up, so that none is lost for a note that its chord could get anyway.
    if take_spare_pins(edit threads, markers, :notes) { continue }
    if not take_spare_pins(edit threads, markers, :first_call) { return }
  }
}

// Goes round the chords until each in a row has had nothing to change.
fn take_quick_turns(edit threads: List<Thread>, markers: [Marker]) {
  proved require are_at_different_times(markers) and are_pinned_only_to(threads, markers)
  claim follows(threads, old threads, markers)

  var at = 0, unchanged = 0
  while unchanged < markers.size {
    // Each turn either makes progress, or is one more that changed nothing.
    invariant follows(threads, old threads, markers) and 0 <= at < max(markers.size, 1)
    decreases (
      missing_notes(threads, markers),
      strain_left(threads),
      free_pins(threads),
      markers.size - unchanged,
    )

    spec before = threads
    unchanged = if take_quick_turn(edit threads, markers[at]) { 0 } else { unchanged + 1 }
    proof if unchanged == 0 { a_turn_is_progress(threads, before, markers[at], markers) }
    at = (at + 1) % markers.size
  }
}

// What a chord may take spare pins for: its missing notes, or as a Tutti the threads that it lacks.
type Need = notes | first_call

spec fn is_met(threads: [Thread], marker: Marker, need: Need) -> Bool {
  match need {
    :notes => lacks_nothing_to_spare(threads, marker)
    :first_call => not marker.is_tutti() or has_first_call(threads, marker)
  }
}

// Goes once round the chords, and returns true if any got more of what it needs.
fn take_spare_pins(edit threads: List<Thread>, markers: [Marker], need: Need) -> Bool {
  proved require are_pinned_only_to(threads, markers)
  claim if result {
    is_progress(threads, old threads, markers)
  } else {
    identical(threads, old threads) and every marker in markers { is_met(threads, marker, need) }
  }

  var has_changed = false
  for at, marker in markers {
    invariant if has_changed {
      is_progress(threads, old threads, markers)
    } else {
      identical(threads, old threads) and every it in markers[..at] { is_met(threads, it, need) }
    }

    spec before = threads
    match need {
      :notes => if supply(edit threads, marker) {
        proof supplying_is_progress(threads, before, marker, markers)
        has_changed = true
      }
      :first_call => if marker.is_tutti() and call_in(edit threads, marker) {
        proof calling_in_is_progress(threads, before, marker, markers)
        has_changed = true
      }
    }
  }

  has_changed
}

// Returns true if any chord's voicing was bettered. Unlike `take_spare_pins`, it stops at the first
// change, so that the quick turns go next and break any ties.
fn take_thorough_turns(edit threads: List<Thread>, markers: [Marker]) -> Bool {
  proved require are_at_different_times(markers) and are_pinned_only_to(threads, markers)
  claim if result {
    is_progress(threads, old threads, markers)
  } else {
    identical(threads, old threads) and every marker in markers {
      has_gathered(threads, marker) and is_voiced_best(threads, marker)
    }
  }

  for at, marker in markers {
    invariant identical(threads, old threads)

    // Nothing has changed, so the chords that have had their turn still have nothing to do.
    invariant every it in markers[..at] {
      has_gathered(threads, it) and is_voiced_best(threads, it)
    }

    if take_thorough_turn(edit threads, marker) {
      proof a_turn_is_progress(threads, old threads, marker, markers)
      return true
    }
  }

  false
}

spec fn are_at_different_times(markers: [Marker]) -> Bool {
  every a in markers {
    every b in markers { a == b or a.time != b.time }
  }
}

// No chord has fewer notes than it had, and there's no more left to do.
spec fn follows(after: [Thread], before: [Thread], markers: [Marker]) -> Bool {
  is_woven_from(after, before, markers)
    and (every marker in markers { note_count(after, marker) >= note_count(before, marker) })
    and left_to_do(after, markers) <= left_to_do(before, markers)
}

spec fn is_progress(after: [Thread], before: [Thread], markers: [Marker]) -> Bool {
  follows(after, before, markers) and left_to_do(after, markers) < left_to_do(before, markers)
}

// Every change adds a note, or else lessens the strain, or else adds a pin. None of those can go on
// forever, so no two chords can keep taking a thread and letting it go.
spec fn left_to_do(threads: [Thread], markers: [Marker]) -> (Int, Int, Int) {
  (missing_notes(threads, markers), strain_left(threads), free_pins(threads))
}

spec fn missing_notes(threads: [Thread], markers: [Marker]) -> Int {
  claim result >= 0

  markers.sum(marker => marker.notes().size - note_count(threads, marker))
}

spec fn free_pins(threads: [Thread]) -> Int {
  claim result >= 0

  2 * threads.size - threads.sum(thread => thread.pins.size)
}

// A thread has the least strain if it's untilted, with two pins at Tutti.
spec fn strain_left(threads: [Thread]) -> Int {
  claim result >= 0

  total_strain(threads) + 2 * Pull.tutti.cents * threads.size
}
