// A thread that no Tutti has may be the only one on a note that another thread could sound. Then
// the other stands in for it, and a Tutti gets the first.
import ../chord { Marker }
import ../thread { Pin, Thread, pins_of }
import ./notes { note_count, total_strain }
import ./same_threads { are_pinned_only_to, is_same_thread, is_woven_from }
import ./spare { is_spare }
import ./supplying { supply }

// Tries giving each such thread to a Tutti and supplying its notes afresh, and returns true if that
// ever worked.
pub fn call_stand_ins(edit threads: List<Thread>, markers: [Marker]) -> Bool {
  proved require are_pinned_only_to(threads, markers)
  claim if result {
    has_gained_by_stand_ins(threads, old threads, markers)
  } else {
    identical(threads, old threads)
  }

  pins = markers.filter(it => it.is_tutti()).flat_map(pins_of)
  prove every pin in pins { markers.has(pin.marker) }
  var has_called = false
  for at in 0..threads.size {
    if threads[at].tutti_count() > 0 { continue }
    taken = seized(threads[at], pins) else continue
    var proposed = copy threads
    proposed[at] = taken
    for pin in threads[at].pins {
      invariant is_woven_from(proposed, threads, markers)

      if not is_spare(threads, at, pin) { _ = supply(edit proposed, pin.marker) }
    }

    if is_better_for_tuttis(proposed, threads, markers) {
      threads = proposed
      has_called = true
    }
  }

  has_called
}

// The thread with no pin but whichever of these takes the least tilt.
fn seized(thread: Thread, pins: [Pin]) -> Thread? {
  claim if result is some(it) {
    is_same_thread(it, thread) and every pin in it.pins { pins.has(pin) }
  }

  var best: Thread? = none
  for pin in pins {
    moved = thread.with_pins_replaced(pin, none) else continue
    if best is not some(other) or moved.tilt() < other.tilt() { best = moved }
  }

  best
}

// The Tuttis have more pins, and no chord has fewer notes.
fn is_better_for_tuttis(after: [Thread], before: [Thread], markers: [Marker]) -> Bool {
  after.sum(it => it.tutti_count()) > before.sum(it => it.tutti_count())
    and after.sum(it => it.strain()) < before.sum(it => it.strain())
    and markers.all(marker => note_count(after, marker) >= note_count(before, marker))
}

// They're the same threads, with less strain, and no chord has fewer notes. This repeats part of
// `is_better_for_tuttis` on purpose, since it checks that function.
pub spec fn has_gained_by_stand_ins(after: [Thread], before: [Thread], markers: [Marker]) -> Bool {
  is_woven_from(after, before, markers)
    and total_strain(after) < total_strain(before)
    and every marker in markers { note_count(after, marker) >= note_count(before, marker) }
}
