// A Tutti has first call on the threads. It takes them from other chords' spare pins, but never
// silences a note, and never takes one from another Tutti.
import ../chord { Marker, Note }
import ../paper { Pitch }
import ../thread { Pin, Thread, most_pins }
import ./notes { total_strain }
import ./same_threads { has_only_added }
import ./spare { can_spare, has_silenced_nothing, is_spare }
import ./supplying {
  Supplier, cheapest_from_thread, is_cheaper, is_no_cheaper_keeping, supplies,
  supplying_silences_nothing,
}

// Pins each further thread that this Tutti has a call on, and returns true if there was any.
pub fn call_in(edit threads: [Thread], tutti: Marker) -> Bool {
  proved require tutti.is_tutti()
  claim has_only_added(threads, old threads, tutti) and has_silenced_nothing(threads, old threads)
  claim if result {
    total_strain(threads) < total_strain(old threads)
  } else {
    identical(threads, old threads) and has_first_call(threads, tutti)
  }

  pitches = tutti.pitches()
  var has_called = false
  for at in 0..threads.size {
    invariant has_only_added(threads, old threads, tutti)
    invariant has_silenced_nothing(threads, old threads)
    invariant if has_called {
      total_strain(threads) < total_strain(old threads)
    } else {
      identical(threads, old threads) and every done in 0..at { is_not_owed(threads, done, tutti) }
    }

    supplier = called(threads, at, tutti, pitches) else continue
    spec (before, chosen) = (threads, supplier)
    threads[at] = supplier.thread
    proof supplying_silences_nothing(threads, before, chosen, tutti)
    has_called = true
  }

  has_called
}

// The thread at `at`, once this Tutti has it as well as any other that had it.
fn called(threads: [Thread], at: Int, tutti: Marker, pitches: [Pitch]) -> Supplier? {
  proved require tutti.is_tutti() and tutti.has_just(pitches) and 0 <= at < threads.size
  claim if result is some(it) {
    it.at == at
      and it.thread.tutti_count() > threads[at].tutti_count()
      and any note: Note { supplies(threads, it, tutti, note) }
  } else {
    is_not_owed(threads, at, tutti)
  }

  thread = threads[at]
  if thread.tutti_count() == most_pins or thread.pitch_on(tutti) is not none { return none }

  var best: Supplier? = none
  for index, pitch in pitches {
    invariant if best is some(it) {
      it.at == at
        and it.thread.tutti_count() > thread.tutti_count()
        and any note: Note { supplies(threads, it, tutti, note) }
    } else {
      every tried in pitches[..index] {
        is_kept_from(threads, at, Pin { marker: tutti, pitch: tried })
      }
    }

    supplier = called_to_pin(threads, at, Pin { marker: tutti, pitch }) else continue
    if is_cheaper(supplier.price, best) { best = supplier }
  }

  best
}

// The cheapest way for the thread at `at` to take a Tutti's pin, and lose no other Tutti's.
fn called_to_pin(threads: [Thread], at: Int, pin: Pin) -> Supplier? {
  proved require pin.marker.is_tutti() and 0 <= at < threads.size
  claim if result is some(it) {
    it.at == at
      and it.thread.tutti_count() > threads[at].tutti_count()
      and supplies(threads, it, pin.marker, pin.marker.note_of(pin.pitch))
  } else {
    is_kept_from(threads, at, pin)
  }

  cheapest = cheapest_from_thread(threads, at, pin)
  if cheapest is some(supplier) and supplier.thread.tutti_count() > threads[at].tutti_count() {
    return supplier
  }

  prove every kept: Pin? { is_kept_from_keeping(threads, at, pin, kept) } by {
    prove is_no_cheaper_keeping(threads, at, pin, kept, cheapest)
    if threads[at].with_pins_replaced(pin, kept) is some(moved)
        and (every held in threads[at].pins { held == kept or not held.marker.is_tutti() }) {
      prove moved.tutti_count() > threads[at].tutti_count()
      prove threads[at].with_tutti_saved(pin, kept) == moved
      prove not can_spare(threads, at, kept)
    }
  }

  none
}

pub spec fn has_first_call(threads: [Thread], tutti: Marker) -> Bool {
  every at in 0..threads.size { is_not_owed(threads, at, tutti) }
}

// The Tutti has the thread at `at`, or else the thread is kept from each of its notes.
spec fn is_not_owed(threads: [Thread], at: Int, tutti: Marker) -> Bool {
  (any pin in threads[at].pins { pin.marker == tutti })
    or every pitch: Pitch { is_kept_from(threads, at, Pin { marker: tutti, pitch }) }
}

// Each way for the thread to reach this pin gives up another Tutti's, or the only one on some note.
spec fn is_kept_from(threads: [Thread], at: Int, pin: Pin) -> Bool {
  every kept: Pin? { is_kept_from_keeping(threads, at, pin, kept) }
}

spec fn is_kept_from_keeping(threads: [Thread], at: Int, pin: Pin, kept: Pin?) -> Bool {
  threads[at].with_pins_replaced(pin, kept) is none or any held in threads[at].pins {
    held != kept and (held.marker.is_tutti() or not is_spare(threads, at, held))
  }
}
