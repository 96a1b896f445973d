// A chord's missing note comes before any spare pin, so a thread gives those up to supply it.
import ../chord { Marker, Note }
import ../paper { Pitch }
import ../thread { Pin, Thread, most_pins, most_tilt }
import ./notes { is_sounded, note_count, sounds }
import ./same_threads { has_only_added, is_same_thread }
import ./spare { can_spare, has_silenced_nothing, is_spare }

// Sounds each of the chord's missing notes that spare pins can supply, and returns true if any was.
pub fn supply(edit threads: [Thread], marker: Marker) -> Bool {
  claim has_only_added(threads, old threads, marker)
  claim has_silenced_nothing(threads, old threads)
  claim if result {
    note_count(threads, marker) > note_count(old threads, marker)
  }

  claim result or (identical(threads, old threads) and lacks_nothing_to_spare(threads, marker))

  var has_supplied = false
  for note in marker.notes() {
    invariant has_silenced_nothing(threads, old threads)
    invariant if has_supplied { has_gained_a_note(threads, old threads, marker) }

    if is_sounded(threads, marker, note) { continue }
    supplier = cheapest_for_note(threads, marker, note) else continue
    spec (before, chosen) = (threads, supplier)
    threads[supplier.at] = supplier.thread
    proof supplying_silences_nothing(threads, before, chosen, marker)

    has_supplied = true
  }

  proof if has_supplied {
    a_gained_note_counts(threads, old threads, marker, marker.notes())
  }

  has_supplied
}

// A thread, by its place in the list, as it would be once it had supplied a note.
pub data Supplier { at: Int, thread: Thread, price: Price }

// How many pins the Tuttis lose by moving a thread, and then how much tilt that adds.
pub type Price = (Int, Int)

fn price_of(moved: Thread, thread: Thread) -> Price {
  (thread.tutti_count() - moved.tutti_count(), moved.tilt() - thread.tilt())
}

// No way for the thread to take this pin is cheaper. It's quick, and rules out most threads.
fn least_price(thread: Thread, pin: Pin) -> Price {
  claim every kept: Pin? {
    if thread.with_tutti_saved(pin, kept) is some(moved) { result <= price_of(moved, thread) }
  }

  most_tuttis = min(thread.tutti_count(), most_pins - 1) + Int(pin.marker.is_tutti())
  (thread.tutti_count() - most_tuttis, thread.least_tilt_for(pin) - thread.tilt())
}

// Of the threads that could sound this note by giving up only spare pins, this finds one with the
// lowest price.
fn cheapest_for_note(threads: [Thread], marker: Marker, note: Note) -> Supplier? {
  claim if result is some(it) { supplies(threads, it, marker, note) }
  claim if result is none { cannot_be_supplied(threads, marker, note) }
  claim every pitch: Pitch {
    if marker.note_of(pitch) == note { none_is_cheaper(threads, Pin { marker, pitch }, result) }
  }

  pitches = marker.pitches()
  var best: Supplier? = none
  for index, pitch in pitches {
    invariant every tried in pitches[..index] {
      if marker.note_of(tried) == note {
        none_is_cheaper(threads, Pin { marker, pitch: tried }, best)
      }
    }

    if marker.note_of(pitch) != note { continue }
    found = cheapest_for_pin(threads, Pin { marker, pitch }) else continue
    if is_cheaper(found.price, best) { best = found }
  }

  best
}

fn cheapest_for_pin(threads: [Thread], pin: Pin) -> Supplier? {
  spec note = pin.marker.note_of(pin.pitch)
  claim if result is some(it) { supplies(threads, it, pin.marker, note) }
  claim if result is none { none_can_take(threads, pin) }
  claim none_is_cheaper(threads, pin, result)

  var best: Supplier? = none
  for at in 0..threads.size {
    invariant every tried in 0..at { is_no_cheaper(threads, tried, pin, best) }

    if not is_cheaper(least_price(threads[at], pin), best) { continue }
    found = cheapest_from_thread(threads, at, pin) else continue
    if is_cheaper(found.price, best) { best = found }
  }

  best
}

// The cheapest way for the thread at `at` to take this pin, by giving up only spare ones.
pub fn cheapest_from_thread(threads: [Thread], at: Int, pin: Pin) -> Supplier? {
  spec note = pin.marker.note_of(pin.pitch)
  claim if result is some(it) { it.at == at and supplies(threads, it, pin.marker, note) }
  claim is_no_cheaper(threads, at, pin, result)

  thread = threads[at]
  if thread.least_tilt_for(pin) > most_tilt { return none }
  var best: Supplier? = none
  choices = [thread.pins.get(0), thread.pins.get(1), none]
  for index, kept in choices {
    invariant if best is some(it) { it.at == at and supplies(threads, it, pin.marker, note) }
    invariant every tried in 0..index {
      is_no_cheaper_keeping(threads, at, pin, choices[tried], best)
    }

    moved = thread.with_tutti_saved(pin, kept) else continue
    price = price_of(moved, thread)
    if is_cheaper(price, best) and can_spare(threads, at, kept) {
      best = Supplier { at, thread: moved, price }
    }
  }

  // A thread can't keep a pin that it doesn't have.
  prove every kept: Pin? {
    kept == choices[0]
      or kept == choices[1]
      or kept == choices[2]
      or thread.with_pins_replaced(pin, kept) is none
  }

  best
}

pub fn is_cheaper(price: Price, than: Supplier?) -> Bool {
  if than is some(other) { price < other.price } else { true }
}

// The supplier is the same thread, which now sounds the note and has lost only spare pins.
pub spec fn supplies(threads: [Thread], it: Supplier, marker: Marker, note: Note?) -> Bool {
  0 <= it.at < threads.size
    and is_same_thread(it.thread, threads[it.at])
    and it.price == price_of(it.thread, threads[it.at])
    and sounds(it.thread, marker, note)
    and (every pin in it.thread.pins {
      pin.marker == marker
        or threads[it.at].pins.has(pin)
        or threads[it.at].is_held_by_tutti(pin.marker)
    })
    and (every pin in threads[it.at].pins {
      it.thread.pins.has(pin) or is_spare(threads, it.at, pin)
    })
}

// The thread at `at` can't take this pin by giving up only spare ones, whichever it keeps.
spec fn cannot_take(threads: [Thread], at: Int, pin: Pin) -> Bool {
  every kept: Pin? {
    threads[at].with_pins_replaced(pin, kept) is none or not can_spare(threads, at, kept)
  }
}

spec fn none_can_take(threads: [Thread], pin: Pin) -> Bool {
  every at in 0..threads.size { cannot_take(threads, at, pin) }
}

// No thread could take this pin, by giving up only spare ones, for a lower price than `best`.
spec fn none_is_cheaper(threads: [Thread], pin: Pin, best: Supplier?) -> Bool {
  every at in 0..threads.size { is_no_cheaper(threads, at, pin, best) }
}

spec fn is_no_cheaper(threads: [Thread], at: Int, pin: Pin, best: Supplier?) -> Bool {
  every kept: Pin? { is_no_cheaper_keeping(threads, at, pin, kept, best) }
}

pub spec fn is_no_cheaper_keeping(
  threads: [Thread],
  at: Int,
  pin: Pin,
  kept: Pin?,
  best: Supplier?,
) -> Bool {
  moved = threads[at].with_tutti_saved(pin, kept) else return true
  not can_spare(threads, at, kept)
    or (best is some(it) and it.price <= price_of(moved, threads[at]))
}

spec fn cannot_be_supplied(threads: [Thread], marker: Marker, note: Note) -> Bool {
  every pitch: Pitch {
    if marker.note_of(pitch) == note { none_can_take(threads, Pin { marker, pitch }) }
  }
}

pub spec fn lacks_nothing_to_spare(threads: [Thread], marker: Marker) -> Bool {
  every note in marker.notes() {
    is_sounded(threads, marker, note) or cannot_be_supplied(threads, marker, note)
  }
}

spec fn has_gained_a_note(after: [Thread], before: [Thread], marker: Marker) -> Bool {
  any note in marker.notes() {
    is_sounded(after, marker, note) and not is_sounded(before, marker, note)
  }
}

proof fn a_gained_note_counts(after: [Thread], before: [Thread], marker: Marker, notes: [Note]) {
  spec now = notes.count(note => is_sounded(after, marker, note))
  spec earlier = notes.count(note => is_sounded(before, marker, note))

  require has_silenced_nothing(after, before)

  claim now >= earlier
  claim every note in notes {
    if is_sounded(after, marker, note) and not is_sounded(before, marker, note) { now > earlier }
  }

  if notes.size > 0 {
    a_gained_note_counts(after, before, marker, notes[..notes.size - 1])
  }
}

// Whatever note the supplier gave up, another thread still sounds it.
pub proof fn supplying_silences_nothing(
  after: [Thread],
  before: [Thread],
  supplier: Supplier,
  marker: Marker,
) {
  require any note: Note { supplies(before, supplier, marker, note) }
  require after == before.with_item_at(supplier.at, supplier.thread)
  claim has_silenced_nothing(after, before)

  prove every pin in before[supplier.at].pins {
    is_sounded(after, pin.marker, pin.marker.note_of(pin.pitch))
  }
}
