// A Tutti has first call on the threads. It takes them from other chords' spare pins, but never
// silences a note, and never takes one from another Tutti.
import ./chord { Marker }
import ./paper { highest, lowest, semitone }
import ./spare { Supplier, easiest_way, is_easier }
import ./thread { Pin, Thread, most_pins }

// Pins each further thread that this Tutti has a call on, and returns true if there was any.
pub fn call_in(edit threads: [Thread], tutti: Marker) -> Bool {
  var has_called = false
  for at in 0..threads.size {
    threads[at] = called(threads, at, tutti) else continue
    has_called = true
  }

  has_called
}

// The thread at `at`, once this Tutti has it as well as any other that had it.
fn called(threads: [Thread], at: Int, tutti: Marker) -> Thread? {
  thread = threads[at]
  if thread.tutti_count() == most_pins or thread.pitch_on(tutti) is not none { return none }

  var best: Supplier? = none
  for pitch in lowest..=highest by semitone {
    if not tutti.has(pitch) { continue }
    way = easiest_way(threads, at, Pin { marker: tutti, pitch }) else continue
    if way.thread.tutti_count() > thread.tutti_count() and is_easier(way.price, best) { best = way }
  }

  best?.thread
}
