// A Tutti has first call on the threads. It takes them from other chords' spare pins, but never
// silences a note, and never takes one from another Tutti.
import ./chord { Marker }
import ./notes { note_count }
import ./paper { highest, lowest, semitone }
import ./spare { Supplier, easiest_way, is_easier, is_spare, supply }
import ./thread { Pin, Thread, most_pins }
import ./written { every_semitone }

// Pins each further thread that this Tutti has a call on, and returns true if there was any.
pub fn call_in(edit threads: [Thread], tutti: Marker) -> Bool {
  var has_called = false
  for at in 0..threads.size {
    threads[at] = called(threads, at, tutti) else continue
    has_called = true
  }

  has_called
}

// The thread at `at`, once this Tutti has it as well as any other that had it.
fn called(threads: [Thread], at: Int, tutti: Marker) -> Thread? {
  thread = threads[at]
  if thread.tutti_count() == most_pins or thread.pitch_on(tutti) is not none { return none }

  var best: Supplier? = none
  for pitch in lowest..=highest by semitone {
    if not tutti.has(pitch) { continue }
    way = easiest_way(threads, at, Pin { marker: tutti, pitch }) else continue
    if way.thread.tutti_count() > thread.tutti_count() and is_easier(way.price, best) { best = way }
  }

  best?.thread
}

// A thread that no Tutti has may be the only one on a note that another thread could sound. This
// tries giving each such thread to a Tutti and supplying its notes afresh, and returns true if that
// ever worked.
pub fn call_stand_ins(edit threads: List<Thread>, markers: [Marker]) -> Bool {
  pins = markers.filter(it => it.is_tutti()).flat_map(pins_of)
  var has_called = false
  for at in 0..threads.size {
    if threads[at].tutti_count() > 0 { continue }
    seized =
      pins.filter_map(pin => threads[at].repinned(pin, none)).min_by(it => it.tilt()) else continue

    var proposed = copy threads
    proposed[at] = seized
    for pin in threads[at].pins {
      if not is_spare(threads, at, pin) { _ = supply(edit proposed, pin.marker) }
    }

    if is_better_for_tuttis(proposed, threads, markers) {
      threads = proposed
      has_called = true
    }
  }

  has_called
}

// Each pin that a thread could have on this chord.
fn pins_of(marker: Marker) -> List<Pin> {
  every_semitone.filter(pitch => marker.has(pitch)).map(pitch => Pin { marker, pitch })
}

// The Tuttis have more pins, and no chord has fewer notes.
fn is_better_for_tuttis(after: [Thread], before: [Thread], markers: [Marker]) -> Bool {
  after.sum(it => it.tutti_count()) > before.sum(it => it.tutti_count())
    and after.sum(it => it.strain()) < before.sum(it => it.strain())
    and markers.all(marker => note_count(after, marker) >= note_count(before, marker))
}

// A sentence for each reason that a Tutti lacks threads within its reach. Other chords have none.
pub fn explain_lacking(threads: [Thread], marker: Marker) -> List<Text> {
  if not marker.is_tutti() { return [] }
  pins = pins_of(marker)
  var needed = 0, held = 0
  for at, thread in threads {
    if thread.pitch_on(marker) is not none { continue }
    if pins.all(pin => thread.repinned(pin, none) is none) { continue }
    is_needed = thread.pins.any(pin => not (pin.marker.is_tutti() or is_spare(threads, at, pin)))
    if is_needed { needed += 1 } else { held += 1 }
  }

  [(needed, "needed for other chords' notes"), (held, "held by another Tutti")]
    .filter(((count, _)) => count > 0)
    .map(((count, why)) => "{count.with_noun("thread is", "threads are")} within reach, but {why}.")
}
