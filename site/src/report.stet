// What a chord's panel says: what it has pinned, why a note is missing, and why a Tutti lacks a
// thread.
import ./chord { Marker, Note }
import ./paper { Pitch }
import ./thread { Pin, Thread, most_pins, pins_of }
import ./weaving/notes { is_sounded }
import ./weaving/spare { can_spare, is_spare }
import ./weaving/supplying { lacks_nothing_to_spare }
import ./weaving/weave { voicing_of }

// What a marker has done to the threads that pass it, of the fans that play it.
pub data Summary {
  leaves_out_fans: Bool,
  passing: Int,
  pinned: Int,
  held_elsewhere: Int,       // These pass it, but are bound to two other markers.
  notes: List<(Note, Int)>,  // How many threads are on each of the chord's notes.
  total_tilt: Int,           // In cents, over the pinned threads.
}

pub fn summarize(threads: [Thread], marker: Marker) -> Summary {
  passing = threads.filter(thread => thread.is_open_to(marker))
  voicing = voicing_of(passing, marker)
  Summary {
    leaves_out_fans: not marker.left_out.is_empty(),
    passing: passing.size,
    pinned: voicing.size,
    held_elsewhere: passing.count(it => it.pins.size == most_pins and it.pitch_on(marker) is none),
    notes: marker.notes().map(note => (note, voicing.count(it => it.note == note))),
    total_tilt: voicing.sum(choice => choice.tilt),
  }
}

pub fn Summary.sentence(self) -> Text {
  if @passing == 0 and @leaves_out_fans {
    return "It has no threads to pin. Let another fan play it, or drag the flag."
  }

  if @passing == 0 {
    return "No threads pass this moment. Drag the flag over a fan."
  }

  var text = "It pins {@pinned} of {@passing.with_noun("thread", "threads")} here."
  if @pinned > 0 {
    text += " Their tilt averages {(F64(@total_tilt) / F64(@pinned) / 100.0).to_fixed(1)} semitones."
  }

  if @held_elsewhere > 0 {
    text += " {@held_elsewhere.with_noun("is", "are")} held by two other chords."
  }

  text
}

// Why a note of a chord has no thread.
pub table Reason   | words: Str {
  nothing_passes   | "no thread of its fans passes this moment"
  out_of_reach     | "out of reach of its fans' threads, even with no other pin"
  needed_elsewhere | "the threads within reach are needed for other notes"
}

// The first reason that's true, or none if the note is sounded.
pub fn why_missing(threads: [Thread], marker: Marker, note: Note) -> Reason? {
  spec passes = any thread in threads {
    thread.slide.spans(marker.time) and not marker.left_out.has(thread.silk)
  }

  spec is_in_reach = any thread in threads {
    any pitch: Pitch {
      marker.note_of(pitch) == note and could_meet(thread, Pin { marker, pitch })
    }
  }

  claim (result is none) == is_sounded(threads, marker, note)
  claim if result is some(reason) {
    match reason {
      :nothing_passes => not passes
      :out_of_reach => passes and not is_in_reach
      :needed_elsewhere => passes and is_in_reach
    }
  }

  if is_sounded(threads, marker, note) { return none }
  if not threads.any(thread => thread.is_open_to(marker)) { return :nothing_passes }
  pitches = marker.pitches()
  for index, pitch in pitches {
    invariant every tried in pitches[..index] {
      marker.note_of(tried) != note
        or every thread in threads { not could_meet(thread, Pin { marker, pitch: tried }) }
    }

    if marker.note_of(pitch) != note { continue }
    if threads.any(thread => could_meet(thread, Pin { marker, pitch })) { return :needed_elsewhere }
  }

  :out_of_reach
}

// Whether the thread could take this pin if it had no other.
fn could_meet(thread: Thread, pin: Pin) -> Bool { thread.with_pins_replaced(pin, none) is not none }

// Once a score is woven, the third reason is true as it's worded: each thread that could meet the
// missing note is the only one on some other note.
pub proof fn those_that_could_are_needed(threads: [Thread], at: Int, pin: Pin) {
  require lacks_nothing_to_spare(threads, pin.marker) and 0 <= at < threads.size
  require not is_sounded(threads, pin.marker, pin.marker.note_of(pin.pitch))
  require could_meet(threads[at], pin)
  claim any held in threads[at].pins { not is_spare(threads, at, held) }

  prove pin.marker.note_of(pin.pitch) is some(note) and pin.marker.notes()[note] == note
  prove not can_spare(threads, at, none)
}

// A sentence for each reason, such as "E and G are missing: …".
pub fn explain_missing(threads: [Thread], marker: Marker) -> List<Text> {
  reasons = marker.notes().map(note => why_missing(threads, marker, note))
  Reason.all.filter_map(reason => {
    names =
      marker.notes().filter(note => reasons[note] == reason).map(note => marker.note_name(note))
    (last, others) = (try names.last(), names[..names.size - 1])
    subject = if others.is_empty() { "{last} is" } else { "{others.join(", ")} and {last} are" }
    "{subject} missing: {reason.words}."
  })
}

// A sentence for each reason that a Tutti lacks threads within its reach. Other chords have none.
pub fn explain_lacking(threads: [Thread], marker: Marker) -> List<Text> {
  if not marker.is_tutti() { return [] }
  pins = pins_of(marker)
  var needed = 0, held = 0
  for at, thread in threads {
    if thread.pitch_on(marker) is not none { continue }
    if not pins.any(pin => could_meet(thread, pin)) { continue }
    is_needed = thread.pins.any(pin => not (pin.marker.is_tutti() or is_spare(threads, at, pin)))
    if is_needed { needed += 1 } else { held += 1 }
  }

  [(needed, "needed for other chords' notes"), (held, "held by another Tutti")]
    .filter(((count, _)) => count > 0)
    .map(((count, why)) => "{count.with_noun("thread is", "threads are")} within reach, but {why}.")
}
