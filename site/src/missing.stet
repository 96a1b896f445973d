// Why a note of a chord has no thread.
import ./chord { Marker, Note }
import ./paper { Pitch, highest, lowest, semitone }
import ./thread { Pin, Thread }
import ./weaving/notes { is_sounded }
import ./weaving/spare { can_spare, is_spare, lacks_nothing_to_spare }

pub table Reason   | words: Str {
  nothing_passes   | "no thread of its fans passes this moment"
  out_of_reach     | "out of reach of its fans' threads, even with no other pin"
  needed_elsewhere | "the threads within reach are needed for other notes"
}

// The first reason that's true, or none if the note is sounded.
pub fn why_missing(threads: [Thread], marker: Marker, note: Note) -> Reason? {
  spec passes = any thread in threads {
    thread.slide.spans(marker.time) and not marker.left_out.has(thread.silk)
  }

  spec is_in_reach = any thread in threads {
    any pitch: Pitch {
      marker.note_of(pitch) == note and could_meet(thread, Pin { marker, pitch })
    }
  }

  claim (result is none) == is_sounded(threads, marker, note)
  claim if result is some(reason) {
    match reason {
      :nothing_passes => not passes
      :out_of_reach => passes and not is_in_reach
      :needed_elsewhere => passes and is_in_reach
    }
  }

  if is_sounded(threads, marker, note) { return none }
  if not threads.any(thread => thread.is_open_to(marker)) { return :nothing_passes }
  for pitch in lowest..=highest by semitone {
    if marker.note_of(pitch) != note { continue }
    if threads.any(thread => could_meet(thread, Pin { marker, pitch })) { return :needed_elsewhere }
  }

  :out_of_reach
}

// Whether the thread could take this pin if it had no other.
fn could_meet(thread: Thread, pin: Pin) -> Bool { thread.repinned(pin, none) is not none }

// Once a score is woven, the third reason is true as it's worded: each thread that could meet the
// missing note is the only one on some other note.
pub proof fn those_that_could_are_needed(threads: [Thread], at: Int, pin: Pin) {
  require lacks_nothing_to_spare(threads, pin.marker) and 0 <= at < threads.size
  require not is_sounded(threads, pin.marker, pin.marker.note_of(pin.pitch))
  require could_meet(threads[at], pin)
  claim any held in threads[at].pins { not is_spare(threads, at, held) }

  prove pin.marker.note_of(pin.pitch) is some(note) and pin.marker.notes()[note] == note
  prove not can_spare(threads, at, none)
}

// A sentence for each reason, such as "E and G are missing: …".
pub fn explain_missing(threads: [Thread], marker: Marker) -> List<Text> {
  reasons = marker.notes().map(note => why_missing(threads, marker, note))
  Reason.all.filter_map(reason => {
    names =
      marker.notes().filter(note => reasons[note] == reason).map(note => marker.note_name(note))
    (last, others) = (try names.last(), names[..names.size - 1])
    subject = if others.is_empty() { "{last} is" } else { "{others.join(", ")} and {last} are" }
    "{subject} missing: {reason.words}."
  })
}
