// Which of a chord's notes are sounded, and what makes one voicing better than another.
import ../chord { Marker, Note }
import ../thread { Thread }

pub fn sounds(thread: Thread, marker: Marker, note: Note?) -> Bool {
  thread.pins.any(pin => pin.marker == marker and marker.note_of(pin.pitch) == note)
}

pub fn is_sounded(threads: [Thread], marker: Marker, note: Note?) -> Bool {
  threads.any(thread => sounds(thread, marker, note))
}

// How many of the chord's different notes have a thread.
pub fn note_count(threads: [Thread], marker: Marker) -> Int {
  marker.notes().count(note => is_sounded(threads, marker, note))
}

pub fn total_tilt(threads: [Thread]) -> Int { threads.sum(thread => thread.tilt()) }

pub spec fn total_strain(threads: [Thread]) -> Int { threads.sum(thread => thread.strain()) }

// It sounds more of the chord's notes, or as many with less tilt.
pub fn is_better(threads: [Thread], than: [Thread], marker: Marker) -> Bool {
  (notes, other_notes) = (note_count(threads, marker), note_count(than, marker))
  notes > other_notes or (notes == other_notes and total_tilt(threads) < total_tilt(than))
}
