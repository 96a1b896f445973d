// Which of a chord's notes are sounded, and what makes one voicing better than another.
import ./chord { Marker, Tone }
import ./thread { Thread }

pub fn sounds(thread: Thread, marker: Marker, tone: Tone?) -> Bool {
  thread.pins.any(pin => pin.marker == marker and marker.chord.tone_of(pin.pitch) == tone)
}

pub fn is_sounded(threads: [Thread], marker: Marker, tone: Tone?) -> Bool {
  threads.any(thread => sounds(thread, marker, tone))
}

// How many of the chord's different notes have a thread.
pub fn note_count(threads: [Thread], marker: Marker) -> Int {
  marker.chord.quality.tones.count(tone => is_sounded(threads, marker, tone))
}

pub fn total_tilt(threads: [Thread]) -> Int { threads.sum(thread => thread.tilt()) }

pub spec fn total_strain(threads: [Thread]) -> Int { threads.sum(thread => thread.strain()) }

// It sounds more of the chord's notes, or as many with less tilt.
pub fn is_better(threads: [Thread], than: [Thread], marker: Marker) -> Bool {
  (notes, other_notes) = (note_count(threads, marker), note_count(than, marker))
  notes > other_notes or (notes == other_notes and total_tilt(threads) < total_tilt(than))
}
