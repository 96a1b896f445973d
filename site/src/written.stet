// The notes of a written chord. Each counts only in its own octave.
import ./chord { Chord }
import ./paper { Pitch, highest, lowest, octave, semitone }

pub const most_notes = 8
pub const middle_c = 6000

pub type Semitone = Pitch where it % semitone == 0

pub const every_semitone: List<Semitone> =
  List.filled_by((highest - lowest) / semitone + 1, step => lowest + step * semitone)

// They're listed from the lowest, so no two are the same.
pub type Written = List<Pitch> where 1 <= it.size <= most_notes and are_rising_semitones(it)

fn are_rising_semitones(pitches: [Pitch]) -> Bool {
  every at, pitch in pitches {
    pitch % semitone == 0 and every earlier in 0..at { pitches[earlier] < pitch }
  }
}

// What a chord is first written as, given the different pitches that its threads are on.
pub fn first_written(chord: Chord, pitches: [Pitch]) -> Written {
  if pitches.is_empty() {
    root = middle_c + chord.root.semitones * semitone
    return chord.quality.tones.map(tone => Pitch(root + tone.semitones * semitone)).sorted()
  }

  // The lowest of each note name comes before any that doubles it.
  in_order = pitches.sorted_by(
    pitch => (pitches.any(other => other < pitch and (pitch - other) % octave == 0), pitch)
  )

  in_order[..min(in_order.size, most_notes)].sorted()
}

// It's none if that would be a ninth note.
pub fn with_note(notes: Written, pitch: Semitone) -> Written? {
  require not notes.has(pitch)
  claim (result is none) == (notes.size == 8)
  claim if result is some(after) {
    every it: Pitch { after.has(it) == (notes.has(it) or it == pitch) }
  }

  if notes.size == most_notes { return none }
  var after: List<Pitch> = notes
  after.insert(notes.find_where(it => it > pitch) else notes.size, pitch)
  after
}

// It's none if that's the last note.
pub fn without_note(notes: Written, pitch: Pitch) -> Written? {
  claim (result is none) == (notes.size == 1 and notes[0] == pitch)
  claim if result is some(after) {
    every it: Pitch { after.has(it) == (notes.has(it) and it != pitch) }
  }

  at = notes.find(pitch) else return notes
  if notes.size == 1 { return none }
  var after: List<Pitch> = notes
  _ = after.remove(at)
  after
}

// Nothing moves unless there's a note at `from`, and none at `to`.
pub fn moved(notes: Written, from: Pitch, to: Semitone) -> Written {
  // No two notes are ever merged.
  claim result.size == notes.size
  claim if notes.has(from) and not notes.has(to) {
    every it: Pitch {
      result.has(it) == (it == to or (notes.has(it) and it != from))
    }
  } else {
    result == notes
  }

  if notes.has(to) or not notes.has(from) { return notes }
  notes.map(it => if it == from { Pitch(to) } else { it }).sorted()
}

// The semitone nearest to `cents` that the note at `from` could move to. Dragged right onto another
// note, it stops short.
pub fn nearest_free(notes: Written, from: Pitch, cents: Int) -> Semitone {
  every_semitone
      .filter(it => it == from or not notes.has(it))
      .min_by(it => ((it - cents).abs(), (it - from).abs()))
    else panic("there are more semitones than notes")
}

pub fn nearest_semitone(pitch: Pitch) -> Semitone { (pitch + semitone / 2) / semitone * semitone }

pub type Direction = down | up

// The first semitone in that direction that has no note, if there is one on the paper.
pub fn next_free(notes: Written, from: Pitch, direction: Direction) -> Semitone? {
  match direction {
    :down => every_semitone.last_where(it => it < from and not notes.has(it))
    :up => every_semitone.first_where(it => it > from and not notes.has(it))
  }
}
