// The notes of a written chord. Each counts only in its own octave.
import ./chord { Chord }
import ./paper { Pitch, octave, semitone }

pub const most_notes = 8

// They're listed from the lowest, so no two are the same.
pub type Written = List<Pitch> where 1 <= it.size <= most_notes and are_rising_semitones(it)

fn are_rising_semitones(pitches: [Pitch]) -> Bool {
  every at, pitch in pitches {
    pitch % semitone == 0 and every earlier in 0..at { pitches[earlier] < pitch }
  }
}

const middle_c = 6000

// What a chord is first written as, given the different pitches that its threads are on.
pub fn first_written(chord: Chord, pitches: [Pitch]) -> Written {
  if pitches.is_empty() {
    root = middle_c + chord.root.semitones * semitone
    return chord.quality.tones.map(tone => Pitch(root + tone.semitones * semitone)).sorted()
  }

  // The lowest of each note name comes before any that doubles it.
  in_order = pitches.sorted_by(
    pitch => (pitches.any(other => other < pitch and (pitch - other) % octave == 0), pitch)
  )

  in_order[..min(in_order.size, most_notes)].sorted()
}
