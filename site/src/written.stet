// The notes of a written chord. Each counts only in its own octave.
import ./paper { Pitch, octave, semitone }

pub const most_notes = 8

// They're listed from the lowest, so no two are the same.
pub type Written = List<Pitch> where 1 <= it.size <= most_notes and are_rising_semitones(it)

fn are_rising_semitones(pitches: [Pitch]) -> Bool {
  every at, pitch in pitches {
    pitch % semitone == 0 and every earlier in 0..at { pitches[earlier] < pitch }
  }
}
