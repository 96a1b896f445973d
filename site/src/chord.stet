// Chords, their notes and their names. A named chord's notes count in every octave.
import json { Json }
import ./fan { Silk }
import ./paper { Pitch, Time, highest, lowest, octave, semitone }
import ./written { Written, every_semitone, most_notes }

// `letter` counts the white keys from C, and `semitones` counts all the keys.
pub table Root | letter: Int | semitones: Int {
  c            | 0           | 0
  d_flat       | 1           | 1
  d            | 1           | 2
  e_flat       | 2           | 3
  e            | 2           | 4
  f            | 3           | 5
  f_sharp      | 3           | 6
  g            | 4           | 7
  a_flat       | 5           | 8
  a            | 5           | 9
  b_flat       | 6           | 10
  b            | 6           | 11
}

// A note of a chord, by how far it is above the root.
pub table Tone  | letters: Int | semitones: Int {
  root          | 0            | 0
  second        | 1            | 2
  minor_third   | 2            | 3
  major_third   | 2            | 4
  fourth        | 3            | 5
  flat_fifth    | 4            | 6
  fifth         | 4            | 7
  sharp_fifth   | 4            | 8
  minor_seventh | 6            | 10
  major_seventh | 6            | 11
}

pub table Quality | label: Str   | suffix: Str | tones: [Tone] {
  major           | "major"      | ""          | [:root, :major_third, :fifth]
  minor           | "minor"      | "m"         | [:root, :minor_third, :fifth]
  suspended       | "sus 4"      | "sus"       | [:root, :fourth, :fifth]
  major_seventh   | "major 7"    | "maj7"      | [:root, :major_third, :fifth, :major_seventh]
  minor_seventh   | "minor 7"    | "m7"        | [:root, :minor_third, :fifth, :minor_seventh]
  seventh         | "seventh"    | "7"         | [:root, :major_third, :fifth, :minor_seventh]
  added_ninth     | "add 9"      | "add9"      | [:root, :major_third, :fifth, :second]
  minor_ninth     | "minor 9"    | "m9"        | [:root, :minor_third, :fifth, :minor_seventh, :second]
  diminished      | "diminished" | "dim"       | [:root, :minor_third, :flat_fifth]
  augmented       | "augmented"  | "aug"       | [:root, :major_third, :sharp_fifth]
  fifths          | "fifths"     | "5"         | [:root, :fifth]
  octaves         | "octaves"    | " oct"      | [:root]
}

// How much a marker will add to a thread's tilt to catch it, in cents. It goes further only for a
// note that would otherwise be missing. A Tutti's pull is so much that one of its pins outweighs
// all the tilt and the other pins that it could cost.
pub table Pull | label: Str | cents: Int {
  light        | "Light"    | 40
  firm         | "Firm"     | 110
  full         | "Full"     | 1200
  tutti        | "Tutti"    | 100_000
}

pub Pull is Json
pub Root is Json
pub Quality is Json

pub data Chord is Json { root: Root, quality: Quality }

// A chord that's placed at a moment of the score. Every pin has a copy, so its lists are shared.
pub data Marker is Json {
  key id: u8,
  time: Time,
  chord: Chord,
  pull: Pull = :full,
  // While it has these notes, `chord` is only kept to go back to.
  written: Frozen<Written>? = none,
  left_out: Frozen<Silks> = Frozen.of([]),  // These fans don't play it.
}

pub type Silks = List<Silk> where it.size <= Silk.all.size

pub fn Marker.is_tutti(self) -> Bool { @pull == :tutti }

pub fn Marker.is_played_by(self, silk: Silk) -> Bool { not @left_out.has(silk) }

pub fn Marker.set_playing(edit self, silk: Silk, is_playing: Bool) {
  claim every it: Silk {
    @is_played_by(it) == if it == silk { is_playing } else { old @is_played_by(it) }
  }

  @left_out =
    Frozen.of(Silk.all.filter(it => if it == silk { not is_playing } else { @left_out.has(it) }))
}

// One of a chord's notes, by its place among them.
pub type Note = Int where 0 <= it < most_notes

const every_note: List<Note> = [0, 1, 2, 3, 4, 5, 6, 7]

pub fn Marker.notes(self) -> [Note] {
  claim result.size == @size() and every at, note in result { note == at }

  every_note[..@size()]
}

pub fn Marker.size(self) -> Int {
  claim 1 <= result <= most_notes

  if @written is some(pitches) { pitches.size } else { @chord.quality.tones.size }
}

// Which of the chord's notes this pitch is, if it's exactly one of them.
pub fn Marker.note_of(self, pitch: Pitch) -> Note? {
  claim if @written is some(notes) {
    every note: Note {
      (result == note) == (note < notes.size and notes[note] == pitch)
    }
  }

  pitches = @written else return @chord.note_of(pitch)
  try pitches.find(pitch)
}

pub fn Marker.has(self, pitch: Pitch) -> Bool { @note_of(pitch) is not none }

// Each pitch on the paper that's one of the chord's notes, from the lowest.
pub fn Marker.pitches(self) -> List<Pitch> {
  claim @has_just(result)

  var found = List<Pitch>()
  for pitch in lowest..=highest by semitone {
    invariant every it: Pitch { found.has(it) == (it < pitch and @has(it)) }

    if @has(pitch) { found.push(pitch) }
  }

  found
}

// A function that runs for each thread is handed the chord's pitches, and requires this of them.
pub spec fn Marker.has_just(self, pitches: [Pitch]) -> Bool {
  every pitch: Pitch { pitches.has(pitch) == @has(pitch) }
}

// The chord's nearest pitch below this one, and its nearest that isn't below, where it has them.
pub fn Marker.pitches_beside(self, pitch: F64) -> List<Pitch> {
  at = every_semitone.partition_point(it => F64(it) < pitch)
  below = every_semitone[..at].last_where(it => @has(it))
  above = every_semitone[at..].first_where(it => @has(it))
  [below, above].filter_map(it => Pitch(try it))
}

fn Chord.note_of(self, pitch: Pitch) -> Note? {
  claim every note: Note {
    (result == note)
      == (note < @quality.tones.size
        and (pitch - 100 * (@root.semitones + @quality.tones[note].semitones)) % 1200 == 0)
  }

  if pitch % semitone != 0 { return none }
  above_root = (pitch / semitone - @root.semitones) % 12
  notes_by_semitone[Int(@quality)][above_root]
}

// Weaving asks this of every note for every thread, so it's worked out when the page is built.
const notes_by_semitone: List<List<Note?>> = Quality.all.map(
  quality => List.filled_by(
    12,
    above_root => Note.of(try quality.tones.find_where(tone => tone.semitones == above_root)),
  )
)

pub fn Chord.has(self, pitch: Pitch) -> Bool {
  claim result == any tone in @quality.tones {
    (pitch - 100 * (@root.semitones + tone.semitones)) % 1200 == 0
  }

  @note_of(pitch) is not none
}

pub fn Root.label(self) -> Text { spell(@letter, @semitones) }

// The short name, such as "F♯m7".
fn Chord.symbol(self) -> Text { "{@root.label()}{@quality.suffix}" }

// The long name, such as "F♯ minor 7".
fn Chord.title(self) -> Text { "{@root.label()} {@quality.label}" }

// Such as "F♯" in a named chord, and "F♯4" in a written one.
pub fn Marker.note_name(self, note: Note) -> Text {
  if @written is some(pitches) { return written_name(pitches[note]) }
  @chord.note_name(@chord.quality.tones[note])
}

pub fn Marker.pitch_name(self, pitch: Pitch) -> Text? {
  if @written is none { @chord.pitch_name(pitch) } else { written_name(pitch) }
}

// The pitches that are shown on its line. A written note is there even if no thread sounds it.
pub fn Marker.shown_pitches(self, sounded: [Pitch]) -> List<Pitch> {
  if @written is some(pitches) { pitches.list() } else { sounded.list() }
}

// What its flag says. A written chord's has its lowest note and how many others, as in "F3 +3".
pub fn Marker.symbol(self) -> Text {
  pitches = @written else return @chord.symbol()
  written_name(pitches[0]) + if pitches.size > 1 { " +{pitches.size - 1}" } else { "" }
}

pub fn Marker.title(self) -> Text {
  if @written is none { @chord.title() } else { "Written chord" }
}

// A written note has no root to be spelled from, so it's spelled as a root would be.
pub fn written_name(pitch: Pitch) -> Text {
  "{Root.all[pitch % octave / semitone].label()}{pitch / octave - 1}"
}

fn Chord.note_name(self, tone: Tone) -> Text {
  spell(@root.letter + tone.letters, @root.semitones + tone.semitones)
}

// Such as "F♯4". The octave goes with the letter, so the C♭ just under middle C is "C♭4".
fn Chord.pitch_name(self, pitch: Pitch) -> Text? {
  tone = @quality.tones[try @note_of(pitch)]
  root_octave = (pitch / semitone - tone.semitones) / 12 - 1
  "{@note_name(tone)}{root_octave + (@root.letter + tone.letters) / 7}"
}

const letters: List<Text> = ["C", "D", "E", "F", "G", "A", "B"]
const white_keys = [0, 2, 4, 5, 7, 9, 11]

// The letter comes first, so that E major has a G♯ where F minor has an A♭.
fn spell(letter: Int, semitones: Int) -> Text {
  sharps = semitones - white_keys[letter % 7] - letter / 7 * 12
  letters[letter % 7] + if sharps < 0 { "♭".repeat(-sharps) } else { "♯".repeat(sharps) }
}
