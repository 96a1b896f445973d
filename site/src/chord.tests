fn spelled(root: Root, quality: Quality) -> Text {
  chord = Chord { root, quality }
  quality.tones.map(tone => chord.note_name(tone)).join(" ")
}

test "each kind of chord has the notes that a musician expects" {
  expect Quality.all.map(quality => spelled(:c, quality)) == [
    "C E G", "C E♭ G", "C F G", "C E G B", "C E♭ G B♭", "C E G B♭", "C E G D", "C E♭ G B♭ D",
    "C E♭ G♭", "C E G♯", "C G", "C",
  ]
}

test "notes are spelled from the root" {
  expect Root.all.map(root => root.label()).join(" ") == "C D♭ D E♭ E F F♯ G A♭ A B♭ B"
  expect spelled(:e, :major) == "E G♯ B"
  expect spelled(:f, :minor) == "F A♭ C"
  expect spelled(:b, :major_seventh) == "B D♯ F♯ A♯"
  expect spelled(:e_flat, :diminished) == "E♭ G♭ B♭♭"
}

test "a chord has its notes in every octave, and nothing between them" {
  chord = Chord { root: :a, quality: :minor }
  var notes = List<Int>()
  for pitch in 3600..=6000 {
    if chord.has(pitch) { notes.push(pitch) }
  }

  expect notes == [3600, 4000, 4500, 4800, 5200, 5700, 6000]
}

test "a chord has a short name and a long one" {
  chord = Chord { root: :f_sharp, quality: :minor_seventh }
  expect chord.symbol() == "F♯m7" and chord.title() == "F♯ minor 7"
}

test "a note's octave goes with its letter" {
  expect Chord { root: :a, quality: :major }.pitch_name(6100) == "C♯4"
  expect Chord { root: :a, quality: :major }.pitch_name(6900) == "A4"
  expect Chord { root: :a_flat, quality: :minor }.pitch_name(5900) == "C♭4"
  expect Chord { root: :e, quality: :augmented }.pitch_name(6000) == "B♯3"
}

test "a written note is spelled as the roots are, and its flag counts the others" {
  expect List.filled_by(13, step => written_name(4800 + step * 100)).join(" ")
    == "C3 D♭3 D3 E♭3 E3 F3 F♯3 G3 A♭3 A3 B♭3 B3 C4"

  named = Marker { id: 0, time: 0, chord: Chord { root: :e, quality: :major } }
  expect Marker { ..named, written: Frozen.of([3600, 6800, 9600]) }.symbol() == "C2 +2"
  expect Marker { ..named, written: Frozen.of([6800]) }.symbol() == "A♭4"
}
