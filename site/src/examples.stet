// Scores to start from.
import ./chord { Chord, Pull, Quality, Root }
import ./fan { Fan, Guide, Section, Silk, ThreadCount }
import ./paper { Pitch, Point, semitone }
import ./score { Score }

pub table Example | label: Str {
  daybreak        | "Daybreak"
  one_curve       | "One curve"
  xenakis         | "After Xenakis"
  vaults          | "Vaults"
  lament          | "Lament"
}

pub fn Example.score(self) -> Score {
  match self {
    :daybreak => daybreak()
    :one_curve => one_curve()
    :xenakis => xenakis()
    :vaults => vaults()
    :lament => lament()
  }
}

fn daybreak() -> Score {
  compose(
    [
      fan(:gold, :strings, 40, guide(0.4, 79, 6.0, 38), guide(8.0, 38, 19.0, 77)),
      fan(:teal, :flutes, 32, guide(3.0, 64, 13.0, 95), guide(15.0, 95, 26.0, 62)),
      fan(:coral, :strings, 40, guide(11.0, 64, 21.0, 37), guide(29.6, 38, 29.6, 91)),
    ],
    [
      (5.5, :d, :minor_seventh, :firm),
      (11.5, :b_flat, :major_seventh, :light),
      (17.5, :g, :minor_ninth, :light),
      (22.5, :a, :suspended, :light),
      (28.6, :d, :major, :full),
    ],
  )
}

fn one_curve() -> Score {
  var score = compose(
    [fan(:sky, :strings, 36, guide(1.0, 92, 13.0, 38), guide(17.0, 38, 29.0, 92))],
    [(15.0, :a, :minor, :firm)],
  )

  score.length = :brisk
  score
}

// Metastaseis opens with 46 strings that slide apart from one G, and it closes on a G♯.
fn xenakis() -> Score {
  var score = compose(
    [
      fan(:pearl, :strings, 30, guide(0.3, 55, 8.0, 55), guide(11.0, 56, 11.0, 94)),
      fan(:rose, :strings, 16, guide(0.3, 55, 8.0, 55), guide(11.0, 54, 11.0, 37)),
      fan(:gold, :horns, 24, guide(10.0, 38, 14.5, 68), guide(15.5, 68, 20.0, 38)),
      fan(:sky, :strings, 24, guide(10.0, 95, 14.5, 62), guide(15.5, 62, 20.0, 95)),
      fan(:violet, :strings, 30, guide(19.0, 57, 19.0, 94), guide(29.7, 56, 22.0, 56)),
      fan(:teal, :strings, 16, guide(19.0, 55, 19.0, 37), guide(29.7, 56, 22.0, 56)),
    ],
    [(10.8, :g, :fifths, :firm), (19.2, :e, :added_ninth, :firm)],
  )

  score.length = :slow
  score.bells = :off
  score
}

fn vaults() -> Score {
  var score = compose(
    [
      fan(:violet, :choir, 32, guide(0.5, 45, 7.0, 94), guide(9.0, 94, 15.5, 45)),
      fan(:rose, :choir, 32, guide(14.5, 45, 21.0, 94), guide(23.0, 94, 29.5, 45)),
      fan(:sky, :flutes, 24, guide(8.0, 95, 14.0, 58), guide(16.0, 58, 22.0, 95)),
      fan(:gold, :horns, 16, guide(0.5, 37, 0.5, 53), guide(29.5, 53, 29.5, 37)),
    ],
    [
      (3.0, :e, :minor, :light),
      (8.0, :c, :major_seventh, :light),
      (15.0, :a, :minor_ninth, :light),
      (22.0, :b, :suspended, :light),
      (27.0, :e, :major, :firm),
    ],
  )

  score.length = :slow
  score.bells = :many
  score
}

// The bass steps down from D to A, and falls home. The flutes are left out, to keep their curve.
fn lament() -> Score {
  var score = compose(
    [
      fan(:coral, :horns, 12, guide(0.5, 49, 0.5, 54), guide(29.5, 44, 29.5, 37)),
      fan(:gold, :strings, 28, guide(0.5, 56, 0.5, 74), guide(29.5, 67, 29.5, 49)),
      fan(:sky, :flutes, 24, guide(2.0, 66, 13.0, 95), guide(17.0, 95, 28.0, 66)),
    ],
    [
      (3.0, :d, :minor, :firm),
      (9.0, :c, :major, :firm),
      (15.0, :b_flat, :major, :firm),
      (21.0, :a, :major, :firm),
      (27.5, :d, :minor, :firm),
    ],
  )

  voicings: List<List<Int>> = [
    [50, 57, 65, 69, 74],
    [48, 55, 64, 67],
    [46, 58, 62, 65],
    [45, 57, 61, 64],
    [38, 50, 57, 62, 65],
  ]

  for id, notes in voicings {
    score.set_written(u8(id), notes.map(note => Pitch(note * semitone)))
    score.set_playing(u8(id), :sky, false)
  }

  score
}

// The examples are written in seconds of a 30 second score, and in MIDI's note numbers.
fn point(seconds: F64, note: Int) -> Point {
  Point.nearest((seconds * 1000.0).round().to_int_clamped(), note * semitone)
}

fn guide(from_seconds: F64, from_note: Int, to_seconds: F64, to_note: Int) -> Guide {
  Guide { from: point(from_seconds, from_note), to: point(to_seconds, to_note) }
}

fn fan(silk: Silk, section: Section, count: ThreadCount, first: Guide, second: Guide) -> Fan {
  Fan { silk, first, second, count, section }
}

fn compose(fans: [Fan], chords: [(F64, Root, Quality, Pull)]) -> Score {
  var score = Score()
  for each_fan in fans { score.put_fan(each_fan) }
  for (seconds, root, quality, pull) in chords {
    marker = score.add_marker(point(seconds, 60).time, Chord { root, quality }) catch _ {
      panic("an example's markers are too close")
    }

    score.set_pull(marker.id, pull)
  }

  score
}
