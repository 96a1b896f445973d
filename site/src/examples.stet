// Scores to start from.
import ./chord { Chord, Quality, Root }
import ./fan { Fan, Guide, Section, Silk, ThreadCount }
import ./paper { Point, semitone }
import ./score { Score }

pub table Example | label: Str {
  daybreak        | "Daybreak"
  one_curve       | "One curve"
  xenakis         | "After Xenakis"
  vaults          | "Vaults"
}

pub fn Example.score(self) -> Score {
  match self {
    :daybreak => daybreak()
    :one_curve => one_curve()
    :xenakis => xenakis()
    :vaults => vaults()
  }
}

fn daybreak() -> Score {
  compose(
    [
      fan(:gold, :strings, 26, guide(0.5, 62, 5.0, 45), guide(13.0, 43, 17.0, 91)),
      fan(:teal, :flutes, 18, guide(6.0, 72, 14.0, 94), guide(19.0, 93, 27.0, 66)),
      fan(:coral, :strings, 24, guide(14.0, 72, 18.0, 39), guide(29.5, 38, 29.5, 82)),
    ],
    [
      (5.5, :d, :minor_seventh), (11.5, :b_flat, :major_seventh), (18.5, :g, :minor_ninth),
      (23.5, :a, :suspended), (28.5, :d, :major),
    ],
  )
}

fn one_curve() -> Score {
  var score = compose(
    [fan(:sky, :strings, 28, guide(1.0, 88, 9.0, 41), guide(21.0, 41, 29.0, 88))],
    [(9.5, :a, :minor), (20.5, :f, :major_seventh)],
  )

  score.length = :brisk
  score
}

// Metastaseis opens with 46 strings that slide apart from one G, and it closes on a G♯.
fn xenakis() -> Score {
  var score = compose(
    [
      fan(:pearl, :strings, 30, guide(0.3, 55, 6.0, 55), guide(12.0, 94, 12.0, 56)),
      fan(:rose, :strings, 16, guide(0.3, 55, 6.0, 55), guide(12.0, 37, 12.0, 54)),
      fan(:gold, :horns, 20, guide(10.0, 40, 13.0, 72), guide(18.0, 70, 21.0, 40)),
      fan(:sky, :strings, 20, guide(11.0, 92, 14.0, 62), guide(17.0, 64, 21.0, 94)),
      fan(:violet, :strings, 46, guide(19.0, 94, 19.0, 38), guide(25.0, 56, 29.7, 56)),
    ],
    [(11.8, :g, :fifths), (19.2, :e, :added_ninth)],
  )

  score.length = :slow
  score.bells = :off
  score
}

fn vaults() -> Score {
  var score = compose(
    [
      fan(:violet, :choir, 22, guide(0.5, 48, 4.0, 86), guide(12.0, 86, 15.5, 48)),
      fan(:rose, :choir, 22, guide(14.5, 48, 18.0, 86), guide(26.0, 86, 29.5, 48)),
      fan(:sky, :flutes, 16, guide(7.0, 62, 12.0, 95), guide(18.0, 95, 23.0, 62)),
      fan(:gold, :horns, 10, guide(0.5, 37, 0.5, 52), guide(29.5, 52, 29.5, 37)),
    ],
    [(4.5, :e, :minor), (11.5, :c, :major_seventh), (18.5, :a, :minor_seventh), (25.5, :e, :major)],
  )

  score.length = :slow
  score.bells = :many
  score
}

// The examples are written in seconds of a 30 second score, and in MIDI's note numbers.
fn point(seconds: F64, note: Int) -> Point {
  Point.nearest((seconds * 1000.0).round().to_int_clamped(), note * semitone)
}

fn guide(from_seconds: F64, from_note: Int, to_seconds: F64, to_note: Int) -> Guide {
  Guide { from: point(from_seconds, from_note), to: point(to_seconds, to_note) }
}

fn fan(silk: Silk, section: Section, count: ThreadCount, first: Guide, second: Guide) -> Fan {
  Fan { silk, first, second, count, section }
}

fn compose(fans: [Fan], chords: [(F64, Root, Quality)]) -> Score {
  var score = Score()
  for each_fan in fans { score.put_fan(each_fan) }
  for (seconds, root, quality) in chords {
    _ = score.add_marker(point(seconds, 60).time, Chord { root, quality }) catch _ {
      panic("an example's markers are too close")
    }
  }

  score
}
