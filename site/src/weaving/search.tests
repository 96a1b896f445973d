import ../chord { Chord, Quality }
import ../paper { Pitch, Point }
import ../slide { Slide }
import ../thread { Pin }
import ../written { Written }

fn marker_of(quality: Quality) -> Marker {
  Marker { id: 0, time: 10_000, chord: Chord { root: :c, quality } }
}

// Each thread lies level at its first pitch, and could be pinned to the others at its end.
fn pitches_picked(quality: Quality, rows: [List<Pitch>]) -> List<Int> {
  marker = marker_of(quality)
  ways = rows.map(row => {
    level = Slide.between(Point { time: 0, pitch: row[0] }, Point { time: 10_000, pitch: row[0] })
    row[1..].filter_map(pitch => Thread(:gold, level).with_pin_added(Pin { marker, pitch }))
  })

  if ways.any(choices => choices.is_empty()) { panic("a thread has no way") }
  best_of(ways, marker).map(thread => Int(thread.slide.end.pitch))
}

test "a further note is worth any tilt" {
  expect pitches_picked(:fifths, [[6000, 6000, 6700], [6010, 6000, 6700]]) == [6000, 6700]
}

test "a thread gives up its easiest note if only it can reach another" {
  expect pitches_picked(:major, [[6000, 6000, 6400], [6300, 6000]]) == [6400, 6000]
}

test "with no threads there's nothing to pick" { expect best_of([], marker_of(:major)).is_empty() }

test "the eighth note counts as much as the first" {
  notes: Written = [6000, 6100, 6200, 6300, 6400, 6500, 6600, 6700]
  marker = Marker { ..marker_of(:major), written: Frozen.of(notes) }
  level = Slide.between(Point { time: 0, pitch: 6000 }, Point { time: 10_000, pitch: 6000 })
  choices = notes.filter_map(pitch => Thread(:gold, level).with_pin_added(Pin { marker, pitch }))
  expect best_of(List.filled(8, choices), marker).map(it => it.slide.end.pitch).sorted() == notes
}
