import ./paper { semitone }
import ./written { Written }

test "names take turns at each side, and step away from the line where they must" {
  pitches: List<Pitch> = [4800, 4900, 5000, 5100, 6000]
  for (line_x, height, expected) in [
    (450, 574, [0, -1, 0, -1, 0]),
    (450, 169, [0, -1, 1, -2, 0]),
    (0, 574, [0, 1, 0, 1, 0]),
    (900, 169, [-1, -2, -3, -4, -1]),
  ] {
    room = Room { width: 900, height, line_x, name_width: 34 }
    expect place_names(pitches, room).map(it => it.column) == expected
  }
}

// The smallest papers of a narrow window and of a wide one, with a scroll bar beside them.
test "the smallest paper has room for every name of a written chord, wherever its line is" (
  written: Written,
) {
  (width, height) = each((224, 169), (360, 94))
  cluster = List<Pitch>.filled_by(8, step => min(written[0], 8900) + step * semitone)
  for line_x in 0..=width {
    room = Room { width, height, line_x, name_width: 34 }
    expect place_names(written, room).size == written.size and place_names(cluster, room).size == 8
  }
}
