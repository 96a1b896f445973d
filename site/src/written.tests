import ./chord { Quality, Root }

const c_major = Chord { root: :c, quality: :major }

test "a chord is first written on its threads' pitches, if there are eight or fewer" {
  pitches: List<Pitch> = [3600, 4800, 5200, 6000, 6400, 7200, 8400, 9600]
  expect first_written(c_major, pitches) == pitches and first_written(c_major, [5200]) == [5200]
}

test "of more than eight, the lowest of each name is kept before the lowest of the rest" {
  expect first_written(c_major, [3600, 4000, 4800, 5200, 6000, 6400, 7200, 7600, 7900, 8400, 9100])
    == [3600, 4000, 4800, 5200, 6000, 6400, 7200, 7900]
}

test "with no threads, it's the root in octave 4 and the others within the octave above" {
  expect first_written(Chord { root: :b, quality: :minor_ninth }, [])
    == [7100, 7300, 7400, 7800, 8100]

  chord = Chord { root: each(Root.all), quality: each(Quality.all) }
  notes = first_written(chord, [])
  expect notes.size == chord.quality.tones.size and notes.all(pitch => chord.has(pitch))
  expect notes[0] == 6000 + 100 * chord.root.semitones and notes.all(it => it < notes[0] + 1200)
}

test "a note hops over its neighbours, and stops at the edge of the paper" {
  notes: Written = [3600, 3700, 3800, 6000, 9500, 9600]
  expect notes.map(it => next_free(notes, it, :up)) == [3900, 3900, 3900, 6100, none, none]
  expect notes.map(it => next_free(notes, it, :down)) == [none, none, none, 5900, 9400, 9400]
  expect moved(notes, 3600, 3900) == [3700, 3800, 3900, 6000, 9500, 9600]
  expect moved(notes, 3600, 3700) == notes
}

test "a dragged note goes to the nearest free semitone, and stays on the paper" {
  notes: Written = [4800, 6000, 6100, 9600]
  expect [4849, 4851, 5990, 6049, 6050, 6051, -500, 20_000].map(
    it => Int(nearest_free(notes, 4800, it))
  ) == [4800, 4900, 5900, 5900, 5900, 6200, 3600, 9500]
}
