import ./chord { Chord }

const level = Thread(:gold, Slide {
  start: Point { time: 0, pitch: 6100 },
  end: Point { time: 10_000, pitch: 6100 },
})

fn c_major(time: Time, pitch: Pitch) -> Pin {
  Pin { marker: Marker { id: 0, time, chord: Chord { root: :c, quality: :major } }, pitch }
}

// The pitches at which the level thread starts and ends once it has these pins.
fn ends_after(pins: [Pin]) -> (Int, Int)? {
  var thread = level
  for pin in pins { thread = try thread.pinned(pin) }
  (thread.slide.start.pitch, thread.slide.end.pitch)
}

test "one pin turns a thread about its farther end" {
  expect ends_after([c_major(8000, 6000)]) == (6100, 5975)
  expect ends_after([c_major(2000, 6400)]) == (6475, 6100)
  expect ends_after([c_major(0, 6000)]) == (6000, 6100)
}

test "a second pin turns it about the first" {
  expect ends_after([c_major(2000, 6000), c_major(6000, 6400)]) == (5800, 6800)
}

test "a third pin is refused, but either of the two can be moved" {
  two = [c_major(2000, 6000), c_major(6000, 6400)].list()
  expect ends_after(two + [c_major(4000, 6000)]) is none
  expect ends_after(two + [c_major(6000, 6000)]) == (6000, 6000)
}

test "a pin is refused off the chord, beyond the thread, or too far away" {
  expect ends_after([c_major(8000, 6200)]) is none
  expect ends_after([c_major(10_001, 6000)]) is none
  expect ends_after([c_major(4000, 6000), c_major(5000, 6400)]) is none
}

test "a thread isn't tilted off the top of the paper" {
  high = Slide { start: Point { time: 0, pitch: 9550 }, end: Point { time: 10_000, pitch: 9590 } }
  expect Thread(:gold, high).pinned(c_major(5000, 9600)) is none
  expect Thread(:gold, high).pinned(c_major(10_000, 9600))?.tilt() == 10
}
