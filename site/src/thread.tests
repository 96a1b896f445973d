import random
import ./chord { Chord }

const level = Thread(:gold, Slide {
  start: Point { time: 0, pitch: 6100 },
  end: Point { time: 10_000, pitch: 6100 },
})

fn c_major(time: Time, pitch: Pitch) -> Pin {
  Pin { marker: Marker { id: 0, time, chord: Chord { root: :c, quality: :major } }, pitch }
}

// The pitches at which the level thread starts and ends once it has these pins.
fn ends_after(pins: [Pin]) -> (Int, Int)? {
  var thread = level
  for pin in pins { thread = try thread.with_pin_added(pin) }
  (thread.slide.start.pitch, thread.slide.end.pitch)
}

test "one pin turns a thread about its farther end" {
  expect ends_after([c_major(8000, 6000)]) == (6100, 5975)
  expect ends_after([c_major(2000, 6400)]) == (6475, 6100)
  expect ends_after([c_major(0, 6000)]) == (6000, 6100)
}

test "a second pin turns it about the first" {
  expect ends_after([c_major(2000, 6000), c_major(6000, 6400)]) == (5800, 6800)
}

test "a third pin is refused, but either of the two can be moved" {
  two = [c_major(2000, 6000), c_major(6000, 6400)].list()
  expect ends_after(two + [c_major(4000, 6000)]) is none
  expect ends_after(two + [c_major(6000, 6000)]) == (6000, 6000)
}

test "a pin is refused off the chord, beyond the thread, or too far away" {
  expect ends_after([c_major(8000, 6200)]) is none
  expect ends_after([c_major(10_001, 6000)]) is none
  expect ends_after([c_major(4000, 6000), c_major(5000, 6400)]) is none
}

test "a thread isn't tilted off the top of the paper" {
  high = Slide { start: Point { time: 0, pitch: 9550 }, end: Point { time: 10_000, pitch: 9590 } }
  turned =
    Thread(:gold, high).with_pin_added(c_major(5000, 9600)) else panic("a level line meets it")
  expect (turned.slide.start.pitch, turned.slide.end.pitch) == (9600, 9600)
  expect Thread(:gold, high).with_pin_added(c_major(10_000, 9600))?.tilt() == 10

  // The line through two pins has no end to give.
  expect turned.with_pin_added(c_major(0, 9100)) is none
}

test "the octave limit holds at the edge too" {
  // An end on C7 leaves the start to rise by twice what the middle does.
  for (start, tilt) in [(7400, some(1200)), (7399, none)] {
    drawn = Slide {
      start: Point { time: 0, pitch: start },
      end: Point { time: 10_000, pitch: 9600 },
    }

    expect Thread(:gold, drawn).with_pin_added(c_major(5000, 9100))?.tilt() == tilt
  }
}

// One time in three, it's on the edge of the paper.
fn any_pitch(edit rng: random.Rng) -> Pitch { Point.nearest(0, 2100 + rng.below(9000)).pitch }

// The least tilt of the lines on the paper that meet a point. It tries every pitch for each end.
fn least_tilt_to(point: Point, drawn: Slide) -> F64? {
  var tilts = List<F64>()
  for (end, other) in [(drawn.start, drawn.end), (drawn.end, drawn.start)] {
    if end.time == point.time { continue }
    leverage = F64(other.time - end.time) / F64(point.time - end.time)
    for pitch in 3600..=9600 {
      reached = F64(pitch) + F64(point.pitch - pitch) * leverage
      if 3600.0 <= reached <= 9600.0 {
        tilts.push(F64((pitch - end.pitch).abs()) + (reached - F64(other.pitch)).abs())
      }
    }
  }

  tilts.min()
}

test "one pin takes the least tilt of any line on the paper, up to an octave" (seed: u32) {
  var rng = random.new(seed)
  drawn = Slide.between(
    Point { time: rng.below(30_001), pitch: any_pitch(edit rng) },
    Point { time: rng.below(30_001), pitch: any_pitch(edit rng) },
  )

  time = drawn.start.time + rng.below(drawn.duration() + 1)
  for pitch in 3600..=9600 by 100 {
    pin = c_major(time, pitch)
    if not pin.marker.chord.has(pitch) { continue }
    least = least_tilt_to(pin.point(), drawn) else panic("a level line is on the paper")
    if Thread(:gold, drawn).with_pin_added(pin) is some(thread) {
      expect F64(thread.tilt()) <= least + 1.0
    } else {
      expect least > 1199.0
    }
  }
}
