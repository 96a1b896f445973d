// A slide is a straight line across the paper. It has two ends and nothing else, so it can't bend
// or break.
import ./paper { Pitch, Point, Time, highest, last_tick, lowest }

pub data Slide { start: Point, end: Point } where start.time < end.time

// Anything shorter would be heard as a click, and not as a slide.
pub const shortest = 200

// Joins two points, in either order. If they're too close in time, the later one is moved on, and
// at the end of the paper the earlier one is moved back.
pub fn Slide.between(a: Point, b: Point) -> Slide {
  claim result.duration() >= shortest
  claim if b.time - a.time >= shortest { result.start == a and result.end == b }
  claim if a.time - b.time >= shortest { result.start == b and result.end == a }
  claim result.joins(a, b)

  (early, late) = if a.time <= b.time { (a, b) } else { (b, a) }
  start = min(early.time, last_tick - shortest)
  Slide {
    start: Point { ..early, time: start },
    end: Point { ..late, time: max(late.time, start + shortest) },
  }
}

// Whether it runs from the earlier point to the later. If they're too close in time, it keeps their
// pitches, and lasts for the shortest time that a slide may, with both of their moments in it.
pub spec fn Slide.joins(self, a: Point, b: Point) -> Bool {
  (early, late) = if a.time <= b.time { (a, b) } else { (b, a) }
  @start.pitch == early.pitch
    and @end.pitch == late.pitch
    and @spans(early.time)
    and @spans(late.time)
    and @duration() == max(late.time - early.time, shortest)
}

pub fn Slide.duration(self) -> Int { @end.time - @start.time }

pub fn Slide.spans(self, time: Time) -> Bool { @start.time <= time <= @end.time }

// In cents for each tick.
pub fn Slide.slope(self) -> F64 { F64(@end.pitch - @start.pitch) / F64(@duration()) }

pub fn Slide.is_sounding(self, time: F64) -> Bool { F64(@start.time) <= time <= F64(@end.time) }

// Both the picture and the sound follow this.
pub fn Slide.pitch_at(self, time: F64) -> F64 {
  F64(@start.pitch) + @slope() * (time - F64(@start.time))
}

// Whether the line comes within a cent of a pitch at a time. Both sides are multiplied by the
// duration, so that nothing is rounded.
pub spec fn Slide.passes_through(self, time: Time, pitch: Pitch) -> Bool {
  miss = @start.pitch * (@end.time - time) + @end.pitch * (time - @start.time) - pitch * @duration()
  @spans(time) and -@duration() <= miss <= @duration()
}

// `pitch_at` works in floats, and these say that its rounding is far too small to hear or see.
pub proof fn runs_from_end_to_end(slide: Slide) {
  claim (slide.pitch_at(F64(slide.start.time)) - F64(slide.start.pitch)).abs() <= 1e-4
  claim (slide.pitch_at(F64(slide.end.time)) - F64(slide.end.pitch)).abs() <= 1e-4
  claim slide.slope().abs() <= 6001.0

  // Dividing by the duration and multiplying again loses almost nothing.
  prove (slide.slope() * F64(slide.duration()) - F64(slide.end.pitch - slide.start.pitch)).abs()
    <= 1e-6
}

pub proof fn keeps_one_rate(slide: Slide, time: F64, other: F64) {
  require slide.is_sounding(time) and slide.is_sounding(other)
  claim (slide.pitch_at(time) - slide.pitch_at(other) - slide.slope() * (time - other)).abs()
    <= 5e-7

  runs_from_end_to_end(slide)
}

pub proof fn stays_on_the_paper(slide: Slide, time: F64) {
  require slide.is_sounding(time)
  claim F64(lowest) - 0.1 <= slide.pitch_at(time) <= F64(highest) + 0.1

  runs_from_end_to_end(slide)
}

pub proof fn sounds_what_it_passes_through(slide: Slide, time: Time, pitch: Pitch) {
  require slide.passes_through(time, pitch)
  claim (slide.pitch_at(F64(time)) - F64(pitch)).abs() <= 1.01

  runs_from_end_to_end(slide)
  stays_on_the_paper(slide, F64(time))
  (rise, elapsed, duration) =
    (slide.end.pitch - slide.start.pitch, time - slide.start.time, slide.duration())
  above = pitch - slide.start.pitch
  prove (rise * elapsed - above * duration).abs() <= duration
  prove (F64(rise) * F64(elapsed) - F64(above) * F64(duration)).abs() <= F64(duration) + 1e-4
  prove (
    (slide.pitch_at(F64(time)) - F64(pitch)) * F64(duration)
      - (F64(rise) * F64(elapsed) - F64(above) * F64(duration))
  ).abs() <= 5e-3
}

test "a slide changes pitch at one steady rate" {
  slide = Slide.between(Point { time: 5000, pitch: 4800 }, Point { time: 1000, pitch: 6000 })
  expect [1000.0, 2000.0, 3000.0, 5000.0].map(time => slide.pitch_at(time))
    == [6000.0, 5700.0, 5400.0, 4800.0]
}

test "an upright line is leaned over, and stays on the paper" {
  slide = Slide.between(Point { time: 30_000, pitch: 4000 }, Point { time: 30_000, pitch: 5000 })
  expect slide.start == Point { time: 29_800, pitch: 4000 }
  expect slide.end == Point { time: 30_000, pitch: 5000 }
}
