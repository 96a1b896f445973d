// Why the rounding of floats can't move a crossing off its two slides.
part of crossings

// The two slides have the same pitch at the time that `time_of_zero` gives.
proof fn slides_meet(a: Slide, b: Slide, from: F64, to: F64, time: F64) {
  require a.is_sounding(from) and a.is_sounding(to) and b.is_sounding(from) and b.is_sounding(to)
  require to - from >= 0.99 and from <= time <= to
  require (gap(a, b, from) * (to - time) + gap(a, b, to) * (time - from)).abs() <= 1e-4
  claim gap(a, b, time).abs() <= 0.4

  gap_keeps_one_rate(a, b, time, from)
  gap_keeps_one_rate(a, b, time, to)
  steady_gap_is_zero(
    gap(a, b, from),
    gap(a, b, to),
    gap(a, b, time),
    a.slope() - b.slope(),
    from,
    to,
    time,
  )
}

proof fn gap_keeps_one_rate(a: Slide, b: Slide, time: F64, other: F64) {
  require a.is_sounding(time)
    and a.is_sounding(other)
    and b.is_sounding(time)
    and b.is_sounding(other)
  claim gap(a, b, time).abs() <= 6001.0
    and gap(a, b, other).abs() <= 6001.0
    and (a.slope() - b.slope()).abs() <= 12_003.0
  claim (gap(a, b, time) - gap(a, b, other) - (a.slope() - b.slope()) * (time - other)).abs()
    <= 3e-6

  runs_from_end_to_end(a)
  runs_from_end_to_end(b)
  stays_on_the_paper(a, time)
  stays_on_the_paper(a, other)
  stays_on_the_paper(b, time)
  stays_on_the_paper(b, other)
  keeps_one_rate(a, time, other)
  keeps_one_rate(b, time, other)
}

proof fn steady_gap_is_zero(
  before: F64,
  after: F64,
  now: F64,
  rate: F64,
  from: F64,
  to: F64,
  time: F64,
) {
  require 0.0 <= from and to - from >= 0.99 and to <= 30_000.0 and from <= time <= to
  require before.abs() <= 6001.0
    and after.abs() <= 6001.0
    and now.abs() <= 6001.0
    and rate.abs() <= 12_003.0
  require (before * (to - time) + after * (time - from)).abs() <= 1e-4
  require (now - before - rate * (time - from)).abs() <= 3e-6
  require (now - after - rate * (time - to)).abs() <= 3e-6
  claim now.abs() <= 0.4

  // The gap now is an average of the gaps at the two ends, but for these two small errors.
  early = (now - before - rate * (time - from)) * (to - time)
  late = (now - after - rate * (time - to)) * (time - from)
  prove (now * (to - from) - early - late - (before * (to - time) + after * (time - from))).abs()
    <= 0.1
}

proof fn rounding_stays_on_both(a: Slide, b: Slide, time: F64, point: Point) {
  require a.is_sounding(time) and b.is_sounding(time) and gap(a, b, time).abs() <= 0.4
  require (F64(point.time) - time).abs() <= 0.5001
    and (F64(point.pitch) - a.pitch_at(time)).abs() <= 0.5001
  claim is_on(a, point) and is_on(b, point)

  stays_on_the_paper(a, time)
  one_step_further(F64(point.pitch), a.pitch_at(time), b.pitch_at(time))
  rounding_stays_on(a, time, point)
  rounding_stays_on(b, time, point)  // The point was rounded from a's pitch, and b's is as near.
}

proof fn one_step_further(x: F64, y: F64, z: F64) {
  require x.abs() <= 10_000.0 and y.abs() <= 10_000.0 and z.abs() <= 10_000.0
  require (x - y).abs() <= 0.5001 and (y - z).abs() <= 0.4
  claim (x - z).abs() <= 0.95
}

proof fn rounding_stays_on(slide: Slide, time: F64, point: Point) {
  require slide.is_sounding(time) and (F64(point.time) - time).abs() <= 0.5001
  require (F64(point.pitch) - slide.pitch_at(time)).abs() <= 0.95
  claim is_on(slide, point)

  runs_from_end_to_end(slide)
  prove slide.spans(point.time)
  stays_on_the_paper(slide, time)
  stays_on_the_paper(slide, F64(point.time))
  keeps_one_rate(slide, time, F64(point.time))
}
