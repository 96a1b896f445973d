// The arithmetic behind a thread's claims.
part of thread

// If both ends of a slide are within a cent of the true line, then so is all that's between them.
proof fn rounding_stays_near(line: Slide, a: Point, b: Point, point: Point) {
  require a.time != b.time and line.spans(point.time) and error(a, b, point.time, point.pitch) == 0
  require error(a, b, line.start.time, line.start.pitch).abs() <= (b.time - a.time).abs()
  require error(a, b, line.end.time, line.end.pitch).abs() <= (b.time - a.time).abs()
  claim line.passes_through(point.time, point.pitch)

  (before, after) = (point.time - line.start.time, line.end.time - point.time)
  at_start = error(a, b, line.start.time, line.start.pitch)
  at_end = error(a, b, line.end.time, line.end.pitch)
  miss = line.start.pitch * after + line.end.pitch * before - point.pitch * (before + after)

  // The miss at the point is an average of the errors at the two ends.
  prove miss * (b.time - a.time) == at_start * after + at_end * before
  average_is_small(miss, b.time - a.time, at_start, at_end, after, before)
}

proof fn average_is_small(total: Int, scale: Int, x: Int, y: Int, x_weight: Int, y_weight: Int) {
  require scale != 0 and x.abs() <= scale.abs() and y.abs() <= scale.abs()
  require x_weight >= 0 and y_weight >= 0 and total * scale == x * x_weight + y * y_weight
  claim total.abs() <= x_weight + y_weight
}

// If the true line is within reach, then so is the one whose ends are rounded.
proof fn rounding_still_fits(a: Point, b: Point, drawn: Slide, first: Int, last: Int) {
  require a.time != b.time
  require error(a, b, drawn.start.time, first).abs() < (b.time - a.time).abs()
  require error(a, b, drawn.end.time, last).abs() < (b.time - a.time).abs()
  claim if fits(a, b, drawn) {
    3600 <= first <= 9600
      and 3600 <= last <= 9600
      and (drawn.start.pitch - first).abs() + (drawn.end.pitch - last).abs() <= 1200
  }

  if not fits(a, b, drawn) { return }
  end_still_fits(a, b, drawn.start, first)
  end_still_fits(a, b, drawn.end, last)
}

proof fn end_still_fits(a: Point, b: Point, end: Point, pitch: Int) {
  spec run = b.time - a.time

  require run != 0
    and error(a, b, end.time, pitch).abs() < run.abs()
    and is_on_paper(a, b, end.time)

  claim 3600 <= pitch <= 9600
  claim (end.pitch - pitch).abs() * run.abs() <= error(a, b, end.time, end.pitch).abs() + run.abs()
}

proof fn longer_lever_moves_least(alone: Int, near: Int, far: Int, long: Int, short: Int) {
  require 0 <= short <= long and long > 0
  require (alone * long - near * long - far * short).abs() <= 2 * (long + short)
  claim alone.abs() <= near.abs() + far.abs() + 4
}
