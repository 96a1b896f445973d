// The arithmetic behind a thread's claims.
part of thread

// If both ends of a slide are within a cent of the true line, then so is all that's between them.
proof fn rounding_stays_near(line: Slide, a: Point, b: Point, point: Point) {
  require a.time != b.time and line.spans(point.time) and error(a, b, point.time, point.pitch) == 0
  require error(a, b, line.start.time, line.start.pitch).abs() <= (b.time - a.time).abs()
  require error(a, b, line.end.time, line.end.pitch).abs() <= (b.time - a.time).abs()
  claim line.passes_through(point.time, point.pitch)

  (before, after) = (point.time - line.start.time, line.end.time - point.time)
  at_start = error(a, b, line.start.time, line.start.pitch)
  at_end = error(a, b, line.end.time, line.end.pitch)
  miss = line.start.pitch * after + line.end.pitch * before - point.pitch * (before + after)

  // The miss at the point is an average of the errors at the two ends.
  prove miss * (b.time - a.time) == at_start * after + at_end * before
  average_is_small(miss, b.time - a.time, at_start, at_end, after, before)
}

proof fn average_is_small(total: Int, scale: Int, x: Int, y: Int, x_weight: Int, y_weight: Int) {
  require scale != 0 and x.abs() <= scale.abs() and y.abs() <= scale.abs()
  require x_weight >= 0 and y_weight >= 0 and total * scale == x * x_weight + y * y_weight
  claim total.abs() <= x_weight + y_weight
}

// If the true line is within reach, then so is the one whose ends are rounded.
proof fn rounding_still_fits(a: Point, b: Point, drawn: Slide, first: Int, last: Int) {
  require a.time != b.time
  require error(a, b, drawn.start.time, first).abs() < (b.time - a.time).abs()
  require error(a, b, drawn.end.time, last).abs() < (b.time - a.time).abs()
  claim if fits(a, b, drawn) {
    3600 <= first <= 9600
      and 3600 <= last <= 9600
      and (drawn.start.pitch - first).abs() + (drawn.end.pitch - last).abs() <= 1200
  }

  if not fits(a, b, drawn) { return }
  end_still_fits(a, b, drawn.start, first)
  end_still_fits(a, b, drawn.end, last)
}

proof fn end_still_fits(a: Point, b: Point, end: Point, pitch: Int) {
  spec run = b.time - a.time

  require run != 0
    and error(a, b, end.time, pitch).abs() < run.abs()
    and is_on_paper(a, b, end.time)

  claim 3600 <= pitch <= 9600
  claim (end.pitch - pitch).abs() * run.abs() <= error(a, b, end.time, end.pitch).abs() + run.abs()
}

proof fn longer_lever_moves_least(alone: Int, near: Int, far: Int, long: Int, short: Int) {
  require 0 <= short <= long and long > 0
  require (alone * long - near * long - far * short).abs() <= 2 * (long + short)
  claim alone.abs() <= near.abs() + far.abs() + 4
}

// If the rounded end is off the paper, then so is the true one.
proof fn the_edge_is_in_the_way(point: Point, far: Point, near: Point, wanted: Int) {
  require far.time < point.time <= near.time or near.time <= point.time < far.time
  require error(far, point, near.time, wanted).abs() < (point.time - far.time).abs()
  require wanted < 3600 or wanted > 9600
  claim is_overshot(Point.nearest(near.time, wanted), far, point)
}

// It ends up between where it was drawn and the edge.
proof fn the_farther_end_stays_on_paper(point: Point, far: Point, edge: Point, pitch: Int) {
  require far.time < point.time < edge.time or edge.time < point.time < far.time
  require is_overshot(edge, far, point)
  require error(edge, point, far.time, pitch).abs() < (point.time - edge.time).abs()
  claim 3600 <= pitch <= 9600
}

// No line on the paper through the point has less tilt than the turned one, but for two cents.
proof fn turning_is_least(point: Point, drawn: Slide, slide: Slide, other: Point) {
  spec run = (point.time - other.time).abs()

  require slide.start.time == drawn.start.time and slide.end.time == drawn.end.time
  require slide.passes_through(point.time, point.pitch) and is_turned_to(point, drawn, slide)
  require run != 0 and stays_on_paper(other, point, drawn)

  claim (tilt_between(drawn, slide) - 2) * run <= exact_tilt(other, point, drawn)

  (far, near) = far_and_near(drawn, point.time)
  (new_far, new_near) = far_and_near(slide, point.time)
  (long, short) = ((far.time - point.time).abs(), (near.time - point.time).abs())
  (far_move, near_move) = (new_far.pitch - far.pitch, new_near.pitch - near.pitch)

  // The other line moves the two ends by these, over `run`. Both lines make up the same gap.
  sign = if point.time > other.time { -1 } else { 1 }
  other_far = sign * error(other, point, far.time, far.pitch)
  other_near = sign * error(other, point, near.time, near.pitch)
  gap = (point.pitch - near.pitch) * long + (point.pitch - far.pitch) * short
  prove other_near * long + other_far * short == gap * run

  if new_far == far {
    nearer_end_does_most(near_move, other_near, other_far, gap, long, short, run)
  } else if new_near.pitch == 9600 {
    farther_end_does_the_rest(near_move, far_move, other_near, other_far, gap, long, short, run)
  } else {
    // The bottom of the paper is the top turned upside down.
    farther_end_does_the_rest(
      -near_move,
      -far_move,
      -other_near,
      -other_far,
      -gap,
      long,
      short,
      run,
    )
  }
}

// The nearer end has the longer lever, so no share between the two ends moves them less.
proof fn nearer_end_does_most(
  near: Int,
  other_near: Int,
  other_far: Int,
  gap: Int,
  long: Int,
  short: Int,
  run: Int,
) {
  require 0 <= short <= long and long > 0 and run > 0
  require (near * long - gap).abs() <= long + short
  require other_near * long + other_far * short == gap * run
  claim (near.abs() - 2) * run <= other_near.abs() + other_far.abs()

  prove (near.abs() - 2) * run * long <= gap.abs() * run
}

// The nearer end has gone as far as it may, so what the other line spares it costs more elsewhere.
proof fn farther_end_does_the_rest(
  near: Int,
  far: Int,
  other_near: Int,
  other_far: Int,
  gap: Int,
  long: Int,
  short: Int,
  run: Int,
) {
  require short <= long and run > 0 and 0 <= near and near * long < gap
  require (near * long + far * short - gap).abs() < short
  require other_near * long + other_far * short == gap * run and other_near <= near * run
  claim (near + far.abs() - 2) * run <= other_near.abs() + other_far.abs()

  prove (near * long + (far - 1) * short) * run <= gap * run
}

// `gap` is how far the point is from the drawn line, times that line's duration.
proof fn no_point_moves_further_than_the_ends(drawn: Slide, slide: Slide, point: Point, gap: Int) {
  spec (before, after) = (point.time - drawn.start.time, drawn.end.time - point.time)

  require slide.start.time == drawn.start.time and slide.end.time == drawn.end.time
  require slide.passes_through(point.time, point.pitch)
  require gap
    == (drawn.start.pitch - point.pitch) * after + (drawn.end.pitch - point.pitch) * before

  claim gap.abs() / drawn.duration() - 1 <= tilt_between(drawn, slide)

  (start, end) = (drawn.start.pitch - slide.start.pitch, drawn.end.pitch - slide.end.pitch)

  // To within a cent, the gap is a weighted average of how far the two ends have moved.
  prove (gap - start * after - end * before).abs() <= drawn.duration()
  prove (start * after).abs() <= start.abs() * drawn.duration()
  prove (end * before).abs() <= end.abs() * drawn.duration()
}
