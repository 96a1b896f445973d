// A thread, and how it's tilted to meet a chord. The page's three rules are claims on its type.
//
// A straight line can be made to meet two points and no more. So a thread with one pin turns about
// its farther end, as far as the paper lets it, a thread with two is the line through both, and a
// third pin is refused.
import ./chord { Marker }
import ./fan { Silk }
import ./paper { Pitch, Point, Time }
import ./slide { Slide }

part proofs/thread

// A chord may move a thread's two ends by an octave in all. Two markers that are close together
// could otherwise swing a long thread right out of its fan.
pub const most_tilt = 1200
pub const most_pins = 2

pub data Pin { marker: Marker, pitch: Pitch }

pub fn Pin.point(self) -> Point { Point { time: @marker.time, pitch: @pitch } }

// Each pin that a thread could have on this chord.
pub fn pins_of(marker: Marker) -> List<Pin> {
  claim every pin in result { pin.marker == marker }

  marker.pitches().map(pitch => Pin { marker, pitch })
}

pub type Thread {
  pub readonly silk: Silk,
  pub readonly drawn: Slide,  // Where its fan put it.
  pub readonly slide: Slide,  // Where it is now.
  pub readonly pins: List<Pin>,
}
  // It's one straight slide, which lasts from one guide to the other.
  claim @slide.start.time == @drawn.start.time and @slide.end.time == @drawn.end.time
  // At each marker that it's bound to, it passes through a note of that chord.
  claim every pin in @pins {
    pin.marker.has(pin.pitch) and @slide.passes_through(pin.marker.time, pin.pitch)
  }
  // If that chord is written, the note is in the written octave.
  claim every pin in @pins {
    if pin.marker.written is some(notes) {
      notes.has(pin.pitch)
    } else {
      pin.marker.chord.has(pin.pitch)
    }
  }
  // It's never bound to a chord that leaves its fan out.
  claim every pin in @pins { not pin.marker.left_out.has(@silk) }
  // It's bound to no more than two markers.
  claim @pins.size <= 2
  claim if @pins.size == 2 { @pins[0].marker.time != @pins[1].marker.time }
  // With one pin, it has turned about its farther end, unless the paper's edge stopped it.
  claim if @pins.size == 1 { is_turned_to(@pins[0].point(), @drawn, @slide) }
  // No chord spoils the drawing: a thread moves only if it's pinned, and then not far.
  claim if @pins.is_empty() { @slide == @drawn }
  claim tilt_between(@drawn, @slide) <= most_tilt

pub fn Thread.new(silk: Silk, drawn: Slide) -> Thread {
  Thread { silk, drawn, slide: drawn, pins: [] }
}

// How far its two ends have moved in all, in cents.
pub fn Thread.tilt(self) -> Int { tilt_between(@drawn, @slide) }

// Its tilt, less what the pulls of its pins allow. Gathering a thread never raises this, and
// letting go of a costly pin lowers it.
pub fn Thread.strain(self) -> Int { @tilt() - @allowance() }

pub fn Thread.allowance(self) -> Int {
  match @pins {
    [first, second] => first.marker.pull.cents + second.marker.pull.cents
    [only] => only.marker.pull.cents
    else => 0
  }
}

// How many of its pins are Tuttis'.
pub fn Thread.tutti_count(self) -> Int { @pins.count(pin => pin.marker.is_tutti()) }

fn tilt_between(a: Slide, b: Slide) -> Int {
  (a.start.pitch - b.start.pitch).abs() + (a.end.pitch - b.end.pitch).abs()
}

// Whether it passes the marker's moment, and is in a fan that plays that chord.
pub fn Thread.is_open_to(self, marker: Marker) -> Bool {
  @drawn.spans(marker.time) and marker.is_played_by(@silk)
}

// No line through the pin has less tilt than this, since no point moves further than the ends do.
pub fn Thread.least_tilt_for(self, pin: Pin) -> Int {
  claim every other: Thread {
    if other.drawn == @drawn and other.pins.has(pin) { result <= other.tilt() }
  }

  (start, end, time) = (@drawn.start, @drawn.end, pin.marker.time)
  gap = (start.pitch - pin.pitch) * (end.time - time)
    + (end.pitch - pin.pitch) * (time - start.time)
  prove every other: Thread {
    if other.drawn == @drawn and other.pins.has(pin) {
      gap.abs() / @drawn.duration() - 1 <= other.tilt()
    }
  } by {
    no_point_moves_further_than_the_ends(@drawn, other.slide, pin.point(), gap)
  }

  gap.abs() / @drawn.duration() - 1
}

pub fn Thread.pitch_on(self, marker: Marker) -> Pitch? {
  @pins.first_where(pin => pin.marker == marker)?.pitch
}

// Returns this thread with one more pin, or with its pin at that moment moved. It's none if the
// pitch isn't in the chord, the chord leaves its fan out, two other markers hold the thread, or the
// thread can't reach.
pub fn Thread.with_pin_added(self, pin: Pin) -> Thread? {
  claim if result is some(thread) {
    thread.silk == @silk and thread.drawn == @drawn and thread.pins.has(pin)
  }

  claim if result is some(thread) {
    every it in thread.pins { it == pin or @pins.has(it) }
  }

  claim if result is some(thread) {
    every it in @pins { it.marker.time == pin.marker.time or thread.pins.has(it) }
  }

  claim if result is some(thread) {
    thread.pins.size
      == @pins.size + if @pins.any(it => it.marker.time == pin.marker.time) { 0 } else { 1 }
  }

  // It's refused only for those reasons.
  claim if pin.marker.has(pin.pitch) and @has_room_for(pin) { result is not none }

  var kept: Pin? = none
  for other in @pins {
    if other.marker.time == pin.marker.time { continue }
    if kept is not none { return none }
    kept = other
  }

  @with_pins_replaced(pin, kept)
}

// Returns this thread with a new pin, and with none of its own but `kept`. It's none if the pitch
// isn't in the chord, the chord leaves its fan out, `kept` isn't one of its pins at another moment,
// or the thread can't reach.
pub fn Thread.with_pins_replaced(self, pin: Pin, kept: Pin?) -> Thread? {
  claim if pin.marker.has(pin.pitch) and @is_within_reach(pin, kept) { result is not none }

  if not (@is_open_to(pin.marker) and pin.marker.has(pin.pitch)) { return none }
  if kept is some(it) and (it.marker.time == pin.marker.time or not @pins.has(it)) { return none }

  slide = if kept is some(it) {
    try line_through(it.point(), pin.point(), @drawn)
  } else {
    turned_to(pin.point(), @drawn)
  }

  if tilt_between(@drawn, slide) > most_tilt { return none }

  Thread { ..self, slide, pins: if kept is some(it) { [it, pin] } else { [pin] } }
}

// It's like `with_pins_replaced`, but if that leaves a pin free, a Tutti that held the thread holds
// it again, on whichever of its notes takes the least tilt.
pub fn Thread.with_tutti_saved(self, pin: Pin, kept: Pin?) -> Thread? {
  claim if kept is not none or @tutti_count() == 0 { result == @with_pins_replaced(pin, kept) }
  claim (result is none) == (@with_pins_replaced(pin, kept) is none)
  claim if result is some(thread) {
    thread.silk == @silk
      and thread.drawn == @drawn
      and thread.pins.has(pin)
      and every it in thread.pins { it == pin or it == kept or @is_held_by_tutti(it.marker) }
  }

  moved = try @with_pins_replaced(pin, kept)
  if kept is not none { return moved }
  var best = moved
  for held in @pins {
    if not held.marker.is_tutti() or held.marker.time == pin.marker.time { continue }

    // The further a second pin is from this line, the more tilt it takes.
    for pitch in held.marker.pitches_beside(moved.slide.pitch_at(F64(held.marker.time))) {
      saved = moved.with_pins_replaced(Pin { marker: held.marker, pitch }, pin) else continue
      if saved.strain() < best.strain() { best = saved }
    }
  }

  best
}

pub spec fn Thread.is_held_by_tutti(self, marker: Marker) -> Bool {
  marker.is_tutti() and any pin in @pins { pin.marker == marker }
}

// Returns this thread with no pin but `kept`, or with none at all.
pub fn Thread.with_pins_let_go(self, kept: Pin?) -> Thread? {
  if kept is some(pin) { @with_pins_replaced(pin, none) } else { Thread(@silk, @drawn) }
}

// Whether the pin is within reach while the thread keeps its pins at other moments.
pub spec fn Thread.has_room_for(self, pin: Pin) -> Bool {
  others = @pins.filter(other => other.marker.time != pin.marker.time)
  others.size < 2 and @is_within_reach(pin, others.first())
}

// What reach means, with nothing rounded. The line through the pin and `kept`, or else through the
// pin and any other point at all, stays on the paper and takes less than an octave of tilt. Two
// cents are left for the rounding of the two ends. A fan that's left out reaches nothing.
spec fn Thread.is_within_reach(self, pin: Pin, kept: Pin?) -> Bool {
  if not @drawn.spans(pin.marker.time) or pin.marker.left_out.has(@silk) { return false }
  if kept is some(it) {
    @pins.has(it) and it.marker.time != pin.marker.time and fits(it.point(), pin.point(), @drawn)
  } else {
    any point: Point {
      point.time != pin.marker.time and fits(point, pin.point(), @drawn)
    }
  }
}

spec fn fits(a: Point, b: Point, drawn: Slide) -> Bool {
  opaque

  stays_on_paper(a, b, drawn) and exact_tilt(a, b, drawn) <= 1198 * (b.time - a.time).abs()
}

// The tilt of the true line through two points, times the time between them.
spec fn exact_tilt(a: Point, b: Point, drawn: Slide) -> Int {
  error(a, b, drawn.start.time, drawn.start.pitch).abs()
    + error(a, b, drawn.end.time, drawn.end.pitch).abs()
}

spec fn stays_on_paper(a: Point, b: Point, drawn: Slide) -> Bool {
  is_on_paper(a, b, drawn.start.time) and is_on_paper(a, b, drawn.end.time)
}

spec fn is_on_paper(a: Point, b: Point, time: Int) -> Bool {
  (low, high) = (error(a, b, time, 3600), error(a, b, time, 9600))
  min(low, high) <= 0 <= max(low, high)
}

// Either the farther end is where it was drawn, or that would have taken the nearer end past an
// edge. Then the nearer end is on that edge, and the farther one is within a cent of where it must
// be.
spec fn is_turned_to(point: Point, drawn: Slide, slide: Slide) -> Bool {
  (far, near) = far_and_near(drawn, point.time)
  (new_far, new_near) = far_and_near(slide, point.time)
  new_far == far
    or (is_overshot(new_near, far, point)
      and error(new_near, point, far.time, new_far.pitch).abs() < (point.time - near.time).abs())
}

// `edge` is at the top or the bottom of the paper, and the line from `far` to `point` goes past it.
spec fn is_overshot(edge: Point, far: Point, point: Point) -> Bool {
  excess = (point.pitch - edge.pitch) * (far.time - point.time).abs()
    + (point.pitch - far.pitch) * (edge.time - point.time).abs()

  (edge.pitch == 9600 and excess > 0) or (edge.pitch == 3600 and excess < 0)
}

// No other line on the paper through a thread's only pin has less tilt, but for rounding.
pub proof fn one_pin_takes_the_least_tilt(thread: Thread, other: Point) {
  spec (point, drawn) = (thread.pins[0].point(), thread.drawn)

  require thread.pins.size == 1 and other.time != point.time and stays_on_paper(other, point, drawn)

  claim (thread.tilt() - 2) * (point.time - other.time).abs() <= exact_tilt(other, point, drawn)

  turning_is_least(point, drawn, thread.slide, other)
}

// Unless the edge has stopped it, a line that misses the pin by a cent saves only four cents.
pub proof fn a_near_miss_saves_little(thread: Thread, other: Slide) {
  require thread.pins.size == 1
    and other.start.time == thread.drawn.start.time
    and other.end.time == thread.drawn.end.time
  require other.passes_through(thread.pins[0].marker.time, thread.pins[0].pitch)
  require far_and_near(thread.slide, thread.pins[0].marker.time).0
    == far_and_near(thread.drawn, thread.pins[0].marker.time).0
  claim thread.tilt() <= tilt_between(thread.drawn, other) + 4

  (drawn, slide, time) = (thread.drawn, thread.slide, thread.pins[0].marker.time)
  (before, after) = (time - drawn.start.time, drawn.end.time - time)
  (start, end) = (other.start.pitch - drawn.start.pitch, other.end.pitch - drawn.end.pitch)
  if before >= after {
    longer_lever_moves_least(slide.end.pitch - drawn.end.pitch, end, start, before, after)
  } else {
    longer_lever_moves_least(slide.start.pitch - drawn.start.pitch, start, end, after, before)
  }
}

// Of all the ways to meet one point, turning about the farther end moves the ends the least. If
// that would take the nearer end off the paper, it stops at the edge, and the thread turns there.
fn turned_to(point: Point, drawn: Slide) -> Slide {
  proved require drawn.spans(point.time)
  claim never panics
  claim result.start.time == drawn.start.time and result.end.time == drawn.end.time
  claim result.passes_through(point.time, point.pitch) and is_turned_to(point, drawn, result)
  claim every other: Point {
    if other.time != point.time and fits(other, point, drawn) {
      tilt_between(drawn, result) <= 1200
    }
  }

  (far, near) = far_and_near(drawn, point.time)
  wanted = extend(far, point, near.time)
  pivot = if Pitch.of(wanted) is none { Point.nearest(near.time, wanted) } else { far }
  proof if pivot != far {
    the_edge_is_in_the_way(point, far, near, wanted)
    the_farther_end_stays_on_paper(point, far, pivot, extend(pivot, point, far.time))
  }

  slide = line_through(pivot, point, drawn) else panic("the farther end only moves toward the note")
  prove every other: Point {
    if other.time != point.time and fits(other, point, drawn) { tilt_between(drawn, slide) <= 1200 }
  } by {
    turning_is_least(point, drawn, slide, other)
  }

  slide
}

// A slide's two ends. Halfway along, the start counts as the farther.
fn far_and_near(slide: Slide, time: Time) -> (Point, Point) {
  claim result == (slide.start, slide.end) or result == (slide.end, slide.start)
  claim (result.0.time - time).abs() >= (result.1.time - time).abs()

  (start, end) = (slide.start, slide.end)
  if 2 * time >= start.time + end.time { (start, end) } else { (end, start) }
}

// The line through two points, over the same time as `span`. It's none if it runs off the paper.
fn line_through(a: Point, b: Point, span: Slide) -> Slide? {
  require a.time != b.time and span.spans(a.time) and span.spans(b.time)
  claim if result is some(line) {
    line.start.time == span.start.time
      and line.end.time == span.end.time
      and line.passes_through(a.time, a.pitch)
      and line.passes_through(b.time, b.pitch)
  }

  claim if result is some(line) {
    line.start.pitch == extend(a, b, span.start.time)
      and line.end.pitch == extend(a, b, span.end.time)
  }

  claim if fits(a, b, span) { result is some(line) and tilt_between(span, line) <= 1200 }

  spec (first, last) = (extend(a, b, span.start.time), extend(a, b, span.end.time))
  proof rounding_still_fits(a, b, span, first, last)
  start = try Pitch.of(extend(a, b, span.start.time))
  end = try Pitch.of(extend(a, b, span.end.time))
  line = Slide {
    start: Point { ..span.start, pitch: start },
    end: Point { ..span.end, pitch: end },
  }

  proof rounding_stays_near(line, a, b, a)  // The rounded line still meets the first point.
  proof rounding_stays_near(line, a, b, b)  // It meets the second too.
  line
}

// The pitch of the line through two points at another time, in whole cents. It rounds the same way
// whichever point comes first, so a thread's place doesn't depend on the order of its pins.
fn extend(a: Point, b: Point, time: Time) -> Int {
  require a.time != b.time
  claim error(a, b, time, result).abs() < (b.time - a.time).abs()
  claim if time == a.time { result == a.pitch }

  (a.pitch * (b.time - time) + b.pitch * (time - a.time)) / (b.time - a.time)
}

// How far a pitch is from the true line through two points, times the time between them.
spec fn error(a: Point, b: Point, time: Int, pitch: Int) -> Int {
  (pitch - a.pitch) * (b.time - a.time) - (b.pitch - a.pitch) * (time - a.time)
}
