// A thread, and how it's tilted to meet a chord. The page's three rules are claims on its type.
//
// A straight line can be made to meet two points and no more. So a thread with one pin turns about
// its farther end, a thread with two is the line through both, and a third pin is refused.
import ./chord { Marker }
import ./fan { Silk }
import ./paper { Pitch, Point, Time }
import ./slide { Slide }

// A chord may move a thread's two ends by an octave in all. Two markers that are close together
// could otherwise swing a long thread right out of its fan.
pub const most_tilt = 1200
pub const most_pins = 2

pub data Pin { marker: Marker, pitch: Pitch }

pub fn Pin.point(self) -> Point { Point { time: @marker.time, pitch: @pitch } }

pub type Thread {
  pub readonly silk: Silk,
  pub readonly drawn: Slide,  // Where its fan put it.
  pub readonly slide: Slide,  // Where it is now.
  pub readonly pins: List<Pin>,
}
  // It's one straight slide, which lasts from one guide to the other.
  claim @slide.start.time == @drawn.start.time and @slide.end.time == @drawn.end.time
  // At each marker that it's bound to, it passes through a note of that chord.
  claim every pin in @pins {
    pin.marker.chord.has(pin.pitch) and @slide.passes_through(pin.marker.time, pin.pitch)
  }
  // It's bound to no more than two markers.
  claim @pins.size <= 2
  // No chord spoils the drawing: a thread moves only if it's pinned, and then not far.
  claim if @pins.is_empty() { @slide == @drawn }
  claim tilt_between(@drawn, @slide) <= most_tilt

pub fn Thread.new(silk: Silk, drawn: Slide) -> Thread {
  Thread { silk, drawn, slide: drawn, pins: [] }
}

// How far its two ends have moved in all, in cents.
pub fn Thread.tilt(self) -> Int { tilt_between(@drawn, @slide) }

fn tilt_between(a: Slide, b: Slide) -> Int {
  (a.start.pitch - b.start.pitch).abs() + (a.end.pitch - b.end.pitch).abs()
}

pub fn Thread.pitch_on(self, marker: Marker) -> Pitch? {
  @pins.first_where(pin => pin.marker == marker)?.pitch
}

// Returns this thread with one more pin, or with its pin at that moment moved. It's none if the
// pitch isn't in the chord, two other markers hold the thread, or the thread can't reach.
pub fn Thread.pinned(self, pin: Pin) -> Thread? {
  claim if result is some(thread) {
    thread.silk == @silk and thread.drawn == @drawn and thread.pins.has(pin)
  }

  claim if result is some(thread) {
    every it in thread.pins { it == pin or @pins.has(it) }
  }

  claim if result is some(thread) {
    every it in @pins { it.marker.time == pin.marker.time or thread.pins.has(it) }
  }

  others = @pins.filter(other => other.marker.time != pin.marker.time)
  if others.size == most_pins { return none }
  @repinned(pin, others.first())
}

// Returns this thread with a new pin, and with none of its own but `kept`. It's none if the pitch
// isn't in the chord, `kept` isn't one of its pins at another moment, or the thread can't reach.
pub fn Thread.repinned(self, pin: Pin, kept: Pin?) -> Thread? {
  if not (@drawn.spans(pin.marker.time) and pin.marker.chord.has(pin.pitch)) { return none }
  if kept is some(it) and (it.marker.time == pin.marker.time or not @pins.has(it)) { return none }

  pivot = kept?.point() else farther_end(@drawn, pin.marker.time)
  slide = try line_through(pivot, pin.point(), @drawn)
  if tilt_between(@drawn, slide) > most_tilt { return none }

  Thread { ..self, slide, pins: if kept is some(it) { [it, pin] } else { [pin] } }
}

// They're the same threads, and any pin that's new is this marker's.
pub spec fn has_only_added(after: [Thread], before: [Thread], marker: Marker) -> Bool {
  after.size == before.size and every at, thread in after {
    thread.silk == before[at].silk
      and thread.drawn == before[at].drawn
      and every pin in thread.pins { pin.marker == marker or before[at].pins.has(pin) }
  }
}

// Of all the ways to meet one point, turning about this end moves the ends the least.
fn farther_end(slide: Slide, time: Time) -> Point {
  if time - slide.start.time >= slide.end.time - time { slide.start } else { slide.end }
}

// The line through two points, over the same time as `span`. It's none if it runs off the paper.
fn line_through(a: Point, b: Point, span: Slide) -> Slide? {
  require a.time != b.time and span.spans(a.time) and span.spans(b.time)
  claim if result is some(line) {
    line.start.time == span.start.time
      and line.end.time == span.end.time
      and line.passes_through(a.time, a.pitch)
      and line.passes_through(b.time, b.pitch)
  }

  start = try Pitch.of(extend(a, b, span.start.time))
  end = try Pitch.of(extend(a, b, span.end.time))
  line = Slide {
    start: Point { ..span.start, pitch: start },
    end: Point { ..span.end, pitch: end },
  }

  proof rounding_stays_near(line, a, b, a)  // The rounded line still meets the first point.
  proof rounding_stays_near(line, a, b, b)  // It meets the second too.
  line
}

// The pitch of the line through two points at another time, in whole cents. It rounds the same way
// whichever point comes first, so a thread's place doesn't depend on the order of its pins.
fn extend(a: Point, b: Point, time: Time) -> Int {
  require a.time != b.time
  claim error(a, b, time, result).abs() <= (b.time - a.time).abs()

  (a.pitch * (b.time - time) + b.pitch * (time - a.time)) / (b.time - a.time)
}

// How far a pitch is from the true line through two points, times the time between them.
spec fn error(a: Point, b: Point, time: Int, pitch: Int) -> Int {
  (pitch - a.pitch) * (b.time - a.time) - (b.pitch - a.pitch) * (time - a.time)
}

// If both ends of a slide are within a cent of the true line, then so is all that's between them.
proof fn rounding_stays_near(line: Slide, a: Point, b: Point, point: Point) {
  require a.time != b.time and line.spans(point.time) and error(a, b, point.time, point.pitch) == 0
  require error(a, b, line.start.time, line.start.pitch).abs() <= (b.time - a.time).abs()
  require error(a, b, line.end.time, line.end.pitch).abs() <= (b.time - a.time).abs()
  claim line.passes_through(point.time, point.pitch)

  (before, after) = (point.time - line.start.time, line.end.time - point.time)
  at_start = error(a, b, line.start.time, line.start.pitch)
  at_end = error(a, b, line.end.time, line.end.pitch)
  miss = line.start.pitch * after + line.end.pitch * before - point.pitch * (before + after)

  // The miss at the point is an average of the errors at the two ends.
  prove miss * (b.time - a.time) == at_start * after + at_end * before
  average_is_small(miss, b.time - a.time, at_start, at_end, after, before)
}

proof fn average_is_small(total: Int, scale: Int, x: Int, y: Int, x_weight: Int, y_weight: Int) {
  require scale != 0 and x.abs() <= scale.abs() and y.abs() <= scale.abs()
  require x_weight >= 0 and y_weight >= 0 and total * scale == x * x_weight + y * y_weight
  claim total.abs() <= x_weight + y_weight
}
