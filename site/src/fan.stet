// A fan is a number of threads that are stretched between two guide lines.
import json { Json }
import ./paper { Point, highest, last_tick, lowest }
import ./slide { Slide }

pub const fewest_threads = 2
pub const most_threads = 48
pub type ThreadCount = Int where fewest_threads <= it <= most_threads

// Each fan of a score has a silk of its own, which is both its color and its name.
pub table Silk | label: Str | color: Literal {
  gold         | "Gold"     | "#f5c26b"
  teal         | "Teal"     | "#5fd6c8"
  coral        | "Coral"    | "#ff8f78"
  violet       | "Violet"   | "#b7a0ff"
  sky          | "Sky"      | "#78b8ff"
  rose         | "Rose"     | "#ff94c6"
  moss         | "Moss"     | "#b3dc7c"
  pearl        | "Pearl"    | "#e9e4da"
}

// The part of the orchestra that plays a fan.
pub table Section | label: Str {
  strings         | "Strings"
  horns           | "Horns"
  flutes          | "Flutes"
  choir           | "Choir"
}

pub Silk is Json
pub Section is Json

pub data Guide is Json { from: Point, to: Point }

// The point that's `step` of `steps` equal steps along the guide.
fn Guide.along(self, step: Int, steps: Int) -> Point {
  claim if 0 <= step <= steps { @has_mark(result, step, steps) }

  Point.nearest(
    @from.time + (@to.time - @from.time) * step / steps,
    @from.pitch + (@to.pitch - @from.pitch) * step / steps,
  )
}

// Whether the point is less than a tick and less than a cent from the true mark. Both sides are
// multiplied by `steps`, so that nothing is rounded.
spec fn Guide.has_mark(self, point: Point, step: Int, steps: Int) -> Bool {
  (point.time * steps - @from.time * (steps - step) - @to.time * step).abs() < steps
    and (point.pitch * steps - @from.pitch * (steps - step) - @to.pitch * step).abs() < steps
}

pub data Fan is Json {
  key silk: Silk,
  first: Guide,
  second: Guide,
  count: ThreadCount,
  section: Section = :strings,
}

// Both guides are marked at even steps, and each mark is joined to its partner on the other guide.
pub fn Fan.slides(self) -> List<Slide> {
  claim result.size == @count
  claim every step, slide in result { @is_on_guides(slide, step) }

  // The outermost threads end exactly where the guides do.
  claim result[0].joins(@first.from, @second.from)
    and result[@count - 1].joins(@first.to, @second.to)

  steps = @count - 1
  List.filled_by(
    @count,
    step => Slide.between(@first.along(step, steps), @second.along(step, steps)),
  )
}

// Whether the slide joins the marks that are `step` steps along the two guides.
pub spec fn Fan.is_on_guides(self, slide: Slide, step: Int) -> Bool {
  any a: Point {
    any b: Point {
      @first.has_mark(a, step, @count - 1)
        and @second.has_mark(b, step, @count - 1)
        and slide.joins(a, b)
    }
  }
}

// Joins the guides the other way round.
pub fn Fan.twisted(self) -> Fan {
  Fan { ..self, second: Guide { from: @second.to, to: @second.from } }
}

// What a fan can be held by: an end of a guide, or the whole of it.
pub table Grip | label: Str {
  first_from   | "Start of the first guide"
  first_to     | "End of the first guide"
  second_from  | "Start of the second guide"
  second_to    | "End of the second guide"
  whole        | "Move the whole fan"
}

pub fn Fan.point_of(self, grip: Grip) -> Point {
  match grip {
    :first_from => @first.from
    :first_to => @first.to
    :second_from => @second.from
    :second_to => @second.to
    :whole => Point.nearest(@corners().sum(it => it.time) / 4, @corners().sum(it => it.pitch) / 4)
  }
}

fn Fan.corners(self) -> List<Point> { [@first.from, @first.to, @second.from, @second.to] }

// Moves a grip by some ticks and cents, as far as the paper allows.
pub fn Fan.moved(self, grip: Grip, ticks: Int, cents: Int) -> Fan {
  var fan = self
  match grip {
    :first_from => fan.first.from = shifted(@first.from, ticks, cents)
    :first_to => fan.first.to = shifted(@first.to, ticks, cents)
    :second_from => fan.second.from = shifted(@second.from, ticks, cents)
    :second_to => fan.second.to = shifted(@second.to, ticks, cents)
    :whole => return @carried(ticks, cents)
  }

  fan
}

// The whole fan stops when any corner reaches an edge, so that it keeps its shape.
fn Fan.carried(self, ticks: Int, cents: Int) -> Fan {
  var across = ticks, up = cents
  for corner in @corners() {
    across = across.clamp(-corner.time, last_tick - corner.time)
    up = up.clamp(lowest - corner.pitch, highest - corner.pitch)
  }

  Fan {
    ..self,
    first: Guide { from: shifted(@first.from, across, up), to: shifted(@first.to, across, up) },
    second: Guide { from: shifted(@second.from, across, up), to: shifted(@second.to, across, up) },
  }
}

fn shifted(point: Point, ticks: Int, cents: Int) -> Point {
  Point.nearest(point.time + ticks, point.pitch + cents)
}
