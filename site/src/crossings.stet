// Finds where threads cross, and picks the crossings that ring.
import ./paper { Point, last_tick }
import ./score { Score }
import ./slide { Slide }
import ./thread { Thread }

// Threads that stay within this many cents of each other only touch, or lie together.
const touching = 2.0

pub fn crossing(a: Slide, b: Slide) -> Point? {
  (from, to) = (F64(max(a.start.time, b.start.time)), F64(min(a.end.time, b.end.time)))
  if from >= to { return none }

  (before, after) = (a.pitch_at(from) - b.pitch_at(from), a.pitch_at(to) - b.pitch_at(to))
  if min(before, after) > -touching or max(before, after) < touching { return none }

  time = from + (to - from) * before / (before - after)
  Point.nearest(time.round().to_int_clamped(), a.pitch_at(time).round().to_int_clamped())
}

// A few fans can cross thousands of times, which would be a roar. So the score is cut into short
// spells, and one crossing rings in each. They're in order of time.
pub fn bells(score: Score, threads: [Thread]) -> List<Point> {
  spells = score.bells.per_second * score.length.seconds
  if spells == 0 { return [] }

  var chosen = List<Point?>.filled(spells, none)
  for at, thread in threads {
    for other in threads[..at] {
      point = crossing(thread.slide, other.slide) else continue
      spell = point.time * spells / (last_tick + 1)
      if chosen[spell] is some(rival) and scatter(rival) <= scatter(point) { continue }
      chosen[spell] = point
    }
  }

  chosen.filter_map(point => point)
}

// An order that has no pattern, so that the bells fall as wind chimes do, and not on a beat.
fn scatter(point: Point) -> Int { (point.time * 7919 + point.pitch * 104_729) % 1009 }
