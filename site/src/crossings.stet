// Finds where threads cross, and picks the crossings that ring.
import ./paper { Point, last_tick }
import ./score { Score }
import ./slide { Slide, keeps_one_rate, runs_from_end_to_end, stays_on_the_paper }
import ./thread { Thread }

part proofs/crossings

// Threads that stay within this many cents of each other only touch, or lie together.
const touching = 2.0

pub fn crossing(a: Slide, b: Slide) -> Point? {
  claim if result is some(point) { is_on(a, point) and is_on(b, point) }
  claim (result is not none) == change_places(a, b)

  (from, to) = (F64(max(a.start.time, b.start.time)), F64(min(a.end.time, b.end.time)))
  if from >= to { return none }

  proof gap_keeps_one_rate(a, b, from, to)
  (before, after) = (a.pitch_at(from) - b.pitch_at(from), a.pitch_at(to) - b.pitch_at(to))
  if min(before, after) > -touching or max(before, after) < touching { return none }

  time = time_of_zero(from, to, before, after)
  proof slides_meet(a, b, from, to, time)
  proof stays_on_the_paper(a, time)
  point = nearest_point(time, a.pitch_at(time))
  proof rounding_stays_on_both(a, b, time, point)
  point
}

// When a gap that changes steadily from `before` to `after` is 0.
fn time_of_zero(from: F64, to: F64, before: F64, after: F64) -> F64 {
  proved require 0.0 <= from and to - from >= 0.99 and to <= 30_000.0
  proved require (2.0 <= before <= 6001.0 and -6001.0 <= after <= -2.0)
    or (2.0 <= after <= 6001.0 and -6001.0 <= before <= -2.0)
  claim from <= result <= to
  claim (before * (to - result) + after * (result - from)).abs() <= 1e-4

  from + (to - from) * before / (before - after)
}

fn nearest_point(time: F64, pitch: F64) -> Point {
  proved require 0.0 <= time <= 30_000.0 and 3599.9 <= pitch <= 9600.1
  claim (F64(result.time) - time).abs() <= 0.5001 and (F64(result.pitch) - pitch).abs() <= 0.5001

  (tick, cent) = (time.round().to_int_clamped(), pitch.round().to_int_clamped())
  prove (F64(tick) - time).abs() <= 0.5001 and (F64(cent) - pitch).abs() <= 0.5001
  prove 0 <= tick <= 30_000 and 3600 <= cent <= 9600
  Point.nearest(tick, cent)
}

// The point is on the slide, but for its time and pitch being rounded to a tick and a cent.
spec fn is_on(slide: Slide, point: Point) -> Bool {
  slide.spans(point.time)
    and (slide.pitch_at(F64(point.time)) - F64(point.pitch)).abs() <= 1.0 + slide.slope().abs()
}

// While both are sounding, one starts at least two cents above the other, and ends that far below.
spec fn change_places(a: Slide, b: Slide) -> Bool {
  (from, to) = (max(a.start.time, b.start.time), min(a.end.time, b.end.time))
  (before, after) = (gap(a, b, F64(from)), gap(a, b, F64(to)))
  from < to and ((before >= 2.0 and after <= -2.0) or (before <= -2.0 and after >= 2.0))
}

spec fn gap(a: Slide, b: Slide, time: F64) -> F64 { a.pitch_at(time) - b.pitch_at(time) }

// A few fans can cross thousands of times, which would be a roar. So the score is cut into short
// spells, and one crossing rings in each. They're in order of time.
pub fn bells(score: Score, threads: [Thread]) -> List<Point> {
  // Each bell lies where two threads cross.
  claim every bell in result { is_a_crossing(threads, bell) }

  // Each spell that has a crossing has one bell, and no more.
  spec count = score.bells.per_second * score.length.seconds
  claim result.size <= count
  claim every later in 0..result.size {
    every earlier in 0..later {
      spell_of(result[earlier], count) < spell_of(result[later], count)
    }
  }

  claim every i in 0..threads.size {
    every j in 0..i {
      if count > 0 and crossing(threads[i].slide, threads[j].slide) is some(point) {
        any bell in result { spell_of(bell, count) == spell_of(point, count) }
      }
    }
  }

  spells = score.bells.per_second * score.length.seconds
  if spells == 0 { return [] }

  var chosen = List<Point?>.filled(spells, none)
  for at, thread in threads {
    invariant holds_crossings(chosen, threads) and chosen.size == spells

    for before, other in threads[..at] {
      // A bell is only ever replaced by another crossing in the same spell.
      invariant holds_crossings(chosen, threads)
        and chosen.size == spells
        and (every i in 0..at {
          every j in 0..i { is_heard(chosen, threads[i], threads[j]) }
        })
        and every j in 0..before { is_heard(chosen, thread, threads[j]) }

      point = crossing(thread.slide, other.slide) else continue
      spell = spell_of(point, spells)
      if chosen[spell] is some(rival) and scatter(rival) <= scatter(point) { continue }
      chosen[spell] = point
    }
  }

  chosen.filter_map(point => point)
}

fn spell_of(point: Point, spells: Int) -> Int {
  // The spells are of equal length, and cover every tick.
  claim if spells > 0 {
    result * 30_001 <= point.time * spells < (result + 1) * 30_001
  }

  point.time * spells / (last_tick + 1)
}

spec fn is_a_crossing(threads: [Thread], point: Point) -> Bool {
  any a in threads {
    any b in threads {
      change_places(a.slide, b.slide) and is_on(a.slide, point) and is_on(b.slide, point)
    }
  }
}

spec fn holds_crossings(chosen: [Point?], threads: [Thread]) -> Bool {
  every spell, bell in chosen {
    if bell is some(point) {
      spell_of(point, chosen.size) == spell and is_a_crossing(threads, point)
    }
  }
}

spec fn is_heard(chosen: [Point?], a: Thread, b: Thread) -> Bool {
  point = crossing(a.slide, b.slide) else return true
  spell = spell_of(point, chosen.size)
  0 <= spell < chosen.size and chosen[spell] is not none
}

// An order that has no pattern, so that the bells fall as wind chimes do, and not on a beat.
fn scatter(point: Point) -> Int { (point.time * 7919 + point.pitch * 104_729) % 1009 }
