// A woven score, in the form that the synthesizer plays.
import math { pi }
import ../fan { Section, Silk, most_threads }
import ../paper { Point, Time }
import ../score { Length, Score, marker_gap }
import ../slide { Slide }
import ../thread { Thread }
import ./chimes { Strike }

// Each thread has its own seat in the orchestra, so an edit doesn't hand it to another player.
pub const seats: Int = Silk.all.size * most_threads

pub data Part { seat: Int, section: Section, slide: Slide, pan: F64, pinned_at: List<Time> }

pub data Music {
  parts: List<Part> = [],
  chords_at: List<Time> = [],
  strikes: List<Strike> = [],
  length: Length = :easy,
}

pub fn arrange(score: Score, threads: [Thread], bells: [Point]) -> Music {
  var parts = List<Part>()
  for fan in score.fans {
    for at, thread in threads.filter(it => it.silk == fan.silk) {
      parts.push(Part {
        seat: Int(fan.silk) * most_threads + at,
        section: fan.section,
        slide: thread.slide,
        pan: 1.5 * F64(at) / F64(fan.count - 1) - 0.75,
        pinned_at: thread.pins.map(pin => pin.marker.time),
      })
    }
  }

  times = score.markers.map(marker => marker.time)
  chords_at = times.filter(time => parts.any(part => part.pinned_at.has(time)))
  Music { parts, chords_at, strikes: bells.map(bell_at), length: score.length }
}

fn bell_at(point: Point) -> Strike {
  Strike {
    time: point.time,
    pitch: point.pitch,
    kind: :bell,
    level: 0.05,
    pan: 0.8 * F64(point.time).sin(),
  }
}

// The chord that's passing. Its strength rises from 0 to 1 at its marker, and falls again.
pub data Swell { time: Time = 0, strength: F64 = 0.0 }

pub fn Music.swell_at(self, position: F64) -> Swell {
  for time in @chords_at {
    away = (position - F64(time)).abs() / F64(marker_gap)
    if away < 0.5 { return Swell { time, strength: (away * pi).cos() } }
  }

  Swell {}
}

// A thread meets its note only for an instant. So that the chord is heard, its own threads play
// out as it passes, and the others draw back without ever falling silent.
pub fn Part.weight(self, swell: Swell) -> F64 {
  1.0 + swell.strength * if @pinned_at.has(swell.time) { 0.5 } else { -0.8 }
}
