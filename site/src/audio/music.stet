// A woven score, in the form that the synthesizer plays.
import math { pi }
import ../fan { Section, Silk, most_threads }
import ../paper { Pitch, Point, Time, hertz }
import ../score { Length, Score, marker_gap }
import ../slide { Slide }
import ../thread { Thread }
import ../weave { pitches_on }
import ./chimes { Strike }
import ./timbre { treble_trim }

// Each thread has its own seat in the orchestra, so an edit doesn't hand it to another player.
pub const seats: Int = Silk.all.size * most_threads

// How much louder a part plays as the chord at this time passes.
pub data Accent { time: Time, weight: F64 }

pub data Part { seat: Int, section: Section, slide: Slide, pan: F64, accents: List<Accent> }

pub data Music {
  parts: List<Part> = [],
  chords_at: List<Time> = [],
  strikes: List<Strike> = [],
  length: Length = :easy,
}

pub fn arrange(score: Score, threads: [Thread], bells: [Point]) -> Music {
  var crowds = Map<Point, Int>()
  for thread in threads {
    for pin in thread.pins { crowds.get_or_insert(pin.point(), 0) += 1 }
  }

  var music = Music { strikes: bells.map(bell_at), length: score.length }
  for fan in score.fans {
    for at, thread in threads.filter(it => it.silk == fan.silk) {
      music.parts.push(Part {
        seat: Int(fan.silk) * most_threads + at,
        section: fan.section,
        slide: thread.slide,
        pan: 1.5 * F64(at) / F64(fan.count - 1) - 0.75,
        accents: thread.pins.map(pin => accent(pin.marker.time, crowds[pin.point()])),
      })
    }
  }

  for marker in score.markers {
    pitches = pitches_on(threads, marker)
    if not pitches.is_empty() { music.chords_at.push(marker.time) }
    if score.chords_ring { music.strikes.extend(ringing_chord(marker.time, pitches)) }
  }

  music
}

// A note that has one thread has to be heard beside another that has a dozen.
fn accent(time: Time, threads_on_note: Int) -> Accent {
  Accent { time, weight: 2.0 / F64(threads_on_note).pow(0.35) }
}

fn ringing_chord(time: Time, pitches: [Pitch]) -> List<Strike> {
  level = 0.2 / F64(max(pitches.size, 3)).sqrt()
  pitches.map(pitch => Strike {
    time,
    pitch,
    kind: :chord_note,
    level: level * treble_trim(hertz(F64(pitch))),
    pan: 0.5 * F64(pitch).sin(),
  })
}

fn bell_at(point: Point) -> Strike {
  Strike {
    time: point.time,
    pitch: point.pitch,
    kind: :bell,
    level: 0.05,
    pan: 0.8 * F64(point.time).sin(),
  }
}

// The chord that's passing. Its strength rises from 0 to 1 at its marker, and falls again.
pub data Swell { time: Time = 0, strength: F64 = 0.0 }

pub fn Music.swell_at(self, position: F64) -> Swell {
  for time in @chords_at {
    away = (position - F64(time)).abs() / F64(marker_gap)
    if away < 0.5 { return Swell { time, strength: (away * pi).cos() } }
  }

  Swell {}
}

// A thread meets its note only for an instant. So that the chord is heard, its own threads play
// out as it passes, and the others draw back without ever falling silent.
pub fn Part.weight(self, swell: Swell) -> F64 {
  at_marker = @accents.first_where(it => it.time == swell.time)?.weight else 0.2
  1.0 + swell.strength * (at_marker - 1.0)
}
