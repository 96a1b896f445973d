// A woven score, in the form that the synthesizer plays.
import math { pi }
import ../fan { Fan, Section, Silk, most_threads }
import ../paper { Pitch, Point, Time, hertz }
import ../score { Length, Score, marker_gap }
import ../slide { Slide }
import ../thread { Thread }
import ../weaving/stretch { are_the_fans_threads, threads_of }
import ../weaving/weave { pitches_on, weave }
import ./chimes { Strike }
import ./timbre { treble_trim }

// Each thread has its own seat in the orchestra, so an edit doesn't hand it to another player.
pub const seats: Int = Silk.all.size * most_threads

pub data Part {
  seat: Int,
  section: Section,
  slide: Slide,
  pan: F64,
  accents: List<Point>,     // Where it's pinned.
  left_out_at: List<Time>,  // The moments of the chords that leave its fan out.
}

pub data Music {
  parts: List<Part> = [],
  chords_at: List<Time> = [],
  strikes: List<Strike> = [],
  length: Length = :easy,
}

pub fn arrange(score: Score, threads: [Thread], bells: [Point]) -> Music {
  claim if are_the_fans_threads(threads, score.fans) {
    plays_each_once(result.parts, threads, score.fans)
  }

  // The bells that ring are the ones that are shown.
  claim result.strikes
      .filter(it => it.kind == :bell)
      .map(it => Point { time: it.time, pitch: it.pitch })
    == bells

  var music = Music {
    parts: parts_for(score, threads),
    strikes: bells.map(bell_at),
    length: score.length,
  }

  for marker in score.markers {
    pitches = pitches_on(threads, marker)
    if not pitches.is_empty() { music.chords_at.push(marker.time) }
    if score.chords_ring { music.strikes.extend(ringing_chord(marker.time, pitches)) }
  }

  music
}

// What `arrange` asks of its threads is true of every woven score.
pub proof fn a_woven_score_is_played_as_shown(score: Score, bells: [Point]) {
  claim if weave(score) returns threads {
    if arrange(score, threads, bells) returns music {
      plays_each_once(music.parts, threads, score.fans)
    }
  }
}

// There's one part for each thread, and no two of them have to share a voice.
spec fn plays_each_once(parts: [Part], threads: [Thread], fans: [Fan]) -> Bool {
  parts.size == threads.size
    and (every at, part in parts { plays(part, threads[at], fans) })
    and have_their_own_seats(parts)
}

spec fn plays(part: Part, thread: Thread, fans: [Fan]) -> Bool {
  part.slide == thread.slide
    and part.accents.map(it => it.time) == thread.pins.map(pin => pin.marker.time)
    and any fan in fans { fan.silk == thread.silk and fan.section == part.section }
}

pub spec fn have_their_own_seats(parts: [Part]) -> Bool {
  every i in 0..parts.size {
    0 <= parts[i].seat < seats and every j in 0..i { parts[i].seat != parts[j].seat }
  }
}

fn parts_for(score: Score, threads: [Thread]) -> List<Part> {
  claim if are_the_fans_threads(threads, score.fans) {
    plays_each_once(result, threads, score.fans)
  }

  var parts = List<Part>()
  for done, fan in score.fans {
    invariant if are_the_fans_threads(threads, score.fans) {
      plays_each_once(parts, score.fans[..done].flat_map(it => threads_of(threads, it)), score.fans)
        and every part in parts {
          any it in score.fans[..done] { part.seat / most_threads == Int(it.silk) }
        }
    }

    left_out_at = score.markers.filter(it => not it.is_played_by(fan.silk)).map(it => it.time)
    parts.append(parts_of_fan(fan, threads_of(threads, fan), left_out_at))
  }

  parts
}

fn parts_of_fan(fan: Fan, threads: [Thread], left_out_at: [Time]) -> List<Part> {
  claim result.size == threads.size
  claim every at, part in result {
    part.seat == Int(fan.silk) * most_threads + at
      and part.section == fan.section
      and part.slide == threads[at].slide
      and part.accents.map(it => it.time) == threads[at].pins.map(pin => pin.marker.time)
  }

  List.filled_by(threads.size, at => Part {
    seat: Int(fan.silk) * most_threads + at,
    section: fan.section,
    slide: threads[at].slide,
    pan: 1.5 * F64(at) / F64(fan.count - 1) - 0.75,
    accents: threads[at].pins.map(pin => pin.point()),
    left_out_at: left_out_at.list(),
  })
}

fn ringing_chord(time: Time, pitches: [Pitch]) -> List<Strike> {
  level = 0.2 / F64(max(pitches.size, 3)).sqrt()
  pitches.map(pitch => Strike {
    time,
    pitch,
    kind: :chord_note,
    level: level * treble_trim(hertz(F64(pitch))),
    pan: 0.5 * F64(pitch).sin(),
  })
}

fn bell_at(point: Point) -> Strike {
  Strike {
    time: point.time,
    pitch: point.pitch,
    kind: :bell,
    level: 0.05,
    pan: 0.8 * F64(point.time).sin(),
  }
}

// The chord that's passing. Its strength rises from 0 to 1 at its marker, and falls again.
data Swell { time: Time = 0, strength: F64 = 0.0 }

fn Music.swell_at(self, position: F64) -> Swell {
  for time in @chords_at {
    away = (position - F64(time)).abs() / F64(marker_gap)
    if away < 0.5 { return Swell { time, strength: (away * pi).cos() } }
  }

  Swell {}
}

// These are powers at a chord's marker, against a thread's usual one. A thread that's left free has
// the first. The whole chord has the second for each such thread, and the third for each it pins.
const drawn_back = 0.04
const chord_for_free = 1.6
const chord_for_pinned = 4.0

// The threads on one pitch of a chord, and the power that they usually have in all.
data Crowd { size: F64 = 0.0, power: F64 = 0.0 }

// How loudly each part plays at this position, against its usual level.
//
// A thread meets its note only for an instant. So that the chord is heard, its own threads play
// out as it passes, and the others draw back without ever falling silent. Its notes make up for
// those, and are as strong as each other, however many threads each has. A fan that it leaves out
// takes no notice.
pub fn Music.weights_at(self, position: F64) -> List<F64> {
  claim result.size == @parts.size

  swell = @swell_at(position)
  var weights = List.filled(@parts.size, 1.0), crowds = Map<Pitch, Crowd>(), notes_power = 0.0
  for part in @parts {
    if not part.heeds(swell, position) { continue }
    usual = treble_trim(hertz(part.slide.pitch_at(position))).powi(2)
    if part.note_at(swell.time) is some(pitch) {
      edit crowd = crowds.get_or_insert(pitch, Crowd {})
      crowd.size += 1.0
      crowd.power += usual
      notes_power += usual * chord_for_pinned
    } else {
      notes_power += usual * (chord_for_free - drawn_back)
    }
  }

  // Before the chord's threads have begun, or once they've ended, there's nobody to make way for.
  if crowds.is_empty() { return weights }

  // Each note is as strong as this many threads would usually be.
  threads_worth = notes_power / crowds.values().sum(crowd => crowd.power / crowd.size)
  for at, part in @parts {
    if not part.heeds(swell, position) { continue }
    power = part.note_at(swell.time).map(it => threads_worth / crowds[it].size) else drawn_back

    // Fading between powers, and not levels, leaves no dip on the way.
    weights[at] = (1.0 + swell.strength * (power - 1.0)).sqrt()
  }

  weights
}

fn Part.heeds(self, swell: Swell, position: F64) -> Bool {
  swell.strength > 0.0 and @slide.is_sounding(position) and not @left_out_at.has(swell.time)
}

fn Part.note_at(self, time: Time) -> Pitch? { @accents.first_where(it => it.time == time)?.pitch }
