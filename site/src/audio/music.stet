// A woven score, in the form that the synthesizer plays.
import ../fan { Fan, Section, Silk, most_threads }
import ../paper { Pitch, Point, Time, hertz }
import ../score { Length, Score }
import ../slide { Slide }
import ../thread { Thread }
import ../weaving/stretch { are_the_fans_threads, threads_of }
import ../weaving/weave { pitches_on, weave }
import ./chimes { Strike }
import ./timbre { treble_trim }

// Each thread has its own seat in the orchestra, so an edit doesn't hand it to another player.
pub const seats: Int = Silk.all.size * most_threads

pub data Part {
  seat: Int,
  section: Section,
  slide: Slide,
  pan: F64,
  accents: List<Point>,     // Where it's pinned.
  left_out_at: List<Time>,  // The moments of the chords that leave its fan out.
}

pub data Music {
  parts: List<Part> = [],
  chords_at: List<Time> = [],
  strikes: List<Strike> = [],
  length: Length = :easy,
}

pub fn arrange(score: Score, threads: [Thread], bells: [Point]) -> Music {
  claim if are_the_fans_threads(threads, score.fans) {
    plays_each_once(result.parts, threads, score.fans)
  }

  // The bells that ring are the ones that are shown.
  claim result.strikes
      .filter(it => it.kind == :bell)
      .map(it => Point { time: it.time, pitch: it.pitch })
    == bells

  var music = Music {
    parts: parts_for(score, threads),
    strikes: bells.map(bell_at),
    length: score.length,
  }

  for marker in score.markers {
    pitches = pitches_on(threads, marker)
    if not pitches.is_empty() { music.chords_at.push(marker.time) }
    if score.chords_ring { music.strikes.extend(ringing_chord(marker.time, pitches)) }
  }

  music
}

// What `arrange` asks of its threads is true of every woven score.
pub proof fn a_woven_score_is_played_as_shown(score: Score, bells: [Point]) {
  claim if weave(score) returns threads {
    if arrange(score, threads, bells) returns music {
      plays_each_once(music.parts, threads, score.fans)
    }
  }
}

// There's one part for each thread, and no two of them have to share a voice.
spec fn plays_each_once(parts: [Part], threads: [Thread], fans: [Fan]) -> Bool {
  parts.size == threads.size
    and (every at, part in parts { plays(part, threads[at], fans) })
    and have_their_own_seats(parts)
}

spec fn plays(part: Part, thread: Thread, fans: [Fan]) -> Bool {
  part.slide == thread.slide
    and part.accents.map(it => it.time) == thread.pins.map(pin => pin.marker.time)
    and any fan in fans { fan.silk == thread.silk and fan.section == part.section }
}

pub spec fn have_their_own_seats(parts: [Part]) -> Bool {
  every i in 0..parts.size {
    0 <= parts[i].seat < seats and every j in 0..i { parts[i].seat != parts[j].seat }
  }
}

fn parts_for(score: Score, threads: [Thread]) -> List<Part> {
  claim if are_the_fans_threads(threads, score.fans) {
    plays_each_once(result, threads, score.fans)
  }

  var parts = List<Part>()
  for done, fan in score.fans {
    invariant if are_the_fans_threads(threads, score.fans) {
      plays_each_once(parts, score.fans[..done].flat_map(it => threads_of(threads, it)), score.fans)
        and every part in parts {
          any it in score.fans[..done] { part.seat / most_threads == Int(it.silk) }
        }
    }

    left_out_at = score.markers.filter(it => not it.is_played_by(fan.silk)).map(it => it.time)
    parts.append(parts_of_fan(fan, threads_of(threads, fan), left_out_at))
  }

  parts
}

fn parts_of_fan(fan: Fan, threads: [Thread], left_out_at: [Time]) -> List<Part> {
  claim result.size == threads.size
  claim every at, part in result {
    part.seat == Int(fan.silk) * most_threads + at
      and part.section == fan.section
      and part.slide == threads[at].slide
      and part.accents.map(it => it.time) == threads[at].pins.map(pin => pin.marker.time)
  }

  List.filled_by(threads.size, at => Part {
    seat: Int(fan.silk) * most_threads + at,
    section: fan.section,
    slide: threads[at].slide,
    pan: 1.5 * F64(at) / F64(fan.count - 1) - 0.75,
    accents: threads[at].pins.map(pin => pin.point()),
    left_out_at: left_out_at.list(),
  })
}

fn ringing_chord(time: Time, pitches: [Pitch]) -> List<Strike> {
  level = 0.2 / F64(max(pitches.size, 3)).sqrt()
  pitches.map(pitch => Strike {
    time,
    pitch,
    kind: :chord_note,
    level: level * treble_trim(hertz(F64(pitch))),
    pan: 0.5 * F64(pitch).sin(),
  })
}

fn bell_at(point: Point) -> Strike {
  Strike {
    time: point.time,
    pitch: point.pitch,
    kind: :bell,
    level: 0.05,
    pan: 0.8 * F64(point.time).sin(),
  }
}
