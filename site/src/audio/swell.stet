// How a chord swells as it passes, while the threads that it leaves free draw back.
import math { pi }
import ../paper { Pitch, Time, hertz }
import ../score { marker_gap }
import ./music { Music, Part }
import ./timbre { treble_trim }

// The chord that's passing. Its strength rises from 0 to 1 at its marker, and falls again.
data Swell { time: Time = 0, strength: F64 = 0.0 }

fn swell_at(music: Music, position: F64) -> Swell {
  for time in music.chords_at {
    away = (position - F64(time)).abs() / F64(marker_gap)
    if away < 0.5 { return Swell { time, strength: (away * pi).cos() } }
  }

  Swell {}
}

// These are powers at a chord's marker, against a thread's usual one. A thread that's left free has
// the first. The whole chord has the second for each such thread, and the third for each it pins.
const drawn_back = 0.04
const chord_for_free = 1.6
const chord_for_pinned = 4.0

// The threads on one pitch of a chord, and the power that they usually have in all.
data Crowd { size: F64 = 0.0, power: F64 = 0.0 }

// How loudly each part plays at this position, against its usual level.
//
// A thread meets its note only for an instant. So that the chord is heard, its own threads play
// out as it passes, and the others draw back without ever falling silent. Its notes make up for
// those, and are as strong as each other, however many threads each has. A fan that it leaves out
// takes no notice.
pub fn weights_at(music: Music, position: F64) -> List<F64> {
  claim result.size == music.parts.size

  swell = swell_at(music, position)
  var weights = List.filled(music.parts.size, 1.0), crowds = Map<Pitch, Crowd>(), notes_power = 0.0
  for part in music.parts {
    if not heeds(part, swell, position) { continue }
    usual = treble_trim(hertz(part.slide.pitch_at(position))).powi(2)
    if note_at(part, swell.time) is some(pitch) {
      edit crowd = crowds.get_or_insert(pitch, Crowd {})
      crowd.size += 1.0
      crowd.power += usual
      notes_power += usual * chord_for_pinned
    } else {
      notes_power += usual * (chord_for_free - drawn_back)
    }
  }

  // Before the chord's threads have begun, or once they've ended, there's nobody to make way for.
  if crowds.is_empty() { return weights }

  // Each note is as strong as this many threads would usually be.
  threads_worth = notes_power / crowds.values().sum(crowd => crowd.power / crowd.size)
  for at, part in music.parts {
    if not heeds(part, swell, position) { continue }
    power = note_at(part, swell.time).map(it => threads_worth / crowds[it].size) else drawn_back

    // Fading between powers, and not levels, leaves no dip on the way.
    weights[at] = (1.0 + swell.strength * (power - 1.0)).sqrt()
  }

  weights
}

fn heeds(part: Part, swell: Swell, position: F64) -> Bool {
  swell.strength > 0.0 and part.slide.is_sounding(position) and not part.left_out_at.has(swell.time)
}

fn note_at(part: Part, time: Time) -> Pitch? {
  part.accents.first_where(it => it.time == time)?.pitch
}
