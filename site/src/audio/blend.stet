// Keeps players who are on one pitch from cancelling each other.
//
// Two sines add up to anything from nothing to twice either, as their phases happen to fall. That
// averages out when they're far apart, but in unison it lasts. So each player listens to the sines
// around its own, and plays louder or softer until together they have the power of them all. No
// pitch or phase is touched, and nobody stops playing.
import math { tau }
import ./chimes { Chimes }
import ./music { seats }
import ./timbre { harmonics_start, low_harmonics, make_harmonics, wave_size }
import ./voice { Sine, Voice, ear_gains }

// The spectrum is cut into overlapping bands, this far apart. Sines that share no band beat too
// quickly to be heard as a change of level.
const band_hertz = 5.0
const band_count = 800

// The limits of a player's gain.
const softest = 0.25
const loudest = 4.0

// How often the players listen.
const round_seconds = 0.008

// A voice is slow to change its level, so they listen to the sound as it will be after this long.
const foresight_seconds = 0.045

// The next three numbers are tunings, and follow from no formula. loudness.tests passes over a wide
// range of each, so it won't catch a small change for the worse. To judge one, play 1,000 seeds of
// its `gathering` as it does, and count the chords whose notes come out more than 3 dB apart.
// That's 98 of them now, and each comment gives the count for other values.

// Each round, a gain drifts this much of the way back to 1, so a correction fades in about 0.3 s.
// A faster drift undoes corrections that are still needed: at 0.1, the count is 155. With none it's
// 96, but a player would stay loud or soft long after leaving a unison.
const drift_back = 0.027

// A gain also falls back by this times the cube of its distance from 1, which is slight up to a
// gain of 1.5. So of two players who cancel, one gives way before both reach the limit. At 0.6, the
// count is 147. With none it's 79, but then only the drift holds a gain back from `loudest`.
const fall_back = 0.15

// This much of the say in a player's gain goes to the note itself, even where that's a weak
// harmonic. With none, the count is 157. With all of the say it's 88, but then nobody gives way
// when a higher harmonic cancels another player's note.
const say_of_note = 0.6

// The harmonics share the rest of the say by their power, which is half the square of a strength,
// and adds up to 1 at most.
const squared_strength_per_say = 2.0 / (1.0 - say_of_note)

// (x, y) is what its sines add up to, and `power` is what they'd have if none of them interfered.
type Band { x: F64 = 0.0, y: F64 = 0.0, power: F64 = 0.0 }

pub type Blend {
  pub readonly gains: List<F64>,  // For each seat.
  sample_rate: F64,
  harmonics: List<F64>,
  bands: List<Band>,
  seconds_to_next: F64 = 0.0,
}

pub fn Blend.new(sample_rate: F64) -> Blend {
  Blend {
    gains: List.filled(seats, 1.0),
    sample_rate,
    harmonics: make_harmonics(sample_rate),
    bands: List.filled(band_count, Band {}),
  }
}

// Sets the gains for the next few seconds of sound. The chimes are heard too, but don't give way.
pub fn Blend.listen(edit self, voices: [Voice], chimes: Chimes, seconds: F64) {
  @seconds_to_next -= seconds
  if @seconds_to_next > 0.0 { return }
  @seconds_to_next = round_seconds

  for edit band in @bands { (band.x, band.y, band.power) = (0.0, 0.0, 0.0) }
  for sine in chimes.sines_after(foresight_seconds) { add(edit @bands, sine, 1.0) }
  for seat, voice in voices {
    for_each_sine(
      voice,
      @harmonics,
      @sample_rate,
      (sine, _) => add(edit @bands, sine, @gains[seat]),
    )
  }

  for seat, voice in voices {
    var change = 0.0
    for_each_sine(voice, @harmonics, @sample_rate, (sine, say) => {
      change += say * correction(@bands, sine)
    })

    @gains[seat] = (relaxed(@gains[seat]) + eagerness(seat) * change).clamp(softest, loudest)
  }
}

fn relaxed(gain: F64) -> F64 {
  gain - drift_back * (gain - 1.0) - fall_back * (gain - 1.0).powi(3)
}

// No two are alike, or two who cancel would keep the same gain, and neither would give way.
fn eagerness(seat: Int) -> F64 { 1.0 + (F64(seat) * 0.618_034).floor_mod(1.0) / 2.0 }

// Gives each low harmonic that a voice is asked to play, with the say that it has in its gain.
fn for_each_sine(voice: Voice, harmonics: [F64], sample_rate: F64, hear: fn(Sine, F64)) {
  bowing = voice.bowing
  if bowing.level == 0.0 { return }
  frequency = bowing.step * sample_rate / F64(wave_size)
  angle = tau * (voice.phase / F64(wave_size) + frequency * foresight_seconds)
  (turn_x, turn_y) = (angle.cos(), angle.sin())
  (left, right) = ear_gains(bowing.pan)
  start = harmonics_start(bowing.wave)
  var x = bowing.level * (left + right) / 2.0, y = 0.0
  for index in 0..low_harmonics {
    (x, y) = (x * turn_x - y * turn_y, x * turn_y + y * turn_x)
    strength = harmonics[start + index]
    sine = Sine { frequency: frequency * F64(index + 1), x: x * strength, y: y * strength }
    say = strength * strength / squared_strength_per_say
    hear(sine, say + if index == 0 { say_of_note } else { 0.0 })
  }
}

// Gives each of the two bands that a sine lies between, with the share of it that's in that band.
fn for_each_band(sine: Sine, visit: fn(Int, F64)) {
  place = sine.frequency / band_hertz
  lower = place.to_int_clamped(0, band_count)
  for at in lower..min(lower + 2, band_count) { visit(at, 1.0 - (place - F64(at)).abs()) }
}

fn add(edit bands: [Band], sine: Sine, gain: F64) {
  for_each_band(sine, (at, share) => {
    edit band = bands[at]
    band.x += share * gain * sine.x
    band.y += share * gain * sine.y
    band.power += share * share * (sine.x * sine.x + sine.y * sine.y)
  })
}

// The change in a sine's gain that would bring its bands to the power that they should have, if all
// their sines did their part. In a band that's too weak, those that add to it grow louder, and
// those that take from it grow softer.
fn correction(bands: [Band], sine: Sine) -> F64 {
  var change = 0.0
  for_each_band(sine, (at, share) => {
    band = bands[at]
    level = (band.x * band.x + band.y * band.y).sqrt()
    if level == 0.0 { return }
    added = share * (sine.x * band.x + sine.y * band.y) / level
    change += share * added * (band.power.sqrt() - level) / band.power
  })

  change
}
