// The tone of each section, as one cycle of its wave for each semitone of the paper.
//
// An instrument's body rings at fixed frequencies, whichever note is played. Having a wave for each
// note lets a sliding thread's harmonics pass through those, which is much of how a slide sounds.
import math { tau }
import ../fan { Section }
import ../paper { hertz, highest, lowest, semitone }

pub const wave_size = 1024

// Each wave ends with its first sample again, so that a reader can always look one ahead.
const stride = wave_size + 1
const notes = (highest - lowest) / semitone + 1
const most_harmonics = 64

// The spectrum of each wave in turn: section by section, and from the lowest note up.
fn spectra(sample_rate: F64) -> List<List<F64>> {
  fundamentals = List.filled_by(notes, note => hertz(F64(lowest + note * semitone)))
  Section.all.flat_map(section => fundamentals.map(it => spectrum(section, it, sample_rate)))
}

// All the waves, end to end.
pub fn make_waves(sample_rate: F64) -> List<F32> {
  sine = List.filled_by(wave_size, at => (tau * F64(at) / F64(wave_size)).sin())
  var waves = List<F32>()
  for strengths in spectra(sample_rate) {
    for at in 0..stride {
      var sample = 0.0
      for index, strength in strengths { sample += strength * sine[at * (index + 1) % wave_size] }
      waves.push(F32(sample))
    }
  }

  waves
}

// Where the wave for a pitch begins.
pub fn wave_start(section: Section, pitch: F64) -> Int {
  note = ((pitch - F64(lowest)) / F64(semitone)).round().to_int_clamped(0, notes - 1)
  (Int(section) * notes + note) * stride
}

// Most of a wave's power is in this many of its harmonics.
pub const low_harmonics = 6

// The strengths of the low harmonics, for each of the waves in turn.
pub fn make_harmonics(sample_rate: F64) -> List<F64> {
  var harmonics = List<F64>()
  for strengths in spectra(sample_rate) {
    for index in 0..low_harmonics { harmonics.push(strengths.get(index) else 0.0) }
  }

  harmonics
}

// Where the harmonics begin for the wave that begins at `wave`.
pub fn harmonics_start(wave: Int) -> Int { wave / stride * low_harmonics }

// A high note would be shrill at the level of a low one.
pub fn treble_trim(frequency: F64) -> F64 { min((300.0 / frequency).pow(0.35), 1.0) }

// The strength of each harmonic. Together they have a power of 1, before the treble is trimmed.
fn spectrum(section: Section, fundamental: F64, sample_rate: F64) -> List<F64> {
  count = (min(9000.0, sample_rate * 0.4) / fundamental).to_int_clamped(1, most_harmonics)
  strengths = List.filled_by(count, at => strength(section, F64(at + 1), F64(at + 1) * fundamental))
  scale = treble_trim(fundamental) / strengths.sum(it => it * it / 2.0).sqrt()
  strengths.map(it => it * scale)
}

fn strength(section: Section, harmonic: F64, frequency: F64) -> F64 {
  match section {
    :strings => {
      body = 0.6
        + peak(frequency, 290.0, 90.0)
        + peak(frequency, 520.0, 160.0)
        + 0.7 * peak(frequency, 2400.0, 900.0)
      body * below(frequency, 3200.0) / harmonic
    }
    :horns => (0.5 + peak(frequency, 420.0, 220.0)) * below(frequency, 900.0) / harmonic.pow(0.6)
    :flutes => below(frequency, 4000.0) / harmonic.pow(2.4)
    :choir => {
      vowel = 0.12
        + peak(frequency, 660.0, 110.0)
        + 0.7 * peak(frequency, 1080.0, 120.0)
        + 0.5 * peak(frequency, 2750.0, 200.0)
      vowel * below(frequency, 3000.0) / harmonic
    }
  }
}

// A resonance, which is 1 at its center and a half at `width` to either side.
fn peak(frequency: F64, center: F64, width: F64) -> F64 {
  1.0 / (1.0 + ((frequency - center) / width).powi(2))
}

fn below(frequency: F64, cutoff: F64) -> F64 { 1.0 / (1.0 + (frequency / cutoff).powi(4)).sqrt() }
