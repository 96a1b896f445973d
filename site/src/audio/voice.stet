// One player, who plays one thread. Its phase only ever runs on, so a slide has no seams.
import ./timbre { wave_size }

// What a voice is asked to play next. `step` is how far it goes through its wave with each sample.
pub data Bowing { wave: Int = 0, step: F64 = 0.0, level: F64 = 0.0, pan: F64 = 0.0 }

// One sine wave of the sound, with the ears mixed. Its level and its phase are the length and the
// angle of (x, y).
pub data Sine { frequency: F64, x: F64, y: F64 }

pub type Voice {
  pub bowing: Bowing = Bowing {},
  pub readonly phase: F64,
  wave: Int = 0,
  level: F64 = 0.0,
}

// `phase` is from 0 to 1.
pub fn Voice.new(phase: F64) -> Voice { Voice { phase: phase * F64(wave_size) } }

const inaudible = 0.000_01

// Adds the voice to the mix, which has a sample for each ear in turn. Its level goes `ease` of the
// way to the one that's asked for, times `gain`.
pub fn Voice.play(edit self, waves: [F32], ease: F64, gain: F64, edit mix: [F64]) {
  if @level < inaudible {
    if @bowing.level == 0.0 { return }
    @wave = @bowing.wave
  }

  frames = mix.size / 2
  rise = (@bowing.level * gain - @level) * ease / F64(frames)
  (left, right) = ear_gains(@bowing.pan)
  step = @bowing.step
  var phase = @phase, wave = @wave, level = @level
  for frame in 0..frames {
    index = phase.to_int_clamped(0, wave_size - 1)
    here = F64(waves[wave + index])
    sample = level * (here + (F64(waves[wave + index + 1]) - here) * (phase - F64(index)))
    mix[2 * frame] += sample * left
    mix[2 * frame + 1] += sample * right
    level += rise
    phase += step

    // Every wave is 0 where its cycle begins, so changing waves there makes no click.
    if phase >= F64(wave_size) {
      phase -= F64(wave_size)
      wave = @bowing.wave
    }
  }

  @phase = phase
  @wave = wave
  @level = level
}

// `pan` is from -1 on the left to 1 on the right, and the power is the same wherever it is.
pub fn ear_gains(pan: F64) -> (F64, F64) {
  (((1.0 - pan) / 2.0).sqrt(), ((1.0 + pan) / 2.0).sqrt())
}
