// Helpers that play a score, and measure what comes out.
import math { tau }
import ../crossings { bells }
import ../paper { hertz }
import ../score { Score }
import ../transport { Motion, Transport }
import ../weave { weave }
import ./music { arrange }
import ./synth { Synth }

pub const rate = 24_000.0

pub fn synth_for(score: Score, motion: Motion, position: F64 = 0.0) -> Synth {
  var synth = Synth(rate)
  synth.is_in_hall = false
  threads = weave(score)
  synth.music = arrange(score, threads, bells(score, threads))
  synth.follow(Transport { motion, position, jumps: 1 })
  synth
}

// What the left ear hears.
pub fn listen(edit synth: Synth, seconds: F64) -> List<F64> {
  var heard = List<F64>(), block = List.filled(256, F32(0.0))
  while F64(heard.size) < seconds * rate {
    synth.fill(edit block)
    for at in 0..block.size by 2 { heard.push(F64(block[at])) }
  }

  heard
}

pub fn excerpt(samples: [F64], from_seconds: F64, to_seconds: F64) -> [F64] {
  samples[(from_seconds * rate).to_int_clamped()..(to_seconds * rate).to_int_clamped()]
}

pub fn loudness(samples: [F64]) -> F64 { (samples.sum(it => it * it) / F64(samples.size)).sqrt() }

// The amplitude of one frequency.
pub fn strength_of(samples: [F64], pitch: Int) -> F64 {
  turn = tau * hertz(F64(pitch)) / rate
  var across = 0.0, up = 0.0
  for at, sample in samples {
    windowed = sample * (1.0 - (tau * F64(at) / F64(samples.size)).cos())
    across += windowed * (turn * F64(at)).cos()
    up += windowed * (turn * F64(at)).sin()
  }

  2.0 * across.hypot(up) / F64(samples.size)
}

// The moment in seconds at which each cycle of a smooth wave begins.
pub fn cycle_starts(samples: [F64]) -> List<F64> {
  var starts = List<F64>()
  for at in 1..samples.size {
    (before, after) = (samples[at - 1], samples[at])
    if before < 0.0 and after >= 0.0 { starts.push((F64(at) - after / (after - before)) / rate) }
  }

  starts
}
