// Helpers that play a score, and measure what comes out.
import math { tau }
import ../crossings { bells }
import ../paper { hertz }
import ../score { Score }
import ../transport { Motion, Transport }
import ../weaving/weave { weave }
import ./music { arrange }
import ./synth { Synth }

pub const rate = 24_000.0

pub fn synth_for(score: Score, motion: Motion, position: F64 = 0.0) -> Synth {
  var synth = Synth(rate)
  synth.is_in_hall = false
  threads = weave(score)
  synth.music = arrange(score, threads, bells(score, threads))
  synth.follow(Transport { motion, position, jumps: 1 })
  synth
}

// What the left ear hears.
pub fn hear_left_ear(edit synth: Synth, seconds: F64) -> List<F64> {
  var heard = List<F64>(), block = List.filled(256, F32(0.0))
  while F64(heard.size) < seconds * rate {
    synth.fill(edit block)
    for at in 0..block.size by 2 { heard.push(F64(block[at])) }
  }

  heard
}

pub fn excerpt(samples: [F64], from_seconds: F64, to_seconds: F64) -> [F64] {
  samples[(from_seconds * rate).to_int_clamped()..(to_seconds * rate).to_int_clamped()]
}

pub fn loudness(samples: [F64]) -> F64 { (samples.sum(it => it * it) / F64(samples.size)).sqrt() }

// The amplitude of one frequency.
pub fn strength_of(samples: [F64], pitch: Int) -> F64 {
  turn = tau * hertz(F64(pitch)) / rate
  var across = 0.0, up = 0.0
  for at, sample in samples {
    windowed = sample * (1.0 - (tau * F64(at) / F64(samples.size)).cos())
    across += windowed * (turn * F64(at)).cos()
    up += windowed * (turn * F64(at)).sin()
  }

  2.0 * across.hypot(up) / F64(samples.size)
}

// The moment in seconds at which each cycle of a smooth wave begins.
pub fn cycle_starts(samples: [F64]) -> List<F64> {
  var starts = List<F64>()
  for at in 1..samples.size {
    (before, after) = (samples[at - 1], samples[at])
    if before < 0.0 and after >= 0.0 { starts.push((F64(at) - after / (after - before)) / rate) }
  }

  starts
}

// What's heard in the hall, with the two ears mixed to one, when a score is played from a moment or
// held there.
pub fn hear_score_in_hall(
  score: Score,
  motion: Motion,
  from_seconds: F64,
  seconds: F64,
) -> List<F64> {
  var synth = synth_for(score, motion, position: from_seconds * score.length.ticks_per_second())
  synth.is_in_hall = true
  hear_both_ears(edit synth, seconds)
}

pub fn hear_both_ears(edit synth: Synth, seconds: F64) -> List<F64> {
  var heard = List<F64>(), block = List.filled(128, F32(0.0))
  while F64(heard.size) < seconds * rate {
    synth.fill(edit block)
    for at in 0..block.size by 2 { heard.push(F64(block[at] + block[at + 1]) / 2.0) }
  }

  heard
}

// The level of the whole sound, in decibels from full scale.
pub fn level_of(samples: [F64]) -> F64 { 20.0 * loudness(samples).log10() }

// The power within 60 cents of a pitch, in decibels. It's sampled twice as finely as a sound of
// this length can tell pitches apart.
pub fn note_level(samples: [F64], pitch: Int) -> F64 {
  cents_apart = 1200.0 * (1.0 + rate / F64(samples.size) / hertz(F64(pitch)) / 2.0).log2()
  step = cents_apart.to_int_clamped(1, 60)
  var power = 0.0
  for away in -(60 / step)..=60 / step {
    power += strength_of(samples, pitch + away * step).powi(2)
  }

  10.0 * (power * F64(step) / cents_apart / 6.0).log10()
}

// How far the weakest of some notes is under the strongest, in decibels.
pub fn imbalance(samples: [F64], pitches: [Int]) -> F64 {
  levels = pitches.map(pitch => note_level(samples, pitch))
  (levels.max() else 0.0) - (levels.min() else 0.0)
}
