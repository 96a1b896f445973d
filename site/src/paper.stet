// The paper that a score is drawn on. Time runs across it, and pitch runs up it.
import json { Json }

// Time is counted in ticks. A tick is a millisecond when the score is played in 30 seconds.
pub const last_tick = 30_000
pub type Time = Int where 0 <= it <= last_tick

// Pitch is counted in cents above MIDI's note 0. The paper reaches from C2 to C7.
pub const semitone = 100
pub const octave = 1200
pub const lowest = 3600
pub const highest = 9600
pub type Pitch = Int where lowest <= it <= highest

pub data Point is Json { time: Time, pitch: Pitch }

// The point of the paper that's nearest to a time and a pitch, which may be off its edge.
pub fn Point.nearest(time: Int, pitch: Int) -> Point {
  Point { time: time.clamp(0, last_tick), pitch: pitch.clamp(lowest, highest) }
}

pub fn hertz(pitch: F64) -> F64 { 440.0 * ((pitch - 6900.0) / 1200.0).exp2() }

expect hertz(6900.0) == 440.0
expect hertz(6000.0).is_near(261.626, 0.001)
expect Point.nearest(-5, 20_000) == Point { time: 0, pitch: 9600 }
