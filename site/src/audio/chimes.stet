// Sounds that are struck and then die away: the bells, and the notes of a chord that rings on.
import math { tau }
import ../paper { Pitch, Time, hertz }
import ./voice { Sine, ear_gains }

pub type Kind = bell | chord_note

pub data Strike { time: Time, pitch: Pitch, kind: Kind, level: F64, pan: F64 }

// A partial of a sound, by its frequency and level against the first, and the seconds that it
// takes to fall to about a third.
data Partial { ratio: F64, level: F64, decay: F64 }

table partials(kind: Kind) -> List<Partial> {
  :bell       => [
    Partial { ratio: 1.0, level: 1.0, decay: 0.35 },
    Partial { ratio: 2.76, level: 0.4, decay: 0.12 },
    Partial { ratio: 5.4, level: 0.2, decay: 0.05 },
  ]
  :chord_note => [
    Partial { ratio: 1.0, level: 1.0, decay: 1.2 },
    Partial { ratio: 2.0, level: 0.45, decay: 1.0 },
    Partial { ratio: 3.0, level: 0.15, decay: 0.6 },
  ]
}

// A sine wave that dies away. It's a point (x, y) that turns and shrinks with each sample, which
// costs far less than working out a sine.
type Ringing {
  frequency: F64,
  x: F64,
  y: F64 = 0.0,
  cosine: F64,
  sine: F64,
  muffle: F64 = 1.0,  // This falls from 1 to 0 as the sound comes in.
  muffle_kept: F64,
  pan: F64,
}

pub type Chimes { sample_rate: F64, ringing: List<Ringing> = [] }

pub fn Chimes.new(sample_rate: F64) -> Chimes { Chimes { sample_rate } }

pub fn Chimes.strike(edit self, strike: Strike) {
  (pitch, attack) = match strike.kind {
    :bell => (tiny(strike.pitch), 0.001)
    :chord_note => (Int(strike.pitch), 0.06)
  }

  for partial in partials(strike.kind) {
    frequency = hertz(F64(pitch)) * partial.ratio
    if frequency > @sample_rate * 0.45 { continue }
    turn = tau * frequency / @sample_rate
    kept = (-1.0 / (partial.decay * @sample_rate)).exp()
    @ringing.push(Ringing {
      frequency,
      x: strike.level * partial.level,
      cosine: turn.cos() * kept,
      sine: turn.sin() * kept,
      muffle_kept: (-1.0 / (attack * @sample_rate)).exp(),
      pan: strike.pan,
    })
  }
}

// A bell has its crossing's note, but two octaves up, or as many as put it from C6 to C8.
fn tiny(pitch: Pitch) -> Int {
  var raised = pitch + 2400
  while raised < 8400 { raised += 1200 }
  while raised > 10_800 { raised -= 1200 }
  raised
}

// What's ringing, with the phases that it will have a little later.
pub fn Chimes.sines_after(self, seconds: F64) -> List<Sine> {
  @ringing.map(it => {
    (left, right) = ear_gains(it.pan)
    level = it.x.hypot(it.y) * (1.0 - it.muffle) * (left + right) / 2.0
    angle = it.y.atan2(it.x) + tau * it.frequency * seconds
    Sine { frequency: it.frequency, x: level * angle.cos(), y: level * angle.sin() }
  })
}

pub fn Chimes.play(edit self, edit mix: [F64]) {
  for edit partial in @ringing { partial.play(edit mix) }
  @ringing.retain(partial => partial.x.abs() + partial.y.abs() > 0.000_1)
}

fn Ringing.play(edit self, edit mix: [F64]) {
  (left, right) = ear_gains(@pan)
  var x = @x, y = @y, muffle = @muffle
  for frame in 0..mix.size / 2 {
    (x, y) = (x * @cosine - y * @sine, x * @sine + y * @cosine)
    muffle *= @muffle_kept
    mix[2 * frame] += y * (1.0 - muffle) * left
    mix[2 * frame + 1] += y * (1.0 - muffle) * right
  }

  (@x, @y) = (x, y)

  // Numbers that are nearly 0 are very slow to multiply.
  @muffle = if muffle < 0.000_001 { 0.0 } else { muffle }
}
