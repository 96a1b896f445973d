// The orchestra. It's plain code with no ports, so the same sound goes to the audio thread, to a
// file and to the tests.
import random
import ../paper { hertz }
import ../transport { Transport }
import ./blend { Blend }
import ./chimes { Chimes }
import ./hall { Hall }
import ./music { Music, Part, have_their_own_seats, seats }
import ./swell { weights_at }
import ./timbre { make_waves, wave_size, wave_start }
import ./voice { Bowing, Voice }

// How long a voice takes to come in or to fade.
const attack_seconds = 0.04

// How far the page's clock may drift from the sound's.
const slack_seconds = 0.3

// How late a bell or a chord may be struck. After a longer gap, they'd all come as one crash.
const latest_strike_seconds = 1.0

pub type Synth {
  pub music: Music = Music {},
  pub volume: F64 = 1.0,
  pub is_in_hall: Bool = true,  // Without the hall, each voice can be measured exactly.
  pub readonly transport: Transport = Transport {},
  sample_rate: F64,
  waves: List<F32>,
  voices: List<Voice>,
  blend: Blend,
  chimes: Chimes,
  hall: Hall,
  mix: List<F64> = [],
}

pub fn Synth.new(sample_rate: F64) -> Synth {
  // Players who began in phase would add up to one loud tone.
  var rng = random.new(1954)
  voices = List.filled_by(seats, _ => Voice(rng.float()))
  Synth {
    sample_rate,
    waves: make_waves(sample_rate),
    voices,
    blend: Blend(sample_rate),
    chimes: Chimes(sample_rate),
    hall: Hall(sample_rate),
  }
}

// The page's playhead has always moved on by the time that it's heard of here, so whatever it
// passed in the meantime is struck now.
pub fn Synth.follow(edit self, leader: Transport) {
  second = @music.length.ticks_per_second()
  skipped = @transport.follow(leader, slack_seconds * second) else return
  if skipped.ticks() > latest_strike_seconds * second { return }
  for strike in @music.strikes {
    if skipped.has(strike.time) { @chimes.strike(strike) }
  }
}

// Makes the next few milliseconds of sound, with a sample for each ear in turn.
pub fn Synth.fill(edit self, edit block: [F32]) {
  seconds = F64(block.size / 2) / @sample_rate
  ticks = seconds * @music.length.ticks_per_second()
  @mix.clear()
  @mix.grow_by(block.size, 0.0)

  // The pitch of a block is the one at its middle.
  @conduct(@transport.position + if @transport.motion == :playing { ticks / 2.0 } else { 0.0 })
  @blend.listen(@voices, @chimes, seconds)
  ease = 1.0 - (-seconds / attack_seconds).exp()
  for seat in 0..seats {
    @voices[seat].play(@waves, ease, @blend.gains[seat], edit @mix)
  }

  if @transport.motion == :playing { @strike_ahead(ticks) }
  @chimes.play(edit @mix)
  if @is_in_hall { @hall.answer(edit @mix) }

  for at, sample in @mix { block[at] = F32(limit(sample) * @volume) }
  @transport.advance(ticks)
}

// Tells each voice what to play. One with nothing to play fades at the pitch that it had.
fn Synth.conduct(edit self, position: F64) {
  claim if @transport.motion != :stopped and have_their_own_seats(@music.parts) {
    every part in @music.parts { is_followed(part, @voices, position, @sample_rate) }
  }

  // No other voice is asked to play.
  claim every seat, voice in @voices {
    voice.bowing.level == 0.0
      or any part in @music.parts { part.seat == seat and part.slide.is_sounding(position) }
  }

  for edit voice in @voices { voice.bowing.level = 0.0 }
  if @transport.motion == :stopped { return }

  // More threads are a little louder than a few, but not in proportion.
  sounding = @music.parts.count(part => part.slide.is_sounding(position))
  level = 0.1 / F64(max(sounding, 1)).pow(0.42)
  weights = weights_at(@music, position)
  for at, part in @music.parts {
    invariant if have_their_own_seats(@music.parts) {
      every done in 0..at {
        is_followed(@music.parts[done], @voices, position, @sample_rate)
      }
    }

    if not part.slide.is_sounding(position) { continue }
    pitch = part.slide.pitch_at(position)
    @voices[part.seat].bowing = Bowing {
      wave: wave_start(part.section, pitch),
      step: hertz(pitch) * F64(wave_size) / @sample_rate,
      level: level * weights[at],
      pan: part.pan,
    }
  }
}

// While a part is sounding, its voice is told to play the pitch that its slide has reached.
spec fn is_followed(part: Part, voices: [Voice], position: F64, sample_rate: F64) -> Bool {
  step = hertz(part.slide.pitch_at(position)) * F64(wave_size) / sample_rate
  not part.slide.is_sounding(position)
    or (0 <= part.seat < voices.size and identical(voices[part.seat].bowing.step, step))
}

// Strikes all that the playhead will pass in the next few ticks, which may take it round a loop.
fn Synth.strike_ahead(edit self, ticks: F64) {
  for strike in @music.strikes {
    if @transport.will_pass(strike.time, ticks) { @chimes.strike(strike) }
  }
}

// Leaves all but the loudest peaks alone, and bends those so that they stay under 1.
fn limit(sample: F64) -> F64 {
  over = sample.abs() - 0.7
  if over <= 0.0 { sample } else { (0.7 + 0.3 * over / (over + 0.3)).copysign(sample) }
}
