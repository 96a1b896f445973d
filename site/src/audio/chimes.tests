import ../samples { level_fan, score_of }
import ../score { Score }
import ../transport { Transport }
import ./listening { excerpt, hear_left_ear, loudness, strength_of, synth_for }
import ./synth { Synth }

// What's heard of a score with its threads silenced.
fn chimes_of(score: Score, seconds: F64) -> List<F64> {
  var synth = synth_for(score, :playing)
  synth.music.parts.clear()
  hear_left_ear(edit synth, seconds)
}

test "a crossing rings a bell as the playhead passes, two octaves above it" {
  var score = score_of([level_fan(0, 2000, 5900, 7900, 2).twisted()], [])
  heard = chimes_of(score, 1.5)
  expect loudness(excerpt(heard, 0.0, 0.99)) == 0.0
  expect strength_of(excerpt(heard, 1.0, 1.2), 9300) > 0.01
  expect strength_of(excerpt(heard, 1.0, 1.2), 9200) < 0.001
  score.bells = :off
  expect loudness(chimes_of(score, 1.5)) == 0.0
}

test "a bell doesn't ring while the playhead is held on it" {
  score = score_of([level_fan(0, 2000, 5900, 7900, 2).twisted()], [])
  var synth = synth_for(score, :held, position: 1000.0)
  synth.music.parts.clear()
  expect loudness(hear_left_ear(edit synth, 0.3)) == 0.0
}

test "a chord rings on at the notes that its threads were pinned to, unless that's turned off" {
  var score = score_of([level_fan(0, 500, 6130, 6820, 3)], [(400, :d, :minor)])
  heard = excerpt(chimes_of(score, 1.6), 1.0, 1.6)
  var notes = List<Int>()
  for pitch in 5000..=7300 by 100 {
    if strength_of(heard, pitch) > 0.005 { notes.push(pitch) }
  }

  expect notes == [6200, 6500, 6900]
  score.chords_ring = false
  expect loudness(chimes_of(score, 1.6)) == 0.0
}

test "a chord at the very start rings each time round a loop" {
  var synth = synth_for(score_of([level_fan(0, 500, 6000, 6700, 2)], [(0, :c, :fifths)]), :playing)
  synth.music.parts.clear()
  synth.follow(Transport { motion: :playing, position: 29_700.0, loops: true, jumps: 2 })
  heard = hear_left_ear(edit synth, 0.8)
  expect loudness(excerpt(heard, 0.0, 0.29)) == 0.0 and loudness(excerpt(heard, 0.4, 0.8)) > 0.03
}

test "a chord at the very end rings, even if a block of sound ends exactly there" {
  score = score_of([level_fan(29_000, 30_000, 6000, 6700, 2)], [(30_000, :c, :fifths)])

  // At this rate a block lasts exactly four ticks.
  var synth = Synth(32_000.0)
  synth.music.strikes = synth_for(score, :stopped).music.strikes
  (position, loops) = (each(29_900.0, 29_901.0), each(false, true))
  synth.follow(Transport { motion: :playing, position, loops, jumps: 1 })
  expect loudness(hear_left_ear(edit synth, 0.5)) > 0.03
}

// A synthesizer that has nothing to play but a chord at one moment.
fn lone_chord(time: Int) -> Synth {
  fan = level_fan(0, 30_000, 6000, 6700, 2)
  var synth = synth_for(score_of([fan], [(time, :c, :fifths)]), :stopped)
  synth.music.parts.clear()
  synth
}

test "a chord under the playhead rings, though the sound hears of Play a frame late" {
  time = each(0, 12_000)
  var synth = lone_chord(time), page = copy synth.transport
  page.jump(F64(time), :playing)
  page.advance(16.0)
  synth.follow(page)
  expect loudness(hear_left_ear(edit synth, 0.5)) > 0.03
}

test "a chord at the very end rings, though the page's playhead gets there first" {
  var synth = lone_chord(30_000), page = copy synth.transport
  page.jump(29_900.0, :playing)
  synth.follow(page)
  expect loudness(hear_left_ear(edit synth, 0.09)) == 0.0
  page.advance(112.0)
  synth.follow(page)
  expect loudness(hear_left_ear(edit synth, 0.5)) > 0.03
}

test "a sound that's cut off for seconds doesn't strike all that it missed" {
  var synth = lone_chord(1000), page = copy synth.transport
  page.jump(0.0, :playing)
  page.advance(5000.0)
  synth.follow(page)
  expect loudness(hear_left_ear(edit synth, 0.5)) == 0.0
}

// Plays from `start` to the end as the page does, and returns the energy of what's heard. The sound
// hears nothing for the first `late_frames`, and its clock runs at `percent` of the page's.
fn energy_of_play(time: Int, start: Int, late_frames: Int, percent: Int) -> F64 {
  // At this rate a sample lasts one tick, and the chord is low enough to be heard.
  var synth = Synth(1000.0), page = Transport {}, energy = 0.0, block = List.filled(20, F32(0.0))
  synth.is_in_hall = false
  synth.music.strikes = [Strike { time, pitch: 3600, kind: :chord_note, level: 0.1, pan: 0.0 }]
  page.jump(F64(start), :playing)
  for frame in 0..(30_000 - start) / 8 + 600 {
    if frame >= late_frames { synth.follow(page) }
    synth.fill(edit block)
    energy += block.sum(sample => F64(sample * sample))
    page.advance(1000.0 / F64(percent))
  }

  energy
}

type Start = Int where 26_000 <= it <= 30_000
type LateFrames = Int where 0 <= it <= 80
type Percent = Int where 85 <= it <= 102

test "whatever the playhead passes is struck once, however the sound lags behind the page" (
  start: Start,
  other: Start,
  late_frames: LateFrames,
  percent: Percent,
) {
  once = energy_of_play(29_950, 29_900, 0, 100)
  expect once > 1.0
  for time in [start, other, 30_000] {
    strikes = energy_of_play(time, start, late_frames, percent) / once
    expect strikes.is_near(if time >= start { 1.0 } else { 0.0 }, 0.01)
  }
}

test "a bell is raised by as many octaves as put it from C6 to C8, and by two if that does" {
  (crossing, rung) = each((4800, 8400), (6600, 9000), (9000, 10_200))
  fan = level_fan(0, 30_000, crossing - 600, crossing + 600, 2).twisted()
  heard = excerpt(chimes_of(score_of([fan], []), 15.2), 15.0, 15.2)
  expect strength_of(heard, rung) > 0.01
  for away in [-1200, -100, 100, 1200] { expect strength_of(heard, rung + away) < 0.001 }
}
