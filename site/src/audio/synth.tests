import ../fan { Fan, Section }
import ../samples { fullest, level_fan, mixed, score_of, upright, with_some_tutti }
import ../score { Length }
import ./listening { cycle_starts, excerpt, hear_left_ear, loudness, strength_of, synth_for }
import ./timbre { treble_trim }

// A flute that slides from A3 to A5 in the first 4000 ticks, with the fan's other thread left out.
fn lone_slide(length: Length) -> Synth {
  fan = Fan {
    silk: :gold,
    first: upright(0, 5700, 5700),
    second: upright(4000, 8100, 8100),
    count: 2,
    section: :flutes,
  }

  var score = score_of([fan], [])
  score.length = length
  var synth = synth_for(score, :playing)
  synth.music.parts.truncate(1)
  synth
}

test "a thread is one unbroken slide, with every cycle at the pitch that's drawn" {
  for (length, seconds) in [(Length.easy, 4.0), (Length.brisk, 2.0)] {
    var synth = lone_slide(length)
    heard = hear_left_ear(edit synth, seconds)
    starts = cycle_starts(heard).filter(it => 0.1 < it < seconds)
    expect starts[0] < 0.11 and starts[starts.size - 1] > seconds - 0.01
    for at in 1..starts.size {
      pitch = 6900.0 + 1200.0 * (1.0 / (starts[at] - starts[at - 1]) / 440.0).log2()
      expect pitch.is_near(5700.0 + 2400.0 * starts[at] / seconds, 8.0)
    }

    for tenth in 1..(seconds * 10.0).to_int_clamped() {
      expect loudness(excerpt(heard, F64(tenth) / 10.0, F64(tenth + 1) / 10.0)) > 0.04
    }
  }
}

test "an edit or a cue from the page doesn't break a slide" {
  var plain = lone_slide(:easy), edited = lone_slide(:easy)
  expect hear_left_ear(edit plain, 0.5) == hear_left_ear(edit edited, 0.5)
  edited.music = copy plain.music
  edited.follow(Transport { ..plain.transport, position: 420.0 })
  expect hear_left_ear(edit plain, 0.5) == hear_left_ear(edit edited, 0.5)
}

test "nothing sounds before a thread, after it, or while the playhead is stopped" {
  score = score_of([level_fan(1000, 2000, 6000, 7000, 4)], [])
  var playing = synth_for(score, :playing), stopped = synth_for(score, :stopped, position: 1500.0)
  heard = hear_left_ear(edit playing, 3.0)
  expect loudness(excerpt(heard, 0.0, 0.99)) == 0.0
  expect loudness(excerpt(heard, 1.1, 2.0)) > 0.04
  expect loudness(excerpt(heard, 2.6, 3.0)) < 0.000_1
  expect loudness(hear_left_ear(edit stopped, 0.2)) == 0.0
}

test "a marker that's held sounds its chord's notes and no others" {
  for section in Section.all {
    fan = Fan { ..level_fan(0, 10_000, 6130, 6820, 3), section }
    var synth = synth_for(score_of([fan], [(4000, :d, :minor)]), :held, position: 4000.0)
    heard = hear_left_ear(edit synth, 1.0)
    var notes = List<Int>()
    for pitch in 6000..=7100 by 50 {
      if strength_of(heard, pitch) > 0.005 { notes.push(pitch) }
    }

    expect notes == [6200, 6500, 6900]
  }
}

test "a thread that a chord leaves free draws back, and still sounds" {
  var score = score_of([level_fan(0, 10_000, 6000, 6650, 2)], [(4000, :c, :octaves)])
  score.set_pull(0, :light)
  var away = synth_for(score, :held, position: 3000.0)
  var at = synth_for(score, :held, position: 4000.0)
  (before, during) = (hear_left_ear(edit away, 0.5), hear_left_ear(edit at, 0.5))

  // The pinned one has four times its power, and 1.56 times that of the other, which is softer.
  expect (strength_of(during, 6000) / strength_of(before, 6000)).is_near(2.31, 0.01)
  expect (strength_of(during, 6650) / strength_of(before, 6650)).is_near(0.2, 0.01)
}

test "the fullest score is loud enough, and doesn't clip" {
  var synth = synth_for(fullest(), :playing, position: 1000.0)
  synth.is_in_hall = true
  heard = hear_left_ear(edit synth, 1.0)
  expect 0.05 < loudness(heard) < 0.25
  expect heard.all(sample => sample.abs() < 0.9)
}

// The power that the voices are asked for at a moment, if none of them interfered.
fn power_asked(edit synth: Synth, position: Int) -> F64 {
  synth.conduct(F64(position))
  synth.music.parts.sum(part => {
    level = synth.voices[part.seat].bowing.level
    if level == 0.0 { return 0.0 }
    (level * treble_trim(hertz(part.slide.pitch_at(F64(position))))).powi(2)
  })
}

// These scores have steep threads, threads that begin or end beside a chord, and left-out fans.
test "no moment of any score is asked to be quieter than it would be with no swells" (seed: u32) {
  score = with_some_tutti(mixed(seed), seed)
  var swelling = synth_for(score, :held), plain = copy swelling
  plain.music.chords_at.clear()
  for marker in score.markers {
    for position in marker.time - 500..=marker.time + 500 by 25 {
      expect power_asked(edit swelling, position) >= 0.99 * power_asked(edit plain, position)
    }
  }
}
