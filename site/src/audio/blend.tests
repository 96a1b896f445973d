import ../fan { Fan }
import ../samples { full_of_ties, level_fan, pair, score_of }
import ./listening { cycle_starts, hear_left_ear, synth_for }

test "threads that are far enough apart are left as they are" {
  var synth = synth_for(score_of([level_fan(0, 30_000, 6000, 6150, 2)], []), :playing)
  _ = hear_left_ear(edit synth, 0.5)
  expect synth.blend.gains.all(gain => gain.is_near(1.0, 0.001))
}

test "threads in unison slide as one, with every cycle within 5 cents of their line" {
  fan = Fan { ..pair(5700, 8100), count: each(2, 3, 13, 48), section: :flutes }
  var synth = synth_for(score_of([fan], []), :playing)
  starts = cycle_starts(hear_left_ear(edit synth, 3.0)).filter(it => 0.3 < it)
  expect starts[0] < 0.31 and starts[starts.size - 1] > 2.99
  for at in 1..starts.size {
    pitch = 6900.0 + 1200.0 * (1.0 / (starts[at] - starts[at - 1]) / 440.0).log2()
    expect pitch.is_near(5700.0 + 2400.0 * starts[at] / 30.0, 5.0)
  }
}

test "no player is ever silenced to make room for another" (seed: u32) {
  var synth = synth_for(full_of_ties(seed), :playing, position: 4900.0)
  for _ in 0..20 {
    _ = hear_left_ear(edit synth, 0.02)
    expect synth.blend.gains.all(gain => 0.25 <= gain <= 4.0)
  }
}
