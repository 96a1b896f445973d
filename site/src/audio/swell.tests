import ../samples { level_fan, mixed, score_of, unison }
import ../weaving/weave { weave }
import ./music { arrange }

test "eight threads that share a note have between them the power of one that's alone" {
  fans = [level_fan(0, 9000, 6000, 6000, 8), level_fan(0, 9000, 6700, 7900, 2)]
  score = score_of(fans, [(4000, :c, :fifths)])
  weights = weights_at(arrange(score, weave(score), []), 4000.0)
  expect weights[0] < weights[9] and (8.0 * weights[0].powi(2)).is_near(weights[9].powi(2), 0.001)
}

test "a fan that's left out neither swells nor draws back, but does at another chord" {
  fans = [unison(6000, 2), unison(6600, 2)]
  var score = score_of(fans, [(15_000, :c, :major), (25_000, :c, :octaves)])
  score.set_playing(0, :teal, false)
  score.set_pull(1, :light)
  music = arrange(score, weave(score), [])
  for (position, expected) in [
    (15_000.0, "2.00 2.00 1.00 1.00"),
    (14_750.0, "1.77 1.77 1.00 1.00"),
  ] {
    weights = weights_at(music, position).map(it => it.to_fixed(2))
    expect weights.join(" ") == expected
  }

  expect weights_at(music, 25_000.0)[2..].all(it => it.is_near(0.2, 0.001))
}

test "a part takes no notice of just the chords that leave its fan out" (seed: u32) {
  score = mixed(seed)
  threads = weave(score)
  music = arrange(score, threads, [])
  for marker in score.markers.filter(it => music.chords_at.has(it.time)) {
    for at, weight in weights_at(music, F64(marker.time)) {
      if not threads[at].slide.spans(marker.time) { continue }
      expect (weight == 1.0) == marker.left_out.has(threads[at].silk)
    }
  }
}

test "a chord that leaves out every fan neither rings nor swells" {
  var score = score_of([unison(6000, 2), unison(6600, 2)], [(15_000, :c, :major)])
  for fan in copy score.fans { score.set_playing(0, fan.silk, false) }
  music = arrange(score, weave(score), [])
  expect music.strikes.is_empty() and swell_at(music, 15_000.0).strength == 0.0
}
