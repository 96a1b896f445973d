import ../samples { level_fan, score_of }
import ../score { Score }
import ./listening { excerpt, listen, loudness, strength_of, synth_for }

// What's heard of a score with its threads silenced.
fn chimes_of(score: Score, seconds: F64) -> List<F64> {
  var synth = synth_for(score, :playing)
  synth.music.parts.clear()
  listen(edit synth, seconds)
}

test "a crossing rings a bell as the playhead passes, two octaves above it" {
  var score = score_of([level_fan(0, 2000, 5900, 7900, 2).twisted()], [])
  heard = chimes_of(score, 1.5)
  expect loudness(excerpt(heard, 0.0, 0.99)) == 0.0
  expect strength_of(excerpt(heard, 1.0, 1.2), 9300) > 0.01
  expect strength_of(excerpt(heard, 1.0, 1.2), 9200) < 0.001
  score.bells = :off
  expect loudness(chimes_of(score, 1.5)) == 0.0
}

test "a bell doesn't ring while the playhead is held on it" {
  score = score_of([level_fan(0, 2000, 5900, 7900, 2).twisted()], [])
  var synth = synth_for(score, :held, position: 1000.0)
  synth.music.parts.clear()
  expect loudness(listen(edit synth, 0.3)) == 0.0
}
