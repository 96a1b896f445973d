import ./voicing { merit }
import ./weave { voicing_of, weave }

test "every chord of every example is heard whole" {
  for example in Example.all {
    score = example.score()
    threads = weave(score)
    for marker in score.markers {
      (_, tones, _) = merit(voicing_of(threads, marker))
      expect tones == marker.chord.quality.tones.size
    }
  }
}
