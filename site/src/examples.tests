import ./notes { note_count }
import ./weave { weave }

test "every chord of every example is heard whole" {
  for example in Example.all {
    score = example.score()
    threads = weave(score)
    for marker in score.markers { expect note_count(threads, marker) == marker.notes().size }
  }
}
