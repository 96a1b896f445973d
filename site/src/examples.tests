import ./weaving/notes { note_count }
import ./weaving/weave { pitches_on, weave }

test "every chord of every example is heard whole" {
  for example in Example.all {
    score = example.score()
    threads = weave(score)
    for marker in score.markers { expect note_count(threads, marker) == marker.notes().size }
  }
}

test "the Lament's bass line is sounded, and its flutes are left as drawn" {
  score = Example.lament.score()
  threads = weave(score)
  expect score.markers.map(it => Int(pitches_on(threads, it)[0])) == [5000, 4800, 4600, 4500, 3800]
  expect threads.filter(it => it.silk == :sky).all(it => it.slide == it.drawn)
}
