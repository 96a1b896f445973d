// Someone's own scores that have been replaced, which Undo would forget at a reload.
import json { Json }
import ./examples { Example }
import ./score { Score }

const most_scores = 10

// The newest is first.
pub data Shelf is Json { scores: List<Score> = [] }

pub fn Shelf.put(edit self, score: Score) {
  @scores.retain(other => other != score)
  @scores.insert(0, score)
  @scores.truncate(most_scores)
}

// Blank paper and the examples can always be had again.
pub fn is_own_work(score: Score) -> Bool {
  score != Score() and Example.all.all(example => example.score() != score)
}
