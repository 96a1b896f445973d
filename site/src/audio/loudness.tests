// How loud a chord and its notes come out, in the hall and with the two ears mixed to one.
import ../fan { Fan, Section, ThreadCount }
import ../paper { Pitch }
import ../samples { level_fan, score_of, unison, with_tutti }
import ../score { Score }
import ./listening { excerpt, hear, imbalance }

const c_major = [6000, 6400, 6700]

// The score with nothing to hear but its threads.
fn bare(take score: Score) -> Score {
  score.bells = :off
  score.chords_ring = false
  score
}

// The fifth of a second around a moment.
fn around(samples: [F64], seconds: F64) -> [F64] { excerpt(samples, seconds - 0.1, seconds + 0.1) }

test "C major over a fan of flutes has its three notes alike, whether it's held or played" {
  set_time_limit(120s)
  fan = Fan { ..level_fan(0, 30_000, 6000, 6700, each(13, 7, 19, 24)), section: :flutes }
  score = bare(score_of([fan], [(22_000, :c, :major)]))
  held = hear(score, :held, 22.0, 1.2)
  for seconds in [0.2, 0.6, 1.1] { expect imbalance(around(held, seconds), c_major) <= 6.0 }
  expect imbalance(around(hear(score, :playing, 0.0, 22.1), 22.0), c_major) <= 6.0
}

fn three_unisons(count: ThreadCount, section: Section) -> Score {
  fans = c_major.map(pitch => Fan { ..unison(Pitch(pitch), count), section })
  bare(with_tutti(score_of(fans, [(22_000, :c, :major)]), [0]))
}

test "three fans in unison are heard alike, at their chord and away from it" {
  set_time_limit(120s)
  score = three_unisons(each(28, 2, 8, 24, 48), each(Section.flutes, Section.strings))
  heard = hear(score, :playing, 0.0, 29.1)
  for seconds in [5.0, 15.0, 22.0, 29.0] {
    expect imbalance(around(heard, seconds), c_major) <= 6.0
  }
}
