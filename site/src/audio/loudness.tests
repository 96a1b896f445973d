// How loud a chord and its notes come out, in the hall and with the two ears mixed to one.
import random
import ../chord { Pull }
import ../fan { Fan, Section, ThreadCount }
import ../paper { Pitch, highest }
import ../report { summarize }
import ../samples { level_fan, score_of, unison, with_tutti, with_written }
import ../score { Length, Score }
import ../weaving/weave { pitches_on, weave }
import ../written { every_semitone }
import ./listening {
  excerpt, hear_both_ears, hear_score_in_hall, imbalance, level_of, note_level, synth_for,
}

const c_major = [6000, 6400, 6700]

// The score with nothing to hear but its threads.
fn bare(take score: Score) -> Score {
  score.bells = :off
  score.chords_ring = false
  score
}

// The fifth of a second around a moment.
fn around(samples: [F64], seconds: F64) -> [F64] { excerpt(samples, seconds - 0.1, seconds + 0.1) }

test "C major over a fan of flutes has its three notes alike, whether it's held or played" {
  set_time_limit(120s)
  fan = Fan { ..level_fan(0, 30_000, 6000, 6700, each(13, 7, 19, 24)), section: :flutes }
  score = bare(score_of([fan], [(22_000, :c, :major)]))
  held = hear_score_in_hall(score, :held, 22.0, 1.2)
  for seconds in [0.2, 0.6, 1.1] { expect imbalance(around(held, seconds), c_major) <= 6.0 }
  expect imbalance(around(hear_score_in_hall(score, :playing, 0.0, 22.1), 22.0), c_major) <= 6.0
}

fn three_unisons(count: ThreadCount, section: Section) -> Score {
  fans = c_major.map(pitch => Fan { ..unison(Pitch(pitch), count), section })
  bare(with_tutti(score_of(fans, [(22_000, :c, :major)]), [0]))
}

test "three fans in unison are heard alike, at their chord and away from it" {
  set_time_limit(120s)
  score = three_unisons(each(28, 2, 8, 24, 48), each(Section.flutes, Section.strings))
  heard = hear_score_in_hall(score, :playing, 0.0, 29.1)
  for seconds in [5.0, 15.0, 22.0, 29.0] {
    expect imbalance(around(heard, seconds), c_major) <= 6.0
  }
}

// The level of one thread by itself, with no hall and no chord.
fn lone_level(section: Section, pitch: Pitch) -> F64 {
  var synth = synth_for(score_of([Fan { ..unison(pitch, 2), section }], []), :held)
  synth.music.parts.truncate(1)
  note_level(around(hear_both_ears(edit synth, 0.5), 0.4), pitch)
}

// One written chord, of any pull, over fans that are in unison, nearly so, spread or twisted.
fn gathering(seed: u32) -> Score {
  var rng = random.new(seed), fans = List<Fan>()
  (section, root) = (Section.all[rng.below(4)], 5500 + 100 * rng.below(24))
  var notes: List<Pitch> = [root]
  for step in [400, 700, 1000] {
    if rng.below(4) > 0 { notes.push(root + step - 100 * rng.below(2)) }
  }

  for _ in 0..1 + rng.below(4) {
    low = if rng.below(2) == 0 {
      notes[rng.below(notes.size)]
    } else {
      root - 600 + rng.below(1200)
    }

    high = min(low + [0, 0, 20, 700, 1400][rng.below(5)], highest)
    count = [2, 3, 2 + rng.below(47), 48][rng.below(4)]
    fan = Fan { ..level_fan(0, 30_000, low, high, count), section }
    fans.push(if rng.below(3) == 0 { fan.twisted() } else { fan })
  }

  (time, pull) = (10_000 + rng.below(15_000), Pull.all[rng.below(4)])
  var score = bare(with_written(score_of(fans, []), time, notes, pull: pull))
  score.length = Length.all[rng.below(2)]
  score
}

fn moment_of_chord(score: Score) -> F64 { score.length.seconds_at(F64(score.markers[0].time)) }

test "however its threads are shared out, a chord's notes are as alike as lone threads would be" {
  set_time_limit(120s)
  score = gathering(u32(each(0..100)))
  pitches = pitches_on(weave(score), score.markers[0])
  held = hear_score_in_hall(score, :held, moment_of_chord(score), 1.2)
  played = hear_score_in_hall(score, :playing, moment_of_chord(score) - 2.0, 2.1)
  for heard in [around(held, 0.2), around(held, 1.1), around(played, 2.0)] {
    levels = pitches.map(it => note_level(heard, it) - lone_level(score.fans[0].section, it))
    for level in levels { expect levels.all(other => other - level <= 6.0) }
  }
}

test "threads in unison have the power of them all, on any pitch" (
  count: ThreadCount,
  pitch: Pitch,
  section: Section,
) {
  var synth = synth_for(score_of([Fan { ..unison(pitch, count), section }], []), :held)
  together = note_level(around(hear_both_ears(edit synth, 0.5), 0.4), pitch)

  // Each plays more softly in a crowd, so ten times as many are 1.6 dB louder.
  expect together.is_near(lone_level(section, pitch) + 1.6 * F64(count).log10(), 3.0)
}

test "the hall leaves every semitone within a few decibels of its level" {
  pitch = each(every_semitone)
  score = score_of([Fan { ..unison(pitch, 2), section: :flutes }], [])
  var dry = synth_for(score, :held), in_hall = synth_for(score, :held)
  in_hall.is_in_hall = true
  levels = [hear_both_ears(edit dry, 2.0), hear_both_ears(edit in_hall, 2.0)].map(
    it => level_of(around(it, 1.9))
  )
  expect -1.5 <= levels[1] - levels[0] <= 4.0
}

test "a chord that rings on doesn't cancel the threads that stay on its note" {
  set_time_limit(120s)
  var rng = random.new(each(0..40))
  pitch = 4800 + 100 * rng.below(36)
  fan = Fan { ..unison(pitch, 2 + rng.below(8)), section: Section.all[rng.below(4)] }
  heard = hear_score_in_hall(
    with_written(score_of([fan], []), 2000 + rng.below(100), [pitch]),
    :playing,
    0.0,
    4.0,
  )
  before = note_level(around(heard, 1.3), pitch)
  for tenth in 20..39 {
    expect note_level(around(heard, F64(tenth) / 10.0), pitch) > before - 3.0
  }
}

// The level in the 0.2 s before a score's first chord, against the level from 4 s to 1 s before it.
fn swell(score: Score, lead_seconds: F64) -> F64 {
  heard = hear_score_in_hall(score, :playing, moment_of_chord(score) - lead_seconds, lead_seconds)
  level_of(excerpt(heard, lead_seconds - 0.2, lead_seconds))
    - level_of(excerpt(heard, lead_seconds - 4.0, lead_seconds - 1.0))
}

test "three fans in unison swell at their Tutti, whatever their size" {
  set_time_limit(120s)
  score = three_unisons(each(48, 2, 8, 24, 28), each(Section.strings, Section.flutes))
  expect swell(score, 22.0) >= 2.0
}

const two_octaves = level_fan(0, 30_000, 4800, 7200, 48)

test "a chord that pins all of 48 threads swells, and a lighter one leaves no hole" {
  set_time_limit(120s)
  (pull, pinned, least) =
    each((Pull.tutti, 48, 2.0), (Pull.full, 48, 2.0), (Pull.firm, 10, -1.0), (Pull.light, 4, -1.0))
  score = bare(with_written(score_of([two_octaves], []), 22_000, [5500, 6000, 6400], pull: pull))
  expect summarize(weave(score), score.markers[0]).pinned == pinned
  expect swell(score, 22.0) >= least
}

test "with no chord, 48 threads are about 19.6 dB under full scale" {
  set_time_limit(120s)
  heard = hear_score_in_hall(bare(score_of([two_octaves], [])), :playing, 0.0, 25.0)
  expect level_of(excerpt(heard, 5.0, 25.0)).is_near(-19.6, 3.0)
}

test "a chord on 384 threads swells, and doesn't clip" {
  set_time_limit(120s)
  score = bare(score_of(List.filled(8, two_octaves), [(22_000, :c, :major)]))
  expect swell(score, 22.0) >= 2.0
  expect hear_score_in_hall(score, :playing, 21.0, 1.5).all(sample => sample.abs() < 0.95)
}

test "any chord that pins every thread swells, and no other drops" {
  set_time_limit(120s)
  score = gathering(u32(each(100..200)))
  is_whole = weave(score).all(thread => not thread.pins.is_empty())
  expect swell(score, 4.5) >= if is_whole { 2.0 } else { -1.0 }
}

test "a fan that's left out is heard at one level while a chord swells beside it" {
  fans = [level_fan(0, 30_000, 4800, 5500, each(2, 48)), unison(7800, each(2, 13, 48))]
  var score = bare(score_of(fans, [(3000, :c, :major)]))
  score.set_playing(0, :teal, false)
  heard = hear_score_in_hall(score, :playing, 0.0, 3.6)
  before = note_level(around(heard, 2.2), 7800)
  for tenth in 25..=35 {
    expect note_level(around(heard, F64(tenth) / 10.0), 7800).is_near(before, 1.0)
  }
}
