import ./fan { Fan }
import ./paper { Pitch, Time }
import ./samples { fullest, level_fan, score_of }
import ./score { Bells }
import ./weaving/weave { weave }

fn line(start: Time, from: Pitch, end: Time, to: Pitch) -> Slide {
  Slide.between(Point { time: start, pitch: from }, Point { time: end, pitch: to })
}

test "two threads cross where they have the same pitch" {
  expect crossing(line(0, 4000, 8000, 8000), line(1000, 5500, 9000, 5500))
    == Point { time: 3000, pitch: 5500 }
}

test "threads don't cross if they only touch, lie together, or would meet beyond an end" {
  rising = line(0, 4000, 8000, 8000)
  expect crossing(rising, line(0, 4000, 8000, 5000)) is none
  expect crossing(rising, line(2000, 5001, 6000, 6999)) is none
  expect crossing(rising, line(4000, 5500, 9000, 5500)) is none
  expect crossing(rising, line(8000, 8000, 9000, 4000)) is none
}

test "each bell is on two threads" (fans: (Fan, Fan)) {
  score = score_of([fans.0, fans.1], [])
  threads = weave(score)
  for bell in bells(score, threads) {
    time = F64(bell.time)

    // A bell's time is rounded to a tick, and its pitch to a cent.
    expect threads.count(it => {
      it.slide.spans(bell.time)
        and it.slide.pitch_at(time).is_near(F64(bell.pitch), 1.0 + it.slide.slope().abs())
    }) >= 2
  }
}

test "the setting limits how many ring, and lone crossings all do" {
  var score = fullest()
  threads = weave(score)
  for (setting, most) in [(Bells.off, 0), (Bells.few, 90), (Bells.many, 360)] {
    score.bells = setting
    times = bells(score, threads).map(bell => bell.time)
    expect most * 9 / 10 <= times.size <= most and times == times.sorted()
  }

  fans = [level_fan(0, 9000, 5000, 6000, 2), level_fan(0, 8000, 4000, 8000, 2).twisted()]
  lone = score_of(fans, [])
  expect bells(lone, weave(lone)).map(bell => (Int(bell.time), Int(bell.pitch)))
    == [(2000, 5000), (4000, 6000), (6000, 5000)]
}
