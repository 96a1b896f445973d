import ../samples { level_fan, score_of }
import ./stretch { stretch }

fn ends_of(threads: [Thread]) -> List<Int> { threads.map(thread => Int(thread.slide.end.pitch)) }

test "a thorough turn voices a chord from nothing, and then has no more to do" {
  var score = score_of([level_fan(0, 10_000, 6000, 6180, 7)], [(10_000, :c, :fifths)])
  score.set_pull(0, :firm)
  var threads = stretch(score)
  expect take_thorough_turn(edit threads, score.markers[0])
  expect ends_of(threads) == [5500, 6000, 6000, 6000, 6120, 6150, 6180]
  expect not take_thorough_turn(edit threads, score.markers[0])
}

test "a thorough turn mends a poor voicing" {
  score = score_of([level_fan(0, 10_000, 5950, 6750, 3)], [(10_000, :c, :major)])
  marker = score.markers[0]
  var threads =
    stretch(score).filter_map(thread => thread.with_pin_added(Pin { marker, pitch: 6400 }))
  expect take_thorough_turn(edit threads, marker)
  expect ends_of(threads) == [6000, 6400, 6700]
}
