import ./fan { Guide }
import ./paper { Point }

const c_major = Chord { root: :c, quality: :major }

fn with_markers(times: [Time]) -> Score {
  var score = Score()
  for time in times { _ = score.add_marker(time, c_major) }
  score
}

fn fan_of(silk: Silk) -> Fan {
  guide = Guide { from: Point { time: 0, pitch: 4000 }, to: Point { time: 0, pitch: 5000 } }
  Fan { silk, first: guide, second: guide, count: 2 }
}

test "each fan takes the first free silk, until there are eight" {
  var score = Score()
  while score.free_silk() is some(silk) { score.put_fan(fan_of(silk)) }
  expect score.fans.size == 8
  score.remove_fan(:coral)
  expect score.free_silk() == Silk.coral
  score.put_fan(Fan { ..fan_of(:teal), count: 9 })
  expect score.fans.map(fan => fan.count) == [2, 9, 2, 2, 2, 2, 2]
}

test "a new fan plays in every chord, even in the silk of one that was left out" {
  var score = with_markers([5000, 9000])
  for silk in [Silk.gold, :teal] {
    score.put_fan(fan_of(silk))
    score.set_playing(1, silk, false)
  }

  score.put_fan(Fan { ..fan_of(:teal), count: 9 })
  expect score.markers.map(marker => marker.left_out.size) == [0, 2]
  score.remove_fan(:teal)
  score.put_fan(fan_of(:teal))
  expect score.markers[1].is_played_by(:teal) and not score.markers[1].is_played_by(:gold)
}

test "a marker is refused next to another, or when there are twelve" {
  expect with_markers([5000, 5999]) fails Refusal.too_close
  expect with_markers([5000, 6000]).markers.size == 2
  expect with_markers(List.filled_by(13, i => i * 2000)) fails Refusal.too_many
}

fn after_moving_to(time: Int) -> Int {
  var score = with_markers([2000, 10_000, 11_500, 29_500])
  score.move_marker(0, time)
  score.markers[0].time
}

test "a moved marker stops at the nearest place that has room" {
  expect [7000, 9400, 10_700, 10_800, -300, 31_000].map(time => after_moving_to(time))
    == [7000, 9000, 9000, 12_500, 0, 28_500]
}

test "a score reads back from JSON" (score: Score) {
  expect json.try_decode<Score>(json.encode(score)) == score
}

test "a score that breaks the rules isn't read" {
  text = json.encode(with_markers([5000, 6000]))
  expect json.try_decode<Score>(text) is not none
  expect json.try_decode<Score>(text.replace("6000", "5000")) is none
  expect json.try_decode<Score>(text.replace("6000", "30001")) is none
}

test "a nudged marker moves that way if there's any room, and no further than it must" (
  times: List<Time>,
  is_leftward: Bool,
) {
  var others = Score(), direction = if is_leftward { -1 } else { 1 }
  for time in times {
    _ = others.add_marker(time, c_major) catch _ { continue }
  }

  marker = others.markers.first() else return
  var score = copy others
  others.remove_marker(marker.id)

  // A run of nudges brings it right up against any neighbour that's near.
  for _ in 0..12 {
    from = score.markers[0].time
    var room = List<Int>(), time = from + direction
    while Time.of(time) is some(it) and (room.is_empty() or (it - from).abs() <= 250) {
      if others.has_room_at(it) { room.push(it) }
      time += direction
    }

    score.nudge_marker(marker.id, 250 * direction)
    expect score.markers[0].time == (room.last() else from)
  }
}
