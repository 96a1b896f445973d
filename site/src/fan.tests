const wedge = Fan {
  silk: :gold,
  first: Guide { from: Point { time: 1000, pitch: 5000 }, to: Point { time: 3000, pitch: 7000 } },
  second: Guide { from: Point { time: 9000, pitch: 6000 }, to: Point { time: 8000, pitch: 6400 } },
  count: 3,
}

fn ends(fan: Fan) -> List<(Int, Int, Int, Int)> {
  fan.slides().map(it => (it.start.time, it.start.pitch, it.end.time, it.end.pitch))
}

test "threads join evenly spaced marks on the two guides" {
  expect ends(wedge)
    == [(1000, 5000, 9000, 6000), (2000, 6000, 8500, 6200), (3000, 7000, 8000, 6400)]
}

test "a twist joins the marks the other way round" {
  expect ends(wedge.twisted())
    == [(1000, 5000, 8000, 6400), (2000, 6000, 8500, 6200), (3000, 7000, 9000, 6000)]
}

test "guides that lie on each other still give every thread" {
  fan = Fan { ..wedge, second: wedge.first }
  expect ends(fan) == [(1000, 5000, 1200, 5000), (2000, 6000, 2200, 6000), (3000, 7000, 3200, 7000)]
}

test "a grip moves its own end of a guide and no other" (grip: Grip) {
  if grip == :whole { return }
  moved = wedge.moved(grip, 100, -200)
  for other in Grip.all.filter(it => it != :whole) {
    before = wedge.point_of(other)
    expected = if other == grip {
      Point.nearest(before.time + 100, before.pitch - 200)
    } else {
      before
    }

    expect moved.point_of(other) == expected
  }
}

test "a fan that's pushed at an edge stops there and keeps its shape" {
  expect ends(wedge.moved(:whole, -5000, 9000))
    == [(0, 7600, 8000, 8600), (1000, 8600, 7500, 8800), (2000, 9600, 7000, 9000)]
}
