import ../chord { Quality, Root }
import ../paper { Time }
import ../samples { level_fan, score_of }
import ./weave { weave }
import ./woven { pins_on_each }

test "two markers both get every thread, and more than two share them evenly" {
  fan = level_fan(0, 30_000, 5000, 8000, 24)
  chords: List<(Time, Root, Quality)> = [
    (3000, :c, :major), (27_000, :f, :major), (11_000, :a, :minor), (19_000, :g, :seventh),
  ]

  expect pins_on_each(score_of([fan], chords[..2])) == [24, 24]
  expect pins_on_each(score_of([fan], chords[..3])) == [16, 16, 16]

  // G7 takes one more than its share, to sound its B.
  expect pins_on_each(score_of([fan], chords)) == [12, 11, 12, 13]
}

test "a later chord takes no share of a fan that it leaves out" {
  fan = level_fan(0, 30_000, 4800, 7200, 24)
  two = score_of([fan], [(8000, :c, :major), (15_000, :f, :major)])
  var three = score_of([fan], [(8000, :c, :major), (15_000, :f, :major), (22_000, :g, :major)])
  expect weave(three) != weave(two)
  three.set_playing(2, :gold, false)
  expect weave(three) == weave(two)
}
