// Chosen scores come first, and then generated ones, which are checked against plain searches.
import ../chord { Chord, Pull, Root }
import ../fan { Fan }
import ../paper { Point, Time }
import ../samples {
  crowded, level_fan, mixed, progression, rewritten, score_of, unison, upright, with_some_tutti,
  with_tutti, with_written,
}
import ./plain_model { is_in, lone_pivot, tilt_through, voices }
import ./weave { weave }
import ./woven { pins_on_each, sounded_notes }

test "a chord is complete beside one that could take every thread" {
  fan = level_fan(0, 30_000, 4800, 7200, 24)
  var score = score_of([fan], [(14_000, :c, :major), (each(13_000, 15_000, 16_000), :d, :major)])
  score.set_pull(1, each(Pull.full, Pull.firm, Pull.light))
  expect sounded_notes(score) == ["C E G", "D F♯ A"]
}

test "a progression is complete to its last chord" {
  notes: List<Text> = ["D F A", "B♭ D F A", "F A C", "C E G D", "G B♭ D F", "A C E"]
  expect sounded_notes(progression(5, 6000, 5000)) == notes[..5].list()
  expect sounded_notes(progression(9, 5000, 2500)) == notes + notes[..3].list()
  expect sounded_notes(progression(9, 5000, 2500, pull: :firm)) == notes + notes[..3].list()
}

test "a note stays missing if no pin is spare" {
  fan = level_fan(0, 30_000, 6000, 6700, 2)
  score = score_of([fan], [(5000, :c, :major), (15_000, :f, :major), (25_000, :g, :major)])
  expect sounded_notes(score) == ["C E", "F C", ""]
}

test "a written chord's missing notes come before the spare pins of named ones" {
  named = score_of([unison(6500, 3)], [(5000, :f, :octaves), (10_000, :f, :octaves)])
  score = with_written(named, 30_000, [6000, 7200])
  expect sounded_notes(score) == ["F", "F", "C4 C5"]
  expect weave(score).all(thread => thread.pins.size <= 2)
}

// The markers that each thread is bound to, by their place among the chords.
fn markers_on(threads: [Thread]) -> List<List<Int>> {
  threads.map(thread => thread.pins.map(pin => Int(pin.marker.id)).sorted())
}

test "a thread gives up both of its pins if it must" {
  // Both threads lie on C, and neither could reach F♯ while it stayed on C a second away.
  fan = level_fan(0, 30_000, 6000, 6000, 2)
  threads = weave(
    score_of([fan], [(19_000, :c, :octaves), (20_000, :c, :octaves), (21_000, :f_sharp, :octaves)])
  )

  expect markers_on(threads).sorted() == [[0, 1], [2]]
}

test "a chord's last thread on a note is never taken, though its other pin is spare" {
  // The threads go from C and G to C, and E♭ is out of their reach while they stay on the first
  // two.
  fan = Fan { ..level_fan(0, 30_000, 6000, 6000, 2), first: upright(0, 6000, 6700) }
  threads =
    weave(score_of([fan], [(0, :c, :fifths), (30_000, :c, :octaves), (1000, :e_flat, :octaves)]))

  expect markers_on(threads) == [[0, 1], [0, 1]]
}

test "a thread moves to another of a Tutti's notes, if it can then supply a chord and stay" {
  // F4 can be reached only from E4, by a thread that was drawn on C4.
  fans = [unison(5800, 3), unison(6000, 3)]
  tutti = with_written(score_of(fans, []), 14_000, [6000, 6400], pull: :tutti)
  expect pins_on_each(with_written(tutti, 18_000, [6500])) == [6, 1]
}

test "a note is supplied by a fan that the Tutti leaves out, though that takes more tilt" {
  named = score_of(
    [unison(6100, 3), unison(6600, 2)],
    [(14_000, :c, :octaves), (11_000, :f_sharp, :octaves), (12_000, :f_sharp, :octaves)],
  )

  var score = with_written(with_tutti(named, [0]), 15_000, [6200])
  score.set_playing(0, :teal, false)
  expect pins_on_each(score) == [3, 1, 1, 1]
}

// The tilt that's added by each way of sounding a pitch that gives up only spare pins.
fn tilts_to_sound(threads: [Thread], marker: Marker, pitch: Pitch) -> List<Int> {
  point = Point { time: marker.time, pitch }
  var tilts = List<Int>()
  for thread in threads {
    (start, end) = (thread.drawn.start, thread.drawn.end)
    if marker.time < start.time or marker.time > end.time { continue }
    if marker.left_out.has(thread.silk) { continue }
    needed = thread.pins.filter(pin => voices(threads, pin.marker, pin.pitch) == 1)
    var pivots = List<Point>()
    if needed.is_empty() { pivots.push(lone_pivot(point, thread.drawn)) }

    for pin in thread.pins {
      if pin.marker != marker and needed.all(it => it == pin) { pivots.push(pin.point()) }
    }

    for pivot in pivots {
      tilt = tilt_through(pivot, point, thread.drawn) else continue
      tilts.push(tilt - thread.tilt())
    }
  }

  tilts
}

test "no chord lacks a note that a thread could sound by giving up spare pins" (seed: u32) {
  score = each(
    crowded(seed),
    rewritten(crowded(seed), seed),
    mixed(seed),
    with_some_tutti(mixed(seed), seed),
  )

  threads = weave(score)
  for marker in score.markers {
    for pitch in 3600..=9600 by 100 {
      if is_in(marker, pitch) and voices(threads, marker, pitch) == 0 {
        expect tilts_to_sound(threads, marker, pitch).is_empty()
      }
    }
  }
}

test "a note is supplied for the least added tilt" (seed: u32, root: Root) {
  score = crowded(seed)
  before = weave(score)
  for time in 1000..30_000 by 4000 {
    if not score.has_room_at(time) { continue }
    marker = Marker { id: 99, time, chord: Chord { root, quality: :octaves } }
    var tilts = List<Int>(), after = copy before
    for pitch in 3600 + root.semitones * 100..=9600 by 1200 {
      tilts.extend(tilts_to_sound(before, marker, pitch))
    }

    expect supply(edit after, marker) == not tilts.is_empty()
    expect after.sum(it => it.tilt()) - before.sum(it => it.tilt()) == (tilts.min() else 0)
  }
}

test "a supplier costs the Tuttis the fewest pins, and then adds the least tilt" (
  seed: u32,
  root: Root,
  time: Time,
) {
  score = with_some_tutti(each(crowded(seed), mixed(seed)), seed)
  if not score.has_room_at(time) { return }
  marker = Marker { id: 99, time, chord: Chord { root, quality: :octaves } }
  before = weave(score)
  var prices = List<(Int, Int)>(), after = copy before
  for pitch in 3600 + root.semitones * 100..=9600 by 1200 {
    prices.extend(prices_to_sound(before, Point { time, pitch }))
  }

  expect supply(edit after, marker) == not prices.is_empty()
  lost = before.sum(it => tuttis_on(it)) - after.sum(it => tuttis_on(it))
  expect (lost, after.sum(it => it.tilt()) - before.sum(it => it.tilt()))
    == (prices.min() else (0, 0))
}

fn tuttis_on(thread: Thread) -> Int { thread.pins.count(pin => pin.marker.pull == :tutti) }

// The Tutti pins lost and the tilt added, by each way of meeting a point that gives up only spare
// pins. A Tutti's spare pin may move to any of its notes.
fn prices_to_sound(threads: [Thread], point: Point) -> List<(Int, Int)> {
  var prices = List<(Int, Int)>()
  for thread in threads.filter(it => it.drawn.spans(point.time)) {
    needed = thread.pins.filter(pin => voices(threads, pin.marker, pin.pitch) == 1)
    var pivots = List<(Point, Int)>()
    if needed.is_empty() { pivots.push((lone_pivot(point, thread.drawn), 0)) }
    for pin in thread.pins {
      is_tutti = pin.marker.pull == :tutti
      if needed.all(it => it == pin) { pivots.push((pin.point(), Int(is_tutti))) }
      for pitch in 3600..=9600 by 100 {
        if is_tutti and needed.is_empty() and is_in(pin.marker, pitch) {
          pivots.push((Point { time: pin.marker.time, pitch }, 1))
        }
      }
    }

    for (pivot, tuttis) in pivots {
      tilt = tilt_through(pivot, point, thread.drawn) else continue
      prices.push((tuttis_on(thread) - tuttis, tilt - thread.tilt()))
    }
  }

  prices
}
