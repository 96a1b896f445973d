import ../chord { Chord, Marker, Pull, Root }
import ../paper { Pitch, Point, Time }
import ../samples {
  crowded, curved_fan, full_of_ties, level_fan, mixed, rewritten, score_of, with_some_tutti,
}
import ../score { Score }
import ../slide { Slide }
import ../thread { Pin }
import ./plain_model { lone_pivot, tilt_through, voices }
import ./weave { voicing_of, weave }
import ./woven { ends_of, pins_on_each, sounded_notes }

// A pin of a chord that has just that one note.
fn pin_at(time: Time, pitch: Pitch, pull: Pull) -> Pin {
  chord = Chord { root: Root.all[pitch / 100 % 12], quality: :octaves }
  Pin { marker: Marker { id: u8(time / 1000), time, chord, pull }, pitch }
}

// A thread that was drawn from `start` at tick 0 to `end` at tick 10,000.
fn thread_with(start: Pitch, end: Pitch, pins: [Pin]) -> Thread {
  drawn = Slide { start: Point { time: 0, pitch: start }, end: Point { time: 10_000, pitch: end } }
  var thread = Thread(:gold, drawn)
  for pin in pins {
    thread = thread.with_pin_added(pin) else panic("the note is out of reach")
  }

  thread
}

// The number of pins and the tilt that each thread is left with.
fn after_letting_go(threads: [Thread]) -> List<(Int, Int)> {
  var after = threads.list()
  _ = let_go(edit after)
  after.map(thread => (Int(thread.pins.size), thread.tilt()))
}

test "a spare pin stays if it costs exactly its pull, and goes if it costs a cent more" {
  (pull, cents) = each((Pull.light, 40), (Pull.firm, 110))
  threads =
    [0, cents, cents + 1].map(cost => thread_with(6000, 6000 + cost, [pin_at(10_000, 6000, pull)]))
  expect after_letting_go(threads) == [(1, 0), (1, cents), (0, 0)]
}

test "a note keeps its cheapest thread, whatever that costs" {
  threads = [6900, 6500, 7100].map(end => thread_with(6000, end, [pin_at(10_000, 6000, :light)]))
  expect after_letting_go(threads) == [(0, 0), (1, 500), (0, 0)]
}

test "two pins that are each cheap beside the other go if they're costly together" {
  // Either pin alone takes nearly all of the tilt, by moving the thread's end.
  pins = [pin_at(9000, 6000, :light), pin_at(10_000, 6000, :firm)]
  threads = [6000, 6150, 6151].map(end => thread_with(6000, end, pins))
  expect after_letting_go(threads) == [(2, 0), (2, 150), (0, 0)]
}

test "a thread that loses one pin keeps the other on its note, even at the edge of the paper" {
  (spare, needed) = (pin_at(0, 8700, :light), pin_at(5000, 9000, :light))
  var threads: List<Thread> = [
    thread_with(8200, 9600, [spare, needed]),
    thread_with(8700, 8700, [spare]),
  ]
  expect let_go(edit threads)
  expect threads[0].pins == [needed] and threads[1].pins == [spare]
  expect (threads[0].slide.start.pitch, threads[0].slide.end.pitch) == (8400, 9600)
}

test "a Light chord lets go of a second thread that a later chord has made costly" {
  fan = level_fan(0, 30_000, 4800, 7200, 4)
  var score = score_of([fan], [(5000, :c, :major), (11_000, :d, :minor)])
  expect pins_on_each(score)[0] == 4 and sounded_notes(score) == ["C E G", "D F A"]
  expect ends_of(score) == [(4633, 5633), (5333, 6333), (6316, 6816), (7033, 8033)]

  score.set_pull(0, :light)
  expect pins_on_each(score)[0] == 3 and sounded_notes(score) == ["C E G", "D F A"]
}

test "a Light chord keeps a fan's curve beside a Full one" {
  var score = score_of([curved_fan], [(16_000, :g, :major), (18_000, :a, :minor)])
  score.set_pull(0, :light)
  expect sounded_notes(score) == ["G B D", "A C E"]

  (threads, marker) = (weave(score), score.markers[0])
  var costs = List<Int>()
  for thread in threads {
    note = marker.note_of(thread.pitch_on(marker) else continue)
    if voicing_of(threads, marker).count(it => it.note == note) == 1 { continue }
    other = thread.pins.first_where(pin => pin.marker != marker)
    freed = if other is some(pin) {
      thread.with_pins_replaced(pin, none)?.tilt() else continue
    } else {
      0
    }

    costs.push(thread.tilt() - freed)
  }

  expect costs.filter(cost => cost > 40) == []
}

// A plain search for a pin that should have been let go.
fn expect_no_costly_pin(score: Score) {
  threads = weave(score)
  for thread in threads {
    spare = thread.pins.filter(pin => voices(threads, pin.marker, pin.pitch) > 1)
    if spare.size == thread.pins.size {
      expect thread.tilt() <= spare.sum(pin => pin.marker.pull.cents)
    }

    for pin in spare {
      other = thread.pins.first_where(it => it != pin)?.point() else continue
      left = tilt_through(lone_pivot(other, thread.drawn), other, thread.drawn) else continue
      expect thread.tilt() - left <= pin.marker.pull.cents
    }
  }
}

test "no thread keeps spare pins that cost more than their pulls allow" (seed: u32) {
  expect_no_costly_pin(crowded(seed))
  expect_no_costly_pin(full_of_ties(seed))
  expect_no_costly_pin(rewritten(crowded(seed), seed))
  expect_no_costly_pin(rewritten(full_of_ties(seed), seed))
  expect_no_costly_pin(mixed(seed))
  expect_no_costly_pin(with_some_tutti(mixed(seed), seed))
}
