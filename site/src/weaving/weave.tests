import ../chord { Pull, Quality, Root }
import ../examples { Example }
import ../fan { Fan, Silk }
import ../paper { Time }
import ../samples {
  cadence, crowded, curved_fan, full_of_ties, fullest, fullest_written, level_fan, mixed, pair,
  progression, rewritten, score_of, unison, with_some_tutti, with_tutti, with_written,
}
import ../thread { Pin }
import ./notes { note_count }

fn sung_at(threads: [Thread], marker: Marker) -> List<Int> {
  voicing_of(threads, marker).map(choice => Int(choice.pitch))
}

fn pins_on_each(score: Score) -> List<Int> {
  threads = weave(score)
  score.markers.map(marker => voicing_of(threads, marker).size)
}

test "each thread goes to its nearest note when that sounds the whole chord" {
  // The threads lie at 5950, 6350 and 6750, and the marker is halfway along them.
  score = score_of([level_fan(0, 10_000, 5950, 6750, 3)], [(5000, :c, :major)])
  threads = weave(score)
  expect sung_at(threads, score.markers[0]) == [6000, 6400, 6700]
  expect threads.map(it => (it.slide.start.pitch, it.slide.end.pitch))
    == [(5950, 6050), (6350, 6450), (6750, 6650)]
}

test "a narrow fan is spread so that the whole chord is heard" {
  score = score_of([level_fan(0, 10_000, 5980, 6020, 3)], [(10_000, :c, :major)])
  expect sung_at(weave(score), score.markers[0]) == [5500, 6000, 6400]
}

test "a lighter pull takes only the nearest threads, and one for each missing note" {
  // The threads lie at 6000, 6030, 6060 and so on to 6180, and the marker is at their end.
  var score = score_of([level_fan(0, 10_000, 6000, 6180, 7)], [(10_000, :c, :fifths)])
  expect weave(score).map(it => Int(it.slide.end.pitch))
    == [6000, 6000, 6000, 6000, 6000, 6000, 6700]
  score.set_pull(0, :firm)
  expect weave(score).map(it => Int(it.slide.end.pitch))
    == [5500, 6000, 6000, 6000, 6120, 6150, 6180]
  score.set_pull(0, :light)
  expect weave(score).map(it => Int(it.slide.end.pitch))
    == [5500, 6000, 6060, 6090, 6120, 6150, 6180]
}

test "a marker leaves alone the threads that don't reach it" {
  fans = [level_fan(0, 8000, 5000, 6000, 4), level_fan(9000, 20_000, 5050, 6050, 5)]
  score = score_of(fans, [(3000, :d, :minor), (25_000, :c, :major)])
  expect pins_on_each(score) == [4, 0]
  expect weave(score)[4..].all(thread => thread.slide == thread.drawn)
}

test "two markers both get every thread, and more than two share them evenly" {
  fan = level_fan(0, 30_000, 5000, 8000, 24)
  chords: List<(Time, Root, Quality)> = [
    (3000, :c, :major), (27_000, :f, :major), (11_000, :a, :minor), (19_000, :g, :seventh),
  ]

  expect pins_on_each(score_of([fan], chords[..2])) == [24, 24]
  expect pins_on_each(score_of([fan], chords[..3])) == [16, 16, 16]

  // G7 takes one more than its share, to sound its B.
  expect pins_on_each(score_of([fan], chords)) == [12, 11, 12, 13]
}

test "an earlier chord gives way if that saves tilt at a later one" {
  // C is a little nearer than G. But once all three threads have to end on G, only one stays on C.
  fan = level_fan(0, 20_000, 6340, 6340, 3)
  alone = score_of([fan], [(2000, :c, :fifths)])
  both = score_of([fan], [(2000, :c, :fifths), (18_000, :g, :octaves)])
  expect sung_at(weave(alone), alone.markers[0]).sorted() == [6000, 6000, 6700]
  expect sung_at(weave(both), both.markers[0]).sorted() == [6000, 6700, 6700]
}

// Tries every note on the paper for every thread. None may be a pin that was missed, or a way to
// tilt a thread less without silencing one of the chord's notes.
fn expect_nothing_better(score: Score) {
  threads = weave(score)
  for marker in score.markers {
    voicing = voicing_of(threads, marker)
    for thread in threads {
      for pitch in 3600..=9600 by 100 {
        other = thread.with_pin_added(Pin { marker, pitch }) else continue
        pinned_pitch = thread.pitch_on(marker) else {
          expect other.tilt() - thread.tilt() > marker.pull.cents
          continue
        }

        note = marker.note_of(pinned_pitch)
        is_needed = voicing.count(choice => choice.note == note) == 1
        if not is_needed or marker.note_of(pitch) == note { expect other.tilt() >= thread.tilt() }
      }
    }
  }
}

test "no thread is left out or tilted more than it needs" (
  fans: (Fan, Fan),
  chords: List<(Time, Root, Quality)>,
  pulls: [Pull; 12],
) {
  var score = score_of([fans.0, fans.1], chords)
  for id, pull in pulls { score.set_pull(u8(id), pull) }
  expect_nothing_better(score)
}

test "after pins are given up, each chord still gathers its threads and tilts them least" (
  seed: u32,
) {
  expect_nothing_better(crowded(seed))
}

test "the fullest score is woven, and each of its chords is complete" {
  score = fullest()
  threads = weave(score)
  expect threads.size == 384
  for marker in score.markers { expect note_count(threads, marker) == marker.notes().size }

  expect_nothing_better(score)
}

// The notes that each chord sounds, in the chord's own order.
fn notes_of(score: Score) -> List<Text> {
  threads = weave(score)
  score.markers.map(marker => {
    voicing = voicing_of(threads, marker)
    sounded = marker.notes().filter(note => voicing.any(it => it.note == note))
    sounded.map(note => marker.note_name(note)).join(" ")
  })
}

test "a chord is complete beside one that could take every thread" {
  fan = level_fan(0, 30_000, 4800, 7200, 24)
  var score = score_of([fan], [(14_000, :c, :major), (each(13_000, 15_000, 16_000), :d, :major)])
  score.set_pull(1, each(Pull.full, Pull.firm, Pull.light))
  expect notes_of(score) == ["C E G", "D F♯ A"]
}

test "a progression is complete to its last chord" {
  notes: List<Text> = ["D F A", "B♭ D F A", "F A C", "C E G D", "G B♭ D F", "A C E"]
  expect notes_of(progression(5, 6000, 5000)) == notes[..5].list()
  expect notes_of(progression(9, 5000, 2500)) == notes + notes[..3].list()
  expect notes_of(progression(9, 5000, 2500, pull: :firm)) == notes + notes[..3].list()
}

test "a note stays missing if no pin is spare" {
  fan = level_fan(0, 30_000, 6000, 6700, 2)
  score = score_of([fan], [(5000, :c, :major), (15_000, :f, :major), (25_000, :g, :major)])
  expect notes_of(score) == ["C E", "F C", ""]
}

// The pitches at which each thread starts and ends, from the lowest.
fn ends_of(score: Score) -> List<(Int, Int)> {
  weave(score).map(it => (Int(it.slide.start.pitch), Int(it.slide.end.pitch))).sorted()
}

test "threads that end at the top of the paper reach a near note by their other ends" {
  expect ends_of(score_of([pair(6000, 9600)], [(15_000, :g, :octaves)]))
    == [(6200, 9600), (6200, 9600)]

  fifths = score_of([pair(6000, 9600)], [(15_000, :g, :fifths)])
  expect ends_of(fifths) == [(6000, 8800), (6200, 9600)] and notes_of(fifths) == ["G D"]
}

test "an end that's near the edge goes as far as the edge, and the other end does the rest" {
  expect ends_of(score_of([pair(6000, 9500)], [(20_000, :d_flat, :octaves)]))
    == [(6300, 9600), (6300, 9600)]
}

test "a Light chord gets its note from a thread that starts at the bottom of the paper" {
  var score = score_of([pair(3600, 6000)], [(10_000, :g, :octaves)])
  score.set_pull(0, :light)
  expect ends_of(score) == [(3600, 5700), (3600, 6000)] and pins_on_each(score) == [1]
}

test "a Light chord lets go of a second thread that a later chord has made costly" {
  fan = level_fan(0, 30_000, 4800, 7200, 4)
  var score = score_of([fan], [(5000, :c, :major), (11_000, :d, :minor)])
  expect pins_on_each(score)[0] == 4 and notes_of(score) == ["C E G", "D F A"]
  expect ends_of(score) == [(4633, 5633), (5333, 6333), (6316, 6816), (7033, 8033)]

  score.set_pull(0, :light)
  expect pins_on_each(score)[0] == 3 and notes_of(score) == ["C E G", "D F A"]
}

test "a Light chord keeps a fan's curve beside a Full one" {
  var score = score_of([curved_fan], [(16_000, :g, :major), (18_000, :a, :minor)])
  score.set_pull(0, :light)
  expect notes_of(score) == ["G B D", "A C E"]

  (threads, marker) = (weave(score), score.markers[0])
  var costs = List<Int>()
  for thread in threads {
    note = marker.note_of(thread.pitch_on(marker) else continue)
    if voicing_of(threads, marker).count(it => it.note == note) == 1 { continue }
    other = thread.pins.first_where(pin => pin.marker != marker)
    freed = if other is some(pin) {
      thread.with_pins_replaced(pin, none)?.tilt() else continue
    } else {
      0
    }

    costs.push(thread.tilt() - freed)
  }

  expect costs.filter(cost => cost > 40) == []
}

// How many threads are on each of a chord's notes.
fn counts_at(score: Score, id: Int) -> List<Int> {
  voicing = voicing_of(weave(score), score.markers[id])
  score.markers[id].notes().map(note => Int(voicing.count(it => it.note == note)))
}

test "two written notes an octave apart each get a thread, where a named one is content with one" {
  var score = with_written(score_of([unison(6500, 3)], []), 25_000, [6000, 7200], pull: :light)
  expect counts_at(score, 0) == [1, 1]
  expect ends_of(score) == [(6500, 5900), (6500, 6500), (6500, 7340)]
  score.set_pull(0, :full)
  expect counts_at(score, 0) == [2, 1]

  var named = score_of([unison(6500, 3)], [(25_000, :c, :octaves)])
  named.set_pull(0, :light)
  expect counts_at(named, 0) == [1]
}

test "a written note isn't met in a nearer octave" {
  score = with_written(score_of([unison(6000, 2)], []), 15_000, [5900, 6000, 6200, 8400])
  expect counts_at(score, 0) == [1, 1, 0, 0] and ends_of(score) == [(6000, 5800), (6000, 6000)]
}

test "a written chord's missing notes come before the spare pins of named ones" {
  named = score_of([unison(6500, 3)], [(5000, :f, :octaves), (10_000, :f, :octaves)])
  score = with_written(named, 30_000, [6000, 7200])
  expect notes_of(score) == ["F", "F", "C4 C5"]
  expect weave(score).all(thread => thread.pins.size <= 2)
}

test "a cluster of eight notes gets eight threads" {
  cluster = with_written(score_of([unison(6000, 9)], []), 30_000, [
    5700, 5800, 5900, 6000, 6100, 6200, 6300, 6400,
  ])

  expect counts_at(cluster, 0) == [1, 1, 1, 2, 1, 1, 1, 1]
}

test "written chords gather their threads and tilt them least, among named ones" (seed: u32) {
  expect_nothing_better(rewritten(each(crowded(seed), full_of_ties(seed)), seed))
}

test "a chord never pins a fan that it leaves out, even for a missing note" {
  var score = score_of([unison(6000, 2), unison(6600, 2)], [(15_000, :c, :major)])
  expect counts_at(score, 0) == [2, 1, 1]
  score.set_playing(0, :teal, false)
  expect counts_at(score, 0) == [1, 1, 0]
  expect ends_of(score) == [(6000, 6000), (6000, 6800), (6600, 6600), (6600, 6600)]
  score.set_playing(0, :gold, false)
  expect weave(score) == stretch(score)
}

test "a later chord takes no share of a fan that it leaves out" {
  fan = level_fan(0, 30_000, 4800, 7200, 24)
  two = score_of([fan], [(8000, :c, :major), (15_000, :f, :major)])
  var three = score_of([fan], [(8000, :c, :major), (15_000, :f, :major), (22_000, :g, :major)])
  expect weave(three) != weave(two)
  three.set_playing(2, :gold, false)
  expect weave(three) == weave(two)
}

test "a chord that leaves out every fan might as well not be there" (seed: u32, pick: u8) {
  var silent = mixed(seed), without = mixed(seed)
  id = silent.markers[pick % silent.markers.size].id
  for silk in Silk.all { silent.set_playing(id, silk, false) }
  without.remove_marker(id)
  expect weave(silent) == weave(without)
}

test "chords that leave out fans gather the other threads and tilt them least" (seed: u32) {
  expect_nothing_better(mixed(seed))
}

test "the fullest score is woven with eight written notes in each chord" {
  expect_nothing_better(fullest_written(1))
}

test "a Tutti pins every thread wherever it stands, and the other chords share what's left" {
  expect pins_on_each(cadence) == [16, 16, 16]

  // The earlier of the other two takes one more than its half, to sound all of its notes.
  (id, pins) = each((u8(0), [24, 13, 11]), (u8(1), [13, 24, 11]), (u8(2), [13, 11, 24]))
  score = with_tutti(cadence, [id])
  expect pins_on_each(score) == pins.list() and notes_of(score) == ["C E G", "F A C", "G B D"]
}

test "the last of four chords pins every thread once it's Tutti" {
  chords: List<(Time, Root, Quality)> = [
    (6000, :c, :major), (12_000, :a, :minor), (18_000, :f, :major), (24_000, :g, :major),
  ]

  score = with_tutti(score_of(cadence.fans, chords), [3])
  expect pins_on_each(score)[3] == 24 and notes_of(score) == ["C E G", "A C E", "F A C", "G B D"]
}

test "a written Tutti is voiced as it is at Full" {
  score = with_written(score_of([unison(6500, 3)], []), 25_000, [6000, 7200], pull: :tutti)
  expect counts_at(score, 0) == [2, 1]
  expect ends_of(score) == [(6500, 5900), (6500, 5900), (6500, 7340)]
}

test "a chord that's alone has the same threads at Tutti as at Full" (seed: u32) {
  var score = each(crowded(seed), full_of_ties(seed), mixed(seed))
  for id in 1..12 { score.remove_marker(u8(id)) }
  score.set_pull(0, :full)
  expect weave(with_tutti(score, [0])).map(it => it.slide) == weave(score).map(it => it.slide)
}

test "a Tutti has no call on a fan that it leaves out" {
  named = score_of(
    [unison(6000, 6), unison(6400, 6), unison(6700, 6)],
    [(8000, :c, :major), (15_000, :c, :major)],
  )

  var score = with_written(named, 22_000, [6000, 6400, 6700], pull: :tutti)
  score.set_playing(2, :coral, false)
  pinned = weave(score).filter(it => it.pitch_on(score.markers[2]) is not none)
  expect pinned.size == 12 and pinned.all(it => it.silk != :coral)
  expect notes_of(score) == ["C E G", "C E G", "C4 E4 G4"]
}

test "two Tuttis each pin the whole of their own fan" {
  var score = with_tutti(cadence, [0, 2])
  score.put_fan(Fan { ..level_fan(0, 30_000, 7800, 9000, 6), silk: :teal })
  score.set_playing(0, :teal, false)
  score.set_playing(2, :gold, false)
  pins = pins_on_each(score)
  expect pins[0] == 24 and pins[2] == 6 and notes_of(score) == ["C E G", "F A C", "G B D"]
}

test "three Tuttis share the threads as Full chords do, since a thread has only two pins" {
  expect pins_on_each(with_tutti(cadence, [0, 1, 2])) == [16, 16, 16]
}

test "a Tutti gives up just the threads that a near chord needs for its notes" {
  fan = level_fan(0, 30_000, 4800, 7200, 24)
  score = score_of([fan], [(14_000, :c, :major), (each(13_000, 15_000), :d, :major)])
  expect pins_on_each(with_tutti(score, [0])) == [21, 3]
  expect pins_on_each(with_tutti(score, [1])) == [3, 21]
  expect notes_of(with_tutti(score, [each(0, 1)])) == ["C E G", "D F♯ A"]
}

test "a thread moves to another of a Tutti's notes, if it can then supply a chord and stay" {
  // F4 can be reached only from E4, by a thread that was drawn on C4.
  fans = [unison(5800, 3), unison(6000, 3)]
  tutti = with_written(score_of(fans, []), 14_000, [6000, 6400], pull: :tutti)
  expect pins_on_each(with_written(tutti, 18_000, [6500])) == [6, 1]
}

test "a note is supplied by a fan that the Tutti leaves out, though that takes more tilt" {
  named = score_of(
    [unison(6100, 3), unison(6600, 2)],
    [(14_000, :c, :octaves), (11_000, :f_sharp, :octaves), (12_000, :f_sharp, :octaves)],
  )

  var score = with_written(with_tutti(named, [0]), 15_000, [6200])
  score.set_playing(0, :teal, false)
  expect pins_on_each(score) == [3, 1, 1, 1]
}

test "with Tuttis too, each chord gathers its threads and tilts them least" (seed: u32) {
  expect_nothing_better(with_some_tutti(each(full_of_ties(seed), mixed(seed)), seed))
}

test "another chord never costs a Tutti one of its notes" (seed: u32) {
  score = with_some_tutti(each(crowded(seed), full_of_ties(seed), mixed(seed)), seed)
  var alone = copy score
  for marker in score.markers {
    if not marker.is_tutti() { alone.remove_marker(marker.id) }
  }

  (threads, threads_alone) = (weave(score), weave(alone))
  for tutti in alone.markers {
    expect note_count(threads, tutti) >= note_count(threads_alone, tutti)
  }
}

// A number that changes if either end of any thread moves.
fn fingerprint(score: Score) -> Int {
  var hash = 0
  for thread in weave(score) {
    hash =
      ((hash * 10_007 + thread.slide.start.pitch) * 10_007 + thread.slide.end.pitch) % 999_999_937
  }

  hash
}

// Scores are saved without their threads, so a change to these numbers changes people's music.
test "scores whose chords are complete keep their threads where they were recorded" {
  expect Example.all.map(example => fingerprint(example.score()))
    == [740_761_672, 813_006_758, 935_269_096, 84_098_325, 670_638_011]
  expect fingerprint(progression(9, 5000, 2500, pull: :firm)) == 74_632_198
  expect fingerprint(fullest()) == 662_470_055
}

test "crowded scores keep their threads too, and ties are broken as they were recorded" {
  expect List.filled_by(100, seed => fingerprint(crowded(u32(seed)))).sum() == 51_100_075_200
  expect List.filled_by(100, seed => fingerprint(full_of_ties(u32(seed)))).sum() == 51_186_138_900
}

// In each of these, a chord could take one more thread for exactly the same notes and tilt.
test "a voicing isn't changed for one that's only as good" {
  expect [crowded(2331), full_of_ties(1069), full_of_ties(2348)].map(score => fingerprint(score))
    == [619_618_171, 487_349_406, 277_380_945]
}

test "scores with written chords, left-out fans and Tuttis keep their threads too" {
  seeds = List.filled_by(100, seed => u32(seed))
  expect seeds.sum(it => fingerprint(mixed(it))) == 51_776_508_378
  expect seeds.sum(it => fingerprint(with_some_tutti(mixed(it), it))) == 50_604_616_719
  expect seeds.sum(it => fingerprint(with_some_tutti(full_of_ties(it), it))) == 52_576_108_456
}
