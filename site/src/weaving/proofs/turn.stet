// Why a thorough turn either gains something, or finds that nothing is left to do.
part of turn

spec fn are_ways_of(ways: [List<Thread>], threads: [Thread], marker: Marker) -> Bool {
  ways.size == threads.size
    and every at, thread in threads { are_its_ways(ways[at], thread, marker) }
}

spec fn are_its_ways(ways: [Thread], thread: Thread, marker: Marker) -> Bool {
  ways.size > 0
    and (every way in ways { way == thread or is_pinning_of(way, thread, marker) })
    and (every pitch: Pitch {
      if thread.with_pin_added(Pin { marker, pitch }) is some(way) { ways.has(way) }
    })
    and (every way in ways { way.pins.size >= thread.pins.size })
    and (every way in ways { way.allowance() >= thread.allowance() })
    and if is_gathered(thread, marker) {
      ways[ways.size - 1] == thread
    } else {
      (any way in ways { way.strain() <= thread.strain() }) and every way in ways {
        way.pins.size > thread.pins.size
          and way.allowance() == thread.allowance() + marker.pull.cents
      }
    }
}

proof fn pinning_adds_its_pull(way: Thread, thread: Thread, pin: Pin) {
  require has_no_rival(thread, pin.marker) and thread.with_pin_added(pin) == way
  claim way.allowance()
    == thread.allowance()
      + if thread.pitch_on(pin.marker) is none { pin.marker.pull.cents } else { 0 }
}

spec fn is_best_of(best: [Thread], ways: [List<Thread>], marker: Marker) -> Bool {
  is_one_of_each(best, ways) and every other: List<Thread> {
    if is_one_of_each(other, ways) { not is_better(other, best, marker) }
  }
}

// This voicing leaves each thread where it is, unless it's still to be gathered.
spec fn staying(ways: [List<Thread>]) -> List<Thread> {
  require every choices in ways { choices.size > 0 }

  ways.map(choices => choices[choices.size - 1])
}

proof fn nothing_is_left_to_do(
  threads: [Thread],
  best: [Thread],
  ways: [List<Thread>],
  marker: Marker,
) {
  require are_ways_of(ways, threads, marker) and is_best_of(best, ways, marker)
  require staying(ways) == threads and not is_better(best, threads, marker)
  claim has_gathered(threads, marker) and is_voiced_best(threads, marker)

  // Any other voicing is among those that were searched.
  prove every other: List<Thread> {
    if is_revoicing(other, threads, marker) { is_one_of_each(other, ways) }
  }
}

proof fn the_best_is_a_gain(
  threads: [Thread],
  best: [Thread],
  ways: [List<Thread>],
  marker: Marker,
) {
  require are_ways_of(ways, threads, marker) and is_best_of(best, ways, marker)
  require staying(ways) != threads or is_better(best, threads, marker)
  claim is_a_gain(best, threads, marker)

  // One of the voicings that were searched keeps all of the chord's notes and adds no strain. So
  // the best has more notes, or as many with no more strain.
  kept = range_list(0, threads.size).map(at => unstrained(ways[at], threads[at], marker))
  prove is_one_of_each(kept, ways)
  prove if staying(ways) == threads { kept == threads }
  prove every note in marker.notes() {
    if is_sounded(threads, marker, note) { is_sounded(kept, marker, note) }
  }

  prove note_count(threads, marker) <= note_count(kept, marker) <= note_count(best, marker)
  strain_adds_up(best, kept, threads)

  // No thread loses a pin, and one that was still to be gathered gains one.
  pins_add_up(best, threads)
}

// The thread as it is, or else on a note that the marker's pull can catch.
spec fn unstrained(ways: [Thread], thread: Thread, marker: Marker) -> Thread {
  require are_its_ways(ways, thread, marker)
  claim ways.has(result) and result.strain() <= thread.strain()
  claim every way in ways { way.allowance() >= result.allowance() }
  claim if is_gathered(thread, marker) { result == thread }

  if is_gathered(thread, marker) { return thread }
  ways.first_where(way => way.strain() <= thread.strain()) else thread
}

proof fn strain_adds_up(best: [Thread], kept: [Thread], threads: [Thread]) {
  require best.size == threads.size and kept.size == threads.size
  require every at, thread in threads {
    kept[at].strain() <= thread.strain() and best[at].allowance() >= kept[at].allowance()
  }

  claim total_strain(best) - total_strain(threads) <= total_tilt(best) - total_tilt(kept)

  if threads.size > 0 {
    last = threads.size - 1
    strain_adds_up(best[..last], kept[..last], threads[..last])
  }
}

proof fn pins_add_up(after: [Thread], before: [Thread]) {
  require after.size == before.size
    and every at, thread in before { after[at].pins.size >= thread.pins.size }
  claim pin_count(after) >= pin_count(before)
  claim if pin_count(after) == pin_count(before) {
    every at, thread in before { after[at].pins.size == thread.pins.size }
  }

  if after.size > 0 {
    pins_add_up(after[..after.size - 1], before[..before.size - 1])
  }
}

pub proof fn revoicing_keeps_the_threads(after: [Thread], before: [Thread], marker: Marker) {
  require is_revoicing(after, before, marker)
  claim has_only_added(after, before, marker)
  claim every at, thread in before {
    every pin in thread.pins { pin.marker.time == marker.time or after[at].pins.has(pin) }
  }
}
