// Why a thorough turn either gains something, or finds that nothing is left to do.
part of turn

spec fn are_ways_of(ways: [List<Thread>], threads: [Thread], marker: Marker) -> Bool {
  ways.size == threads.size
    and every at, thread in threads { are_its_ways(ways[at], thread, marker) }
}

spec fn are_its_ways(ways: [Thread], thread: Thread, marker: Marker) -> Bool {
  ways.size > 0
    and (every way in ways { way == thread or is_pinning_of(way, thread, marker) })
    and (every pitch: Pitch {
      if thread.pinned(Pin { marker, pitch }) is some(way) { ways.has(way) }
    })
    and (every way in ways { way.pins.size >= thread.pins.size })
    and if is_gathered(thread, marker) {
      ways[ways.size - 1] == thread
    } else {
      every way in ways { way.pins.size > thread.pins.size }
    }
}

spec fn is_best_of(best: [Thread], ways: [List<Thread>], marker: Marker) -> Bool {
  is_one_of_each(best, ways) and every other: List<Thread> {
    if is_one_of_each(other, ways) { not is_better(other, best, marker) }
  }
}

// This voicing leaves each thread where it is, unless it's still to be gathered.
spec fn staying(ways: [List<Thread>]) -> List<Thread> {
  require every choices in ways { choices.size > 0 }

  ways.map(choices => choices[choices.size - 1])
}

proof fn nothing_is_left_to_do(
  threads: [Thread],
  best: [Thread],
  ways: [List<Thread>],
  marker: Marker,
) {
  require are_ways_of(ways, threads, marker) and is_best_of(best, ways, marker)
  require staying(ways) == threads and not is_better(best, threads, marker)
  claim has_gathered(threads, marker) and is_voiced_best(threads, marker)

  // Any other voicing is among those that were searched.
  prove every other: List<Thread> {
    if is_revoicing(other, threads, marker) { is_one_of_each(other, ways) }
  }
}

proof fn the_best_is_a_gain(
  threads: [Thread],
  best: [Thread],
  ways: [List<Thread>],
  marker: Marker,
) {
  require are_ways_of(ways, threads, marker) and is_best_of(best, ways, marker)
  require staying(ways) != threads or is_better(best, threads, marker)
  claim is_a_gain(best, threads, marker)

  // One of the voicings that were searched keeps all of the chord's notes, so the best has as many.
  kept = ways.map(choices => choices[choices.size - 1])
  prove every tone in marker.chord.quality.tones {
    if is_sounded(threads, marker, tone) { is_sounded(kept, marker, tone) }
  }

  prove note_count(threads, marker) <= note_count(kept, marker) <= note_count(best, marker)

  // No thread loses a pin, and one that was still to be gathered gains one.
  pins_add_up(best, threads)
}

proof fn pins_add_up(after: [Thread], before: [Thread]) {
  require after.size == before.size
    and every at, thread in before { after[at].pins.size >= thread.pins.size }
  claim pin_count(after) >= pin_count(before)
  claim if pin_count(after) == pin_count(before) {
    every at, thread in before { after[at].pins.size == thread.pins.size }
  }

  if after.size > 0 {
    pins_add_up(after[..after.size - 1], before[..before.size - 1])
  }
}
