// Why a chord that can't improve its merit has gathered its threads and is voiced best.
part of turn

spec fn are_ways_of(ways: [List<Thread>], threads: [Thread], marker: Marker) -> Bool {
  ways.size == threads.size
    and every at, thread in threads { are_its_ways(ways[at], thread, marker) }
}

spec fn are_its_ways(ways: [Thread], thread: Thread, marker: Marker) -> Bool {
  ways.size > 0
    and (every way in ways { way == thread or is_pinning_of(way, thread, marker) })
    and (every pitch: Pitch {
      if thread.pinned(Pin { marker, pitch }) is some(way) { ways.has(way) }
    })
    and (every way in ways { way.pins.size >= thread.pins.size })
    and if is_gathered(thread, marker) {
      ways[ways.size - 1] == thread
    } else {
      every way in ways { way.pins.size > thread.pins.size }
    }
}

proof fn nothing_is_left_to_do(
  threads: [Thread],
  best: [Thread],
  ways: [List<Thread>],
  marker: Marker,
) {
  require are_ways_of(ways, threads, marker) and is_one_of_each(best, ways)
  require every other: List<Thread> {
    if is_one_of_each(other, ways) { not is_better(other, best, marker) }
  }

  require merit(best, marker) <= merit(threads, marker)
  claim has_gathered(threads, marker) and is_voiced_best(threads, marker)

  // One of the voicings that were searched leaves each of the chord's own threads where it is.
  staying = ways.map(choices => choices[choices.size - 1])
  prove is_one_of_each(staying, ways)
  prove every tone in marker.chord.quality.tones {
    if is_sounded(threads, marker, tone) { is_sounded(staying, marker, tone) }
  }

  prove note_count(threads, marker) <= note_count(staying, marker)
  prove not is_better(staying, best, marker)

  // So the best has as many notes. Then it has no new pin, and so no thread was still wanted.
  prove note_count(best, marker) == note_count(threads, marker)
  pins_add_up(best, threads)
  prove has_gathered(threads, marker)
  prove every other: List<Thread> {
    if is_revoicing(other, threads, marker) { is_one_of_each(other, ways) }
  }
}

pub proof fn pins_add_up(after: [Thread], before: [Thread]) {
  require after.size == before.size
    and every at, thread in before { after[at].pins.size >= thread.pins.size }
  claim pin_count(after) >= pin_count(before)
  claim if pin_count(after) == pin_count(before) {
    every at, thread in before { after[at].pins.size == thread.pins.size }
  }

  if after.size > 0 {
    pins_add_up(after[..after.size - 1], before[..before.size - 1])
  }
}
