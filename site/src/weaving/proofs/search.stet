// Why the table of costs leads to a best voicing.
part of search

spec fn has_note(notes: u8, at: Int) -> Bool { 0 <= at < 8 and (notes >> at) & 1 == 1 }

spec fn notes_of_all(threads: [Thread], marker: Marker) -> u8 {
  claim result < set_count(marker)
  claim every at, note in marker.notes() {
    has_note(result, at) == is_sounded(threads, marker, note)
  }

  last = threads.last() else return 0
  notes_of_all(threads[..threads.size - 1], marker) | notes_of(last, marker)
}

spec fn are_least_costs(costs: [List<Int>], ways: [List<Thread>], marker: Marker) -> Bool {
  costs.size == ways.size + 1
    and is_last_row(costs[ways.size], ways.size, marker)
    and every at in 0..ways.size { is_row(costs[at], ways[at], marker, costs[at + 1]) }
}

spec fn is_last_row(row: [Int], thread_count: Int, marker: Marker) -> Bool {
  row.size == set_count(marker) and every heard in 0..row.size {
    row[heard] == -(thread_count * most_tilt + 1) * u8(heard).count_ones()
  }
}

// Each cost is the least of those of the thread's ways.
spec fn is_row(row: [Int], choices: [Thread], marker: Marker, next: [Int]) -> Bool {
  row.size == set_count(marker) and next.size == row.size and every heard in 0..row.size {
    (every way in choices { row[heard] <= cost(way, marker, u8(heard), next) })
      and any way in choices { row[heard] == cost(way, marker, u8(heard), next) }
  }
}

proof fn cheapest_is_best(
  picked: [Thread],
  other: [Thread],
  ways: [List<Thread>],
  marker: Marker,
  costs: [List<Int>],
) {
  require are_least_costs(costs, ways, marker)
    and is_one_of_each(other, ways)
    and picked.size == ways.size
  require total_tilt(picked) + costs[ways.size][notes_of_all(picked, marker)] == costs[0][0]
  claim not is_better(other, picked, marker)

  nothing_is_cheaper(other, ways.size, ways, marker, costs)
  bits_count_notes(picked, marker)
  bits_count_notes(other, marker)
  tilt_is_bounded(picked)
  tilt_is_bounded(other)
}

proof fn nothing_is_cheaper(
  other: [Thread],
  count: Int,
  ways: [List<Thread>],
  marker: Marker,
  costs: [List<Int>],
) {
  require are_least_costs(costs, ways, marker)
    and is_one_of_each(other, ways)
    and 0 <= count <= ways.size
  claim total_tilt(other[..count]) + costs[count][notes_of_all(other[..count], marker)]
    >= costs[0][0]

  if count == 0 { return }
  nothing_is_cheaper(other, count - 1, ways, marker, costs)
  heard = notes_of_all(other[..count - 1], marker)
  prove costs[count - 1][heard] <= cost(other[count - 1], marker, heard, costs[count])
}

proof fn bits_count_notes(threads: [Thread], marker: Marker) {
  claim notes_of_all(threads, marker).count_ones() == note_count(threads, marker)

  (heard, notes) = (notes_of_all(threads, marker), marker.notes())
  prove every count in 0..=notes.size {
    bits_below(heard, count) == notes[..count].count(note => is_sounded(threads, marker, note))
  }

  all_bits_are_counted(heard, notes.size)
}

spec fn bits_below(notes: u8, count: Int) -> Int {
  if count <= 0 {
    0
  } else {
    bits_below(notes, count - 1) + Int(has_note(notes, count - 1))
  }
}

proof fn all_bits_are_counted(notes: u8, count: Int) {
  require 1 <= count <= 8 and Int(notes) < 1 << count
  claim notes.count_ones() == bits_below(notes, count)
}

proof fn tilt_is_bounded(threads: [Thread]) {
  claim 0 <= total_tilt(threads) <= threads.size * most_tilt
}
