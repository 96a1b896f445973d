// Finds the best voicing of one chord, given the ways that each thread could lie.
//
// All that the later threads need to know of the earlier ones is which notes they sound. A chord
// has at most eight, so the least cost of finishing from each set of notes fits in a small table.
import ../chord { Marker }
import ../thread { Thread, most_tilt }
import ./notes { is_better, is_sounded, note_count, sounds, total_tilt }

part proofs/search

// Picks one of each thread's ways.
pub fn best_of(ways: [List<Thread>], marker: Marker) -> List<Thread> {
  proved require every choices in ways { choices.size > 0 }
  claim is_one_of_each(result, ways)
  claim every other: List<Thread> {
    if is_one_of_each(other, ways) { not is_better(other, result, marker) }
  }

  costs = least_costs(ways, marker)
  var picked = List<Thread>(), heard: Notes = 0
  for at, choices in ways {
    invariant is_one_of_each(picked, ways[..at]) and heard == notes_of_all(picked, marker)
    invariant total_tilt(picked) + costs[at][heard] == costs[0][0]

    way = choices.first_where(it => cost(it, marker, heard, costs[at + 1]) == costs[at][heard])
      else panic("the least cost is some way's")

    heard |= notes_of(way, marker)
    picked.push(way)
  }

  prove every other: List<Thread> {
    if is_one_of_each(other, ways) { not is_better(other, picked, marker) }
  } by {
    cheapest_is_best(picked, other, ways, marker, costs)
  }

  picked
}

pub spec fn is_one_of_each(threads: [Thread], ways: [List<Thread>]) -> Bool {
  threads.size == ways.size and every at, thread in threads { ways[at].has(thread) }
}

// A set of a chord's notes, with a bit for each.
type Notes = u8

fn set_count(marker: Marker) -> Int { 1 << marker.notes().size }

fn notes_of(thread: Thread, marker: Marker) -> Notes {
  claim result < set_count(marker)
  claim every at, note in marker.notes() { has_note(result, at) == sounds(thread, marker, note) }

  pitch = thread.pitch_on(marker) else return 0
  1 << (marker.note_of(pitch) else return 0)
}

// `costs[at][heard]` is the least that the threads from `at` on can cost, if those before them
// sound the notes `heard`. A cost is their tilt, less a reward for each note in the end that
// outweighs any tilt.
fn least_costs(ways: [List<Thread>], marker: Marker) -> List<List<Int>> {
  proved require every choices in ways { choices.size > 0 }
  claim are_least_costs(result, ways, marker)

  reward = ways.size * most_tilt + 1
  var costs = List<List<Int>>.filled(ways.size + 1, [])
  costs[ways.size] = List.filled_by(set_count(marker), heard => -reward * u8(heard).count_ones())
  for at in reverse 0..ways.size {
    invariant every done in at..ways.size {
      is_row(costs[done], ways[done], marker, costs[done + 1])
    }

    costs[at] = row_before(costs[at + 1], ways[at], marker)
  }

  costs
}

fn row_before(next: [Int], choices: [Thread], marker: Marker) -> List<Int> {
  proved require choices.size > 0 and next.size == set_count(marker)
  claim is_row(result, choices, marker, next)

  // Most threads have only one way, and a row has up to 256 costs, so the first is a quick pass.
  (first_notes, first_tilt) = (notes_of(choices[0], marker), choices[0].tilt())
  var row = next.list()
  for heard in 0..row.size {
    invariant every it in 0..heard { row[it] == cost(choices[0], marker, u8(it), next) }

    row[heard] = first_tilt + next[u8(heard) | first_notes]
  }

  for index in 1..choices.size {
    invariant is_row(row, choices[..index], marker, next)

    way = choices[index]
    (notes, tilt) = (notes_of(way, marker), way.tilt())
    spec before = row
    for heard in 0..row.size {
      invariant every it in 0..row.size {
        row[it]
          == if it >= heard { before[it] } else { min(before[it], cost(way, marker, u8(it), next)) }
      }

      total = tilt + next[u8(heard) | notes]
      if total < row[heard] { row[heard] = total }
    }
  }

  row
}

fn cost(way: Thread, marker: Marker, heard: u8, next: [Int]) -> Int {
  way.tilt() + next[heard | notes_of(way, marker)]
}
