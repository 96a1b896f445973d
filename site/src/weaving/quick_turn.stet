// A chord's ordinary turn, which takes the voicing that `voice` proposes.
import ../chord { Marker }
import ../paper { Pitch, semitone }
import ../thread { Pin, Thread, most_pins, most_tilt }
import ./notes { note_count }
import ./turn { is_a_gain, is_revoicing }
import ./voicing { Choice, Offer, Reach, easiest, voice }

// Voices the chord again and returns true, unless it's voiced as well already.
pub fn take_quick_turn(edit threads: List<Thread>, marker: Marker) -> Bool {
  claim is_revoicing(threads, old threads, marker)
  claim if result {
    is_a_gain(threads, old threads, marker)
  } else {
    identical(threads, old threads)
  }

  changes = moves(threads, marker, candidates(threads, marker))
  if changes.is_empty() { return false }
  proposed = moved(threads, marker, changes)
  if merit(proposed, marker) <= merit(threads, marker) { return false }
  threads = proposed
  true
}

// This repeats `is_a_gain` on purpose. That one checks it, so a slip here can't change both.
fn merit(threads: [Thread], marker: Marker) -> (Int, Int, Int) {
  strain = threads.sum(thread => thread.strain())
  (note_count(threads, marker), -strain, threads.sum(thread => thread.pins.size))
}

// A thread, by its place in the list, and the note that it's to be pinned to.
pub data Move { at: Int, pitch: Pitch }

// The notes that `voice` gives to the candidates. It's empty if they're all on those notes already.
pub fn moves(threads: [Thread], marker: Marker, candidates: [Candidate]) -> List<Move> {
  var found = List<Move>()
  for index, choice in voice(marker.notes(), candidates.map(it => it.offer)) {
    found.push(Move { at: candidates[index].at, pitch: choice?.pitch else continue })
  }

  if found.all(it => threads[it.at].pitch_on(marker) == it.pitch) { [] } else { found }
}

pub fn moved(threads: [Thread], marker: Marker, changes: [Move]) -> List<Thread> {
  claim is_revoicing(result, threads, marker)

  var after = threads.list()
  for change in changes {
    pin = Pin { marker, pitch: change.pitch }
    after[change.at] = threads[change.at].with_pin_added(pin) else panic("the note was in reach")
  }

  after
}

// A thread that could be pinned to some marker, by its place in the list.
pub data Candidate { at: Int, offer: Offer }

pub fn candidates(threads: [Thread], marker: Marker) -> List<Candidate> {
  pitches = marker.pitches()
  var found = List<Candidate>()
  for at, thread in threads {
    reach = reach_of(thread, marker, pitches) else continue
    is_near = easiest(reach).tilt - thread.tilt() <= marker.pull.cents
    is_wanted = is_near or thread.pitch_on(marker) is not none
    found.push(Candidate { at, offer: Offer { reach, tilt: thread.tilt(), is_wanted } })
  }

  found
}

// `pitches` are all those of the marker's notes.
fn reach_of(thread: Thread, marker: Marker, pitches: [Pitch]) -> Reach? {
  if not thread.is_open_to(marker) { return none }
  if thread.pins.size == most_pins and thread.pitch_on(marker) is none { return none }

  // No point of a thread moves further than its ends do, so the other notes needn't be tried.
  drawn_pitch = thread.drawn.pitch_at(F64(marker.time))
  var choices = List<Choice>()
  for pitch in pitches {
    if (F64(pitch) - drawn_pitch).abs() > F64(most_tilt + semitone) { continue }
    note = marker.note_of(pitch) else continue
    tilted = thread.with_pin_added(Pin { marker, pitch }) else continue
    choices.push(Choice { note, pitch, tilt: tilted.tilt() })
  }

  Reach.of(choices)
}
