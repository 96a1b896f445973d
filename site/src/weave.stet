// Works out a score's threads: it stretches the fans, and then pins them to the chords.
import ./chord { Marker }
import ./paper { Pitch, highest, lowest, semitone }
import ./score { Score }
import ./spare { lacks_nothing_to_spare, supply }
import ./stretch { are_the_fans_threads, stretch, tilting_keeps_the_fans }
import ./thread { Pin, Thread, has_only_added, most_pins, most_tilt }
import ./turn { has_gathered, is_voiced_best, take_thorough_turn }
import ./voicing { Choice, Offer, Reach, easiest, merit, voice }

pub fn weave(score: Score) -> List<Thread> {
  // No thread is lost or added, and each is pinned only to the score's own markers.
  claim is_woven_from(result, stretch(score), score.markers)

  claim are_the_fans_threads(result, score.fans)

  // No chord lacks a note that a thread could sound by giving up only spare pins.
  claim every marker in score.markers { lacks_nothing_to_spare(result, marker) }

  // Each chord has every thread that its pull could catch, and no other voicing of it is better.
  claim every marker in score.markers {
    has_gathered(result, marker) and is_voiced_best(result, marker)
  }

  var threads = stretch(score)
  markers = score.markers_in_order()
  for at, marker in markers {
    bind(edit threads, marker, fair_share(threads, marker, markers[at + 1..]))
  }

  // Each chord was voiced without knowing the later ones, so they take turns to do better. Every
  // change adds a tone, or else a pin, or else lessens the tilt of the whole score, so this ends.
  loop {
    invariant is_woven_from(threads, stretch(score), score.markers)

    var is_settled = true
    for marker in markers {
      if bind(edit threads, marker, candidates(threads, marker)) { is_settled = false }
    }

    if not is_settled { continue }

    // Only now are pins given up, so that none is lost for a note that its chord could get anyway.
    for at, marker in markers {
      invariant is_woven_from(threads, stretch(score), score.markers)
      invariant if is_settled {
        every it in markers[..at] { lacks_nothing_to_spare(threads, it) }
      }

      if supply(edit threads, marker) { is_settled = false }
    }

    if not is_settled { continue }

    // `voice` is quick, and it breaks ties as saved scores expect, but that its voicings are the
    // best is only tested. So a search that's proved has the last word.
    for at, marker in markers {
      invariant is_woven_from(threads, stretch(score), score.markers)
      invariant if is_settled {
        every it in markers { lacks_nothing_to_spare(threads, it) }
      }

      invariant if is_settled {
        every it in markers[..at] { has_gathered(threads, it) and is_voiced_best(threads, it) }
      }

      if take_thorough_turn(edit threads, marker) { is_settled = false }
    }

    if is_settled {
      proof tilting_keeps_the_fans(threads, stretch(score), score.fans)
      return threads
    }
  }
}

spec fn is_woven_from(threads: [Thread], loose: [Thread], markers: [Marker]) -> Bool {
  threads.size == loose.size and every at, thread in threads {
    thread.silk == loose[at].silk
      and thread.drawn == loose[at].drawn
      and every pin in thread.pins { markers.has(pin.marker) }
  }
}

// A thread that could be pinned to some marker, by its place in the list.
data Candidate { at: Int, offer: Offer }

fn candidates(threads: [Thread], marker: Marker) -> List<Candidate> {
  var found = List<Candidate>()
  for at, thread in threads {
    reach = reach_of(thread, marker) else continue
    is_near = easiest(reach).tilt - thread.tilt() <= marker.pull.cents
    is_wanted = is_near or thread.pitch_on(marker) is not none
    found.push(Candidate { at, offer: Offer { reach, tilt: thread.tilt(), is_wanted } })
  }

  found
}

fn reach_of(thread: Thread, marker: Marker) -> Reach? {
  if not thread.drawn.spans(marker.time) { return none }
  if thread.pins.size == most_pins and thread.pitch_on(marker) is none { return none }

  // No point of a thread moves further than its ends do, so the other notes needn't be tried.
  drawn_pitch = thread.drawn.pitch_at(F64(marker.time))
  var choices = List<Choice>()
  for pitch in lowest..=highest by semitone {
    if (F64(pitch) - drawn_pitch).abs() > F64(most_tilt + semitone) { continue }
    tone = marker.chord.tone_of(pitch) else continue
    tilted = thread.pinned(Pin { marker, pitch }) else continue
    choices.push(Choice { tone, pitch, tilt: tilted.tilt() })
  }

  Reach.of(choices)
}

// A thread has only two pins, so if the first markers took all they could, later ones would get
// nothing. Of the threads that later markers may need, this one wants only its share, easiest
// first.
fn fair_share(threads: [Thread], marker: Marker, later: [Marker]) -> List<Candidate> {
  var found = candidates(threads, marker), contested = List<Int>(), share = 0.0
  for index, candidate in found {
    thread = threads[candidate.at]
    free_pins = most_pins - thread.pins.size
    takers = 1 + later.count(other => thread.drawn.spans(other.time))
    if candidate.offer.is_wanted and takers > free_pins {
      contested.push(index)
      share += F64(free_pins) / F64(takers)
    }
  }

  contested.sort_by(index => easiest(found[index].offer.reach).tilt)
  for index in contested[share.round().to_int_clamped(0, contested.size)..] {
    found[index].offer.is_wanted = false
  }

  found
}

// Pins the candidates to the marker's chord, and returns true, unless it's voiced as well already.
fn bind(edit threads: [Thread], marker: Marker, candidates: [Candidate]) -> ignorable Bool {
  claim has_only_added(threads, old threads, marker)

  voicing = voice(marker.chord.quality.tones, candidates.map(candidate => candidate.offer))
  chosen = voicing.filter_map(choice => choice)
  if merit(chosen) <= merit(voicing_of(threads, marker)) { return false }

  for index, candidate in candidates {
    pin = Pin { marker, pitch: voicing[index]?.pitch else continue }
    threads[candidate.at] = threads[candidate.at].pinned(pin) else panic("the note was in reach")
  }

  true
}

// The note that each of a marker's threads is pinned to.
pub fn voicing_of(threads: [Thread], marker: Marker) -> List<Choice> {
  threads.filter_map(thread => {
    pitch = try thread.pitch_on(marker)
    Choice { tone: try marker.chord.tone_of(pitch), pitch, tilt: thread.tilt() }
  })
}

// The notes that a marker's threads are on, from the lowest, and each once.
pub fn pitches_on(threads: [Thread], marker: Marker) -> List<Pitch> {
  Set.of(threads.filter_map(thread => thread.pitch_on(marker))).keys().sorted()
}
