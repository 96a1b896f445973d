// Works out a score's threads. Each step has a file, under README.md's word for it.
//
//   stretch       The fans are stretched into threads.
//   sharing_out   The chords share the threads out.
//   turn          They take turns at voicing again. The usual turn is in quick_turn.
//   supplying     Missing notes are supplied from spare pins.
//   first_call    The Tuttis call in the threads that they have first call on.
//   letting_go    Spare pins that cost more than their pulls are let go.
//   stand_ins     Other threads stand in for those that a Tutti still lacks.
//   settle        The last five steps are repeated until none has anything to do.
import ../chord { Marker }
import ../paper { Pitch }
import ../score { Score }
import ../thread { Pin, Thread }
import ./first_call { has_first_call }
import ./letting_go { keeps_nothing_costly }
import ./notes { is_sounded }
import ./same_threads { is_woven_from }
import ./settle { meet_needs, settle }
import ./sharing_out { share_out }
import ./spare { can_spare }
import ./stretch { are_the_fans_threads, stretch, tilting_keeps_the_fans }
import ./supplying { lacks_nothing_to_spare }
import ./turn { has_gathered, is_voiced_best }
import ./voicing { Choice }

pub fn weave(score: Score) -> List<Thread> {
  // No thread is lost or added, and each is pinned only to the score's own markers.
  claim is_woven_from(result, stretch(score), score.markers)
  claim are_the_fans_threads(result, score.fans)

  // No chord lacks a note that a thread could sound by giving up only spare pins.
  claim every marker in score.markers { lacks_nothing_to_spare(result, marker) }

  // A Tutti lacks a thread within its reach only for another Tutti, or for a note's only thread.
  claim every marker in score.markers {
    if marker.is_tutti() { has_first_call(result, marker) }
  }

  // Each chord has every thread that its pull could catch, and no other voicing of it is better.
  claim every marker in score.markers {
    has_gathered(result, marker) and is_voiced_best(result, marker)
  }

  // No chord is left silent or thin beside a thread that could join it.
  claim every marker in score.markers { overlooks_nothing(result, marker) }

  // No thread keeps spare pins that cost more than their pulls allow.
  claim every at in 0..result.size { keeps_nothing_costly(result, at) }

  // The page waits for this at every edit.
  claim terminates

  in_order = score.markers_in_order()
  (tuttis, others) =
    (in_order.filter(it => it.is_tutti()), in_order.filter(it => not it.is_tutti()))
  markers = tuttis + others
  prove every marker in score.markers { markers.has(marker) }
  prove every marker in markers { score.markers.has(marker) }

  // The Tuttis are woven as if they were alone, and then the others share what's left.
  var threads = stretch(score)
  share_out(edit threads, tuttis)
  meet_needs(edit threads, tuttis)
  prove is_woven_from(threads, stretch(score), markers)
  share_out(edit threads, others)
  prove is_woven_from(threads, stretch(score), markers)
  settle(edit threads, markers)
  prove every marker in markers { overlooks_nothing(threads, marker) } by {
    nothing_is_overlooked(threads, marker)
  }

  proof tilting_keeps_the_fans(threads, stretch(score), score.fans)
  threads
}

// If a thread that the chord doesn't have is within reach of one of its notes, then some other
// thread sounds that note, and the chord's pull is less than Full.
spec fn overlooks_nothing(threads: [Thread], marker: Marker) -> Bool {
  every thread in threads {
    every pitch: Pitch {
      if could_join(thread, Pin { marker, pitch }) {
        is_sounded(threads, marker, marker.note_of(pitch)) and marker.pull is :light | :firm
      }
    }
  }
}

spec fn could_join(thread: Thread, pin: Pin) -> Bool {
  pin.marker.has(pin.pitch)
    and thread.has_room_for(pin)
    and every it in thread.pins { it.marker.time != pin.marker.time }
}

proof fn nothing_is_overlooked(threads: [Thread], marker: Marker) {
  require lacks_nothing_to_spare(threads, marker) and has_gathered(threads, marker)
  claim overlooks_nothing(threads, marker)

  prove every thread in threads {
    every pitch: Pitch {
      if could_join(thread, Pin { marker, pitch }) {
        thread.with_pin_added(Pin { marker, pitch }) is not none
          and thread.pins.size <= 1
          and thread.with_pins_replaced(Pin { marker, pitch }, thread.pins.first()) is not none
      }
    }
  }

  prove every at, thread in threads {
    every pitch: Pitch {
      if could_join(thread, Pin { marker, pitch }) {
        can_spare(threads, at, thread.pins.first())
          and is_sounded(threads, marker, marker.note_of(pitch))
      }
    }
  }
}

// The note that each of a marker's threads is pinned to.
pub fn voicing_of(threads: [Thread], marker: Marker) -> List<Choice> {
  threads.filter_map(thread => {
    pitch = try thread.pitch_on(marker)
    Choice { note: try marker.note_of(pitch), pitch, tilt: thread.tilt() }
  })
}

// The notes that a marker's threads are on, from the lowest, and each once.
pub fn pitches_on(threads: [Thread], marker: Marker) -> List<Pitch> {
  Set.of(threads.filter_map(thread => thread.pitch_on(marker))).keys().sorted()
}
