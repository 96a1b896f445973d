// A pin is spare when another thread sounds the same note of that chord, which in a named chord may
// be in any octave. So a thread can give it up, and silence no note.
import ../chord { Marker, Note }
import ../thread { Pin, Thread }
import ./notes { is_sounded, sounds }

pub fn is_spare(threads: [Thread], at: Int, pin: Pin) -> Bool {
  require 0 <= at < threads.size
  claim result == any other, thread in threads {
    other != at and sounds(thread, pin.marker, pin.marker.note_of(pin.pitch))
  }

  // That is, another thread is pinned to the same marker: on that very pitch if the chord is
  // written, and otherwise a whole number of octaves away.
  claim if pin.marker.has(pin.pitch) {
    result == any other, thread in threads {
      other != at and any it in thread.pins {
        it.marker == pin.marker
          and if pin.marker.written is none {
            (it.pitch - pin.pitch) % 1200 == 0
          } else {
            it.pitch == pin.pitch
          }
      }
    }
  }

  note = pin.marker.note_of(pin.pitch)

  // A thread's neighbors are the likeliest to share its note, so the search goes outward.
  for thread in threads[at + 1..] {
    if sounds(thread, pin.marker, note) { return true }
  }

  for thread in reverse threads[..at] {
    if sounds(thread, pin.marker, note) { return true }
  }

  false
}

// Whether the thread at `at` could give up all of its pins but `kept`, and silence no note.
pub fn can_spare(threads: [Thread], at: Int, kept: Pin?) -> Bool {
  require 0 <= at < threads.size
  claim result == every pin in threads[at].pins { pin == kept or is_spare(threads, at, pin) }

  threads[at].pins.all(pin => pin == kept or is_spare(threads, at, pin))
}

pub spec fn has_silenced_nothing(after: [Thread], before: [Thread]) -> Bool {
  every marker: Marker {
    every note: Note {
      if is_sounded(before, marker, note) { is_sounded(after, marker, note) }
    }
  }
}
