// A pin is spare when another thread sounds the same note of that chord, in any octave. A chord's
// missing note comes before any spare pin.
import ./chord { Marker, Tone }
import ./paper { Pitch }
import ./thread { Pin, Thread }

fn sounds(thread: Thread, marker: Marker, tone: Tone?) -> Bool {
  thread.pins.any(pin => pin.marker == marker and marker.chord.tone_of(pin.pitch) == tone)
}

pub fn is_sounded(threads: [Thread], marker: Marker, tone: Tone) -> Bool {
  threads.any(thread => sounds(thread, marker, tone))
}

// Whether the thread at `at` could give up all of its pins but `kept`, and silence no note.
fn can_spare(threads: [Thread], at: Int, kept: Pin?) -> Bool {
  threads[at].pins.all(pin => pin == kept or is_spare(threads, at, pin))
}

fn is_spare(threads: [Thread], at: Int, pin: Pin) -> Bool {
  tone = pin.marker.chord.tone_of(pin.pitch)
  for other, thread in threads {
    if other != at and sounds(thread, pin.marker, tone) { return true }
  }

  false
}

// Whether the thread at `at` could take this pin by giving up only spare ones.
spec fn could_take(threads: [Thread], at: Int, pin: Pin, kept: Pin?) -> Bool {
  threads[at].repinned(pin, kept) is not none and can_spare(threads, at, kept)
}

pub spec fn lacks_nothing_to_spare(threads: [Thread], marker: Marker) -> Bool {
  every pitch: Pitch {
    if marker.chord.tone_of(pitch) is some(tone) and not is_sounded(threads, marker, tone) {
      every at in 0..threads.size {
        every kept: Pin? { not could_take(threads, at, Pin { marker, pitch }, kept) }
      }
    }
  }
}
