// No step of weaving adds, loses or reorders a thread. These say so, and which pins a step may add.
import ../chord { Marker }
import ../thread { Thread }

// It's in the same fan and was drawn in the same place, whatever its pins have done to it since.
// thread.stet spells this out in two claims, so that it needn't import the weaving.
pub spec fn is_same_thread(after: Thread, before: Thread) -> Bool {
  after.silk == before.silk and after.drawn == before.drawn
}

pub spec fn are_same_threads(after: [Thread], before: [Thread]) -> Bool {
  after.size == before.size and every at, thread in after { is_same_thread(thread, before[at]) }
}

pub spec fn are_pinned_only_to(threads: [Thread], markers: [Marker]) -> Bool {
  every thread in threads {
    every pin in thread.pins { markers.has(pin.marker) }
  }
}

pub spec fn is_woven_from(after: [Thread], before: [Thread], markers: [Marker]) -> Bool {
  are_same_threads(after, before) and are_pinned_only_to(after, markers)
}

// Any pin that's new is this marker's, or is a Tutti's that has moved.
pub spec fn has_only_added(after: [Thread], before: [Thread], marker: Marker) -> Bool {
  are_same_threads(after, before) and every at, thread in after {
    every pin in thread.pins {
      pin.marker == marker or before[at].pins.has(pin) or before[at].is_held_by_tutti(pin.marker)
    }
  }
}

// Any chord that's new to a thread is among these.
pub spec fn has_only_gained(after: [Thread], before: [Thread], markers: [Marker]) -> Bool {
  are_same_threads(after, before) and every at, thread in after {
    every pin in thread.pins {
      markers.has(pin.marker) or any held in before[at].pins { held.marker == pin.marker }
    }
  }
}

// No pin is new.
pub spec fn has_only_let_go(after: [Thread], before: [Thread]) -> Bool {
  are_same_threads(after, before) and every at, thread in after {
    every pin in thread.pins { before[at].pins.has(pin) }
  }
}
