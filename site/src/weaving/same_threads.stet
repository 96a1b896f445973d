// No step of weaving adds, loses or reorders a thread. These say so, and which pins a step may add.
import ../chord { Marker }
import ../thread { Thread }

// They're the same threads, and are pinned only to these markers.
pub spec fn is_woven_from(threads: [Thread], loose: [Thread], markers: [Marker]) -> Bool {
  threads.size == loose.size and every at, thread in threads {
    thread.silk == loose[at].silk
      and thread.drawn == loose[at].drawn
      and every pin in thread.pins { markers.has(pin.marker) }
  }
}

// They're the same threads, and any pin that's new is this marker's, or is a Tutti's that has
// moved.
pub spec fn has_only_added(after: [Thread], before: [Thread], marker: Marker) -> Bool {
  after.size == before.size and every at, thread in after {
    thread.silk == before[at].silk
      and thread.drawn == before[at].drawn
      and every pin in thread.pins {
        pin.marker == marker or before[at].pins.has(pin) or before[at].is_held_by_tutti(pin.marker)
      }
  }
}

// They're the same threads, and any chord that's new to one of them is among these.
pub spec fn has_only_gained(after: [Thread], before: [Thread], markers: [Marker]) -> Bool {
  after.size == before.size and every at, thread in after {
    thread.silk == before[at].silk
      and thread.drawn == before[at].drawn
      and every pin in thread.pins {
        markers.has(pin.marker) or any held in before[at].pins { held.marker == pin.marker }
      }
  }
}

// They're the same threads, and none has a pin that's new.
pub spec fn has_only_let_go(after: [Thread], before: [Thread]) -> Bool {
  after.size == before.size and every at, thread in after {
    thread.silk == before[at].silk
      and thread.drawn == before[at].drawn
      and every pin in thread.pins { before[at].pins.has(pin) }
  }
}
