// What a marker has done to the threads that pass it, of the fans that play it.
import ./chord { Marker, Note }
import ./thread { Thread, most_pins }
import ./weaving/weave { voicing_of }

pub data Summary {
  leaves_out_fans: Bool,
  passing: Int,
  pinned: Int,
  held_elsewhere: Int,       // These pass it, but are bound to two other markers.
  notes: List<(Note, Int)>,  // How many threads are on each of the chord's notes.
  total_tilt: Int,           // In cents, over the pinned threads.
}

pub fn summarize(threads: [Thread], marker: Marker) -> Summary {
  passing = threads.filter(thread => thread.is_open_to(marker))
  voicing = voicing_of(passing, marker)
  Summary {
    leaves_out_fans: not marker.left_out.is_empty(),
    passing: passing.size,
    pinned: voicing.size,
    held_elsewhere: passing.count(it => it.pins.size == most_pins and it.pitch_on(marker) is none),
    notes: marker.notes().map(note => (note, voicing.count(it => it.note == note))),
    total_tilt: voicing.sum(choice => choice.tilt),
  }
}

pub fn Summary.sentence(self) -> Text {
  if @passing == 0 and @leaves_out_fans {
    return "It has no threads to pin. Let another fan play it, or drag the flag."
  }

  if @passing == 0 {
    return "No threads pass this moment. Drag the flag over a fan."
  }

  var text = "It pins {@pinned} of {@passing.with_noun("thread", "threads")} here."
  if @pinned > 0 {
    text += " Their tilt averages {(F64(@total_tilt) / F64(@pinned) / 100.0).to_fixed(1)} semitones."
  }

  if @held_elsewhere > 0 {
    text += " {@held_elsewhere.with_noun("is", "are")} held by two other chords."
  }

  text
}
