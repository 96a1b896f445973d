// What the plain searches share. It does its own counting and geometry, so that a slip in the
// weaving's can't change both.
import ../chord { Marker }
import ../paper { Pitch, Point }
import ../slide { Slide }
import ../thread { Thread }

// How many threads are pinned to this pitch of a marker. Only a named chord's is in any octave.
pub fn voices(threads: [Thread], marker: Marker, pitch: Pitch) -> Int {
  threads.count(it => it.pins.any(pin => {
    is_octave = marker.written is none and pin.pitch % 1200 == pitch % 1200
    pin.marker == marker and (pin.pitch == pitch or is_octave)
  }))
}

pub fn is_in(marker: Marker, pitch: Pitch) -> Bool {
  if marker.written is some(notes) { notes.has(pitch) } else { marker.chord.has(pitch) }
}

fn pitch_through(a: Point, b: Point, time: Int) -> Int {
  (a.pitch * (b.time - a.time) + (b.pitch - a.pitch) * (time - a.time)) / (b.time - a.time)
}

// The tilt of the line through two points, if it stays within an octave and on the paper.
pub fn tilt_through(a: Point, b: Point, drawn: Slide) -> Int? {
  var tilt = 0
  for end in [drawn.start, drawn.end] {
    pitch = pitch_through(a, b, end.time)
    if pitch < 3600 or pitch > 9600 { return none }
    tilt += (pitch - end.pitch).abs()
  }

  if tilt <= 1200 { tilt } else { none }
}

// What a thread turns about if it has just this pin: its farther end, or else the edge at which its
// nearer end has stopped.
pub fn lone_pivot(point: Point, drawn: Slide) -> Point {
  is_late = 2 * point.time >= drawn.start.time + drawn.end.time
  (far, near) = if is_late { (drawn.start, drawn.end) } else { (drawn.end, drawn.start) }
  pitch = pitch_through(far, point, near.time)
  if pitch > 9600 { return Point { ..near, pitch: 9600 } }
  if pitch < 3600 { Point { ..near, pitch: 3600 } } else { far }
}
