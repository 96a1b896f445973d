// The picture of the score. Its units are the paper's own: x is the time, and y is minus the pitch.
// It's stretched to fill any box, and its strokes keep their width.
import ./chord { Marker }
import ./fan { Fan }
import ./paper { Point, highest, last_tick, lowest, octave, semitone }
import ./pointer
import ./studio
import ./thread { Thread }
import ./weaving/stretch { threads_of }
import ./weaving/weave { pitches_on }

pub const view_box = "0 {-highest} {last_tick} {highest - lowest}"

pub view Drawing() {
  <svg
    class="drawing"
    viewBox={view_box}
    preserveAspectRatio="none"
    role="img"
    aria-label="The score"
  >
    <Staves/>
    if studio.selected_marker is some(marker) { <Ghosts marker={marker}/> }
    for fan in studio.score.fans {
      <FanOfThreads fan={fan} threads={threads_of(studio.threads, fan)}/>
    }
    <path class="bells" d={dots(studio.bells)}/>
    if pointer.first_guide is some(guide) {
      <g stroke={studio.kept.free_silk()?.color}>
        <Line class="guide first" from={guide.from} to={guide.to}/>
      </g>
    }
    for marker in studio.score.markers { <MarkerLine marker={marker}/> }
  </svg>
}

// There's a faint band for each black key, and a line for each C.
view Staves() {
  for pitch in lowest..=highest by semitone {
    if pitch % octave == 0 {
      <line class="stave" x1="0" x2={last_tick} y1={-pitch} y2={-pitch}/>
    } else if pitch % octave is 100 | 300 | 600 | 800 | 1000 {
      <rect class="black-key" x="0" y={-pitch - semitone / 2} width={last_tick} height={semitone}/>
    }
  }
}

view FanOfThreads(fan: Fan, threads: [Thread]) {
  <g
    class="fan"
    class.dimmed={studio.selected_fan is some(other) and other.silk != fan.silk}
    data-silk={fan.silk.name}
    stroke={fan.silk.color}
  >
    for i, thread in threads key i {
      <Line class="thread" from={thread.slide.start} to={thread.slide.end}/>
    }
    <Line class="guide" from={fan.first.from} to={fan.first.to}/>
    <Line class="guide" from={fan.second.from} to={fan.second.to}/>
  </g>
}

// Where a marker's threads lay before they were tilted.
view Ghosts(marker: Marker) {
  <g class="ghosts">
    for i, thread in studio.threads.filter(it => it.pitch_on(marker) is not none) key i {
      <Line class="ghost" from={thread.drawn.start} to={thread.drawn.end}/>
    }
  </g>
}

view MarkerLine(marker: Marker) {
  live sounded = pitches_on(studio.threads, marker)

  <g class="marker" class.selected={studio.selection == :marker(marker.id)} data-marker={marker.id}>
    <line class="moment" x1={marker.time} x2={marker.time} y1={-highest} y2={-lowest}/>
    for pitch in marker.shown_pitches(@sounded) {
      point = Point { time: marker.time, pitch }
      if @sounded.has(pitch) {
        <Line class="pin" from={point} to={point}/>
      } else {
        // A circle would be stretched with the picture, so a ring is one dot on another.
        <Line class="hollow" from={point} to={point}/>
        <Line class="hole" from={point} to={point}/>
      }
    }
  </g>
}

view Line(from: Point, to: Point, ...line) {
  <line x1={from.time} y1={-from.pitch} x2={to.time} y2={-to.pitch} .../>
}

// A path that has a round dot at each point, as wide as its stroke.
pub fn dots(points: [Point]) -> Text {
  points.map(point => "M{point.time} {-point.pitch}h0").join("")
}
