// The sheet: the paper, with the chords' flags above it and the octaves down its side.
import ./chord { Marker }
import ./drawing { Drawing }
import ./grips { Grips }
import ./lane { Lane }
import ./paper { highest, lowest, octave }
import ./placing { across, columns_for, down }
import ./playhead { Playhead }
import ./pointer
import ./ruler { Ruler }
import ./studio
import ./weave { pitches_on }

pub view Sheet() {
  <div class="sheet">
    <Lane/>
    <div class="octaves" aria-hidden="true">
      for pitch in lowest..=highest by octave {
        <span style.top="{down(pitch)}%">"C{pitch / octave - 1}"</span>
      }
    </div>
    <div
      class="paper"
      on.pointerdown={pointer.press_paper(event)}
      on.pointermove={pointer.move(event)}
      on.pointerup={pointer.release(event)}
      on.pointercancel={pointer.interrupt(event)}
    >
      <Drawing/>
      <Playhead/>
      if studio.selected_marker is some(marker) {
        <PinNames marker={marker}/>
        if marker.written is not none {
          <div class="written-line" style.left="{across(F64(marker.time))}%"></div>
        }
      }
      if studio.selected_fan is some(fan) { <Grips fan={fan}/> }
    </div>
    <Prompt/>
    <Ruler/>
  </div>
}

// The names go to each side in turn, since neighboring notes may be only a semitone apart. At the
// paper's ends there's only one side, so they step away from the line instead.
view PinNames(marker: Marker) {
  live left = across(F64(marker.time))
  live is_at_an_end = @left <= 4.0 or @left > 96.0
  live pitches = marker.shown_pitches(pitches_on(studio.threads, marker))
  live columns = columns_for(@pitches)

  for at, pitch in @pitches key pitch {
    name = marker.pitch_name(pitch) else continue
    <span
      class="pin-name"
      class.leftward={if @is_at_an_end { @left > 50.0 } else { at % 2 == 1 }}
      style.--column={if @is_at_an_end { @columns[at] } else { 0 }}
      style.left="{@left}%"
      style.top="{down(pitch)}%"
    >
      {name}
    </span>
  }
}

view Prompt() {
  <div class="prompt" role="status">
    if pointer.wants_second_guide {
      <p class="next">
        "Now drag a second line."
        <button class="small" on.click={pointer.cancel()}>"Cancel"</button>
      </p>
    } else if studio.score.fans.is_empty() and pointer.first_guide is none {
      <p class="blank">"Drag anywhere to draw a guide line."</p>
    }
  </div>
}
