// The sheet: the paper, with the chords' flags above it and the octaves down its side.
import ./drawing { Drawing }
import ./grips { Grips }
import ./lane { Lane }
import ./paper { highest, lowest, octave }
import ./placing { down }
import ./playhead { Playhead }
import ./pointer
import ./ruler { Ruler }
import ./studio

pub view Sheet() {
  <div class="sheet">
    <Lane/>
    <div class="octaves" aria-hidden="true">
      for pitch in lowest..=highest by octave {
        <span style.top="{down(pitch)}%">"C{pitch / octave - 1}"</span>
      }
    </div>
    <div
      class="paper"
      on.pointerdown={pointer.press_paper(event)}
      on.pointermove={pointer.move(event)}
      on.pointerup={pointer.release(event)}
      on.pointercancel={pointer.interrupt(event)}
    >
      <Drawing/>
      <Playhead/>
      if studio.selected_fan is some(fan) { <Grips fan={fan}/> }
    </div>
    <Prompt/>
    <Ruler/>
  </div>
}

view Prompt() {
  <div class="prompt" role="status">
    if pointer.wants_second_guide {
      <p class="next">
        "Now drag a second line."
        <button class="small" on.click={pointer.cancel()}>"Cancel"</button>
      </p>
    } else if studio.score.fans.is_empty() and pointer.first_guide is none {
      <p class="blank">"Drag anywhere to draw a guide line."</p>
    }
  </div>
}
