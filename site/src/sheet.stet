// The sheet: the paper, with the chords' flags above it and the octaves down its side.
import browser
import ./chord { Marker }
import ./drawing { Drawing }
import ./grips { Grips }
import ./lane { Lane }
import ./names { Pixels, Room, most_pixels, place_names, width_for }
import ./paper { highest, last_tick, lowest, octave }
import ./placing { across, down }
import ./playhead { Playhead }
import ./pointer
import ./ruler { Ruler }
import ./studio
import ./weaving/weave { pitches_on }

pub view Sheet() {
  <div class="sheet">
    <Lane/>
    <div class="octaves" aria-hidden="true">
      for pitch in lowest..=highest by octave {
        <span style.top="{down(pitch)}%">"C{pitch / octave - 1}"</span>
      }
    </div>
    <div
      class="paper"
      on.pointerdown={pointer.press_paper(event)}
      on.pointermove={pointer.move(event)}
      on.pointerup={pointer.release(event)}
      on.pointercancel={pointer.interrupt(event)}
    >
      <Drawing/>
      <Playhead/>
      if studio.selected_marker is some(marker) {
        <PinNames marker={marker}/>
        if marker.written is not none {
          <div class="written-line" style.left="{across(F64(marker.time))}%"></div>
        }
      }
      if studio.selected_fan is some(fan) { <Grips fan={fan}/> }
    </div>
    <Prompt/>
    <Ruler/>
  </div>
}

view PinNames(marker: Marker) {
  var paper_size: (Pixels, Pixels) = (0, 0)
  live left = across(F64(marker.time))
  live pitches = marker.shown_pitches(pitches_on(studio.threads, marker))
  live room = Room {
    line_x: @paper_size.0 * marker.time / last_tick,
    width: @paper_size.0,
    height: @paper_size.1,
    name_width: width_for(@pitches.filter_map(it => marker.pitch_name(it))),
  }

  fn follow_size(element: HTMLElement) {
    ResizeObserver(_ => {
      box = element.get_bounding_client_rect()
      @paper_size =
        (box.width.to_int_clamped(0, most_pixels), box.height.to_int_clamped(0, most_pixels))
    }).observe(element)
  }

  <div class="pin-names" style.--name-width="{@room.name_width}px" on.mount={follow_size(element)}>
    for place in place_names(@pitches, @room) {
      name = marker.pitch_name(place.pitch) else continue
      <span
        class="pin-name"
        class.leftward={place.column < 0}
        style.--column={place.column}
        style.left="{@left}%"
        style.top="{down(place.pitch)}%"
      >
        {name}
      </span>
    }
  </div>
}

view Prompt() {
  <div class="prompt" role="status">
    if pointer.wants_second_guide {
      <p class="next">
        "Now drag a second line."
        <button class="small" on.click={pointer.cancel()}>"Cancel"</button>
      </p>
    } else if studio.score.fans.is_empty() and pointer.first_guide is none {
      <p class="blank">"Drag anywhere to draw a guide line."</p>
    }
  </div>
}
