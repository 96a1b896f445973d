// The lane above the paper, where chords are placed and dragged.
import ./chord { Marker }
import ./editing
import ./placing { across }
import ./pointer
import ./studio

// A flag that's nearer than this to the one before it flies higher, so that both can be read.
const crowded = 2600
const key_ticks = 250

pub view Lane() {
  live raised = raised_flags(studio.score.markers_in_order())

  <div
    class="lane"
    role="group"
    aria-label="Chords"
    on.pointerdown={pointer.press_lane(event)}
    on.pointermove={pointer.move(event)}
    on.pointerup={pointer.release(event)}
    on.pointercancel={pointer.interrupt(event)}
  >
    if studio.score.markers.is_empty() { <p>"Click in this strip to pin a chord"</p> }
    for marker in studio.score.markers {
      <Flag marker={marker} is_raised={@raised.has(marker.id)}/>
    }
  </div>
}

view Flag(marker: Marker, is_raised: Bool) {
  <button
    class="plain flag"
    class.raised={is_raised}
    class.tutti={marker.is_tutti()}
    aria-label={if marker.is_tutti() { some("{marker.symbol()}, Tutti") } else { none }}
    aria-pressed={studio.selection == :marker(marker.id)}
    style.left="{across(F64(marker.time))}%"
    on.pointerdown={pointer.press_flag(event, marker)}
    on.click={if event.click_count == 0 { editing.show_marker(marker.id) }}
    on.keydown.left.prevent={nudge(marker, -key_ticks)}
    on.keydown.right.prevent={nudge(marker, key_ticks)}
  >
    {marker.symbol()}
  </button>
}

fn nudge(marker: Marker, ticks: Int) {
  studio.select(:marker(marker.id))
  studio.change(it => it.nudge_marker(marker.id, ticks), run: "marker {marker.id}")
}

fn raised_flags(markers: [Marker]) -> List<u8> {
  var raised = List<u8>()
  for at in 1..markers.size {
    before = markers[at - 1]
    if markers[at].time - before.time < crowded and not raised.has(before.id) {
      raised.push(markers[at].id)
    }
  }

  raised
}
