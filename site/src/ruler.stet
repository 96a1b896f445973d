// The ruler under the paper. Dragging along it moves the playhead, and sounds the moment that's
// held.
import ./paper { Time, last_tick }
import ./placing { across, point_under, ticks_per_pixel }
import ./player
import ./studio

const snap_pixels = 10.0
const key_step = 1000.0

pub view Ruler() {
  var is_scrubbing = false
  live length = studio.score.length
  live position = player.playhead.position

  fn let_go() {
    if @is_scrubbing { player.let_go() }
    @is_scrubbing = false
  }

  <div
    class="ruler"
    role="slider"
    tabindex="0"
    aria-label="Playhead"
    aria-valuemin="0"
    aria-valuemax={@length.seconds}
    aria-valuenow={@length.seconds_at(@position).floor()}
    on.pointerdown={
      if event.button == 0 {
        @is_scrubbing = true
        player.hold(time_under(event))
      }
    }
    on.pointermove={if @is_scrubbing { player.hold(time_under(event)) }}
    on.pointerup={let_go()}
    on.pointercancel={let_go()}
    on.keydown.left.prevent={player.seek(@position - key_step)}
    on.keydown.right.prevent={player.seek(@position + key_step)}
    on.keydown.enter={player.audition(@position.round().to_int_clamped(0, last_tick))}
  >
    for time in 0..=last_tick by last_tick / 5 {
      <span class="mark" style.left="{across(F64(time))}%">
        "{@length.seconds * time / last_tick} s"
      </span>
    }
    <span class="knob" style.left="{across(@position)}%"></span>
  </div>
}

// A chord is in tune only at its very moment, so the playhead snaps to a marker that's close by.
fn time_under(event: PointerEvent) -> Time {
  time = point_under(event).time
  nearest = studio.score.markers.min_by(marker => (marker.time - time).abs()) else return time
  if F64((nearest.time - time).abs()) <= snap_pixels * ticks_per_pixel(event) {
    nearest.time
  } else {
    time
  }
}
