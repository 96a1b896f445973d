// The handles of the selected fan, which move by dragging or by the arrow keys.
import icons { Icon }
import ./editing
import ./fan { Fan, Grip }
import ./paper { semitone }
import ./placing { across, down }
import ./pointer

const key_ticks = 250

pub view Grips(fan: Fan) {
  for grip in Grip.all {
    point = fan.point_of(grip)
    <button
      class="plain grip"
      class.whole={grip == :whole}
      aria-label={grip.label}
      style.left="{across(F64(point.time))}%"
      style.top="{down(point.pitch)}%"
      style.color={fan.silk.color}
      on.pointerdown={pointer.press_grip(event, fan.silk, grip)}
      on.keydown={nudge(event, grip)}
    >
      if grip == :whole { <Icon name={icons.move}/> }
    </button>
  }
}

fn nudge(event: KeyEvent, grip: Grip) {
  (ticks, cents) = match event.key {
    "ArrowLeft" => (-key_ticks, 0)
    "ArrowRight" => (key_ticks, 0)
    "ArrowUp" => (0, semitone)
    "ArrowDown" => (0, -semitone)
    else => return
  }

  event.prevent_default()
  editing.change_fan(it => it = it.moved(grip, ticks, cents), run: grip.name)
}
