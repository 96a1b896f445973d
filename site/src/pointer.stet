// Turns a pointer's presses and moves into gestures.
import widgets/toasts
import ./fan { Fan, Grip, Guide, Silk, ThreadCount }
import ./gesture { Gesture }
import ./paper { Point }
import ./placing { cents_per_pixel, distance_to, point_under, ticks_per_pixel }
import ./studio

// A press that stays within this many pixels is a click.
const click_pixels = 6.0
const pick_pixels = 12.0

pub const first_count: ThreadCount = 24

type Target = paper(Point) | grip(Silk, Grip)

data Press { pointer: Int, target: Target, x: F64, y: F64, is_drag: Bool = false }

var press: Press? = none

// The guide that's waiting for its partner.
var waiting: Guide? = none

pub live first_guide = if studio.gesture is some(:first_guide(guide)) {
  some(guide)
} else {
  @waiting
}

pub live wants_second_guide = @waiting is not none
pub live is_busy = @press is not none or @waiting is not none

pub fn press_paper(event: PointerEvent) { begin(event, :paper(point_under(event))) }

pub fn press_grip(event: PointerEvent, silk: Silk, grip: Grip) { begin(event, :grip(silk, grip)) }

// Only the first finger counts. A grip's press also bubbles to the paper, and is ignored there.
fn begin(event: PointerEvent, target: Target) {
  if @press is not none or event.button != 0 { return }
  @press = Press { pointer: event.id, target, x: event.client_x, y: event.client_y }
}

pub fn move(event: PointerEvent) {
  held = @press else return
  if held.pointer != event.id { return }
  (right, up) = (event.client_x - held.x, held.y - event.client_y)
  if not held.is_drag and right.hypot(up) < click_pixels { return }

  @press = Press { ..held, is_drag: true }
  ticks = (right * ticks_per_pixel(event)).round().to_int_clamped(-99_999, 99_999)
  cents = (up * cents_per_pixel(event)).round().to_int_clamped(-99_999, 99_999)
  match held.target {
    :paper(from) => draw(Guide { from, to: point_under(event) })
    :grip(silk, grip) => studio.preview(:move_fan(silk, grip, ticks, cents))
  }
}

fn draw(guide: Guide) {
  silk = studio.kept.free_silk() else {
    cancel()
    return say_full()
  }

  studio.select(:nothing)
  studio.preview(
    if @waiting is some(first) {
      Gesture.second_guide(Fan { silk, first, second: guide, count: first_count })
    } else {
      Gesture.first_guide(guide)
    }
  )
}

pub fn say_full() {
  toasts.show("A score holds eight fans. Remove one to make room.")
}

pub fn release(event: PointerEvent) {
  held = @press else return
  if held.pointer != event.id { return }
  @press = none

  match studio.gesture {
    some(:first_guide(guide)) => @waiting = guide
    some(:second_guide(fan)) => {
      @waiting = none
      studio.select(:fan(fan.silk))
    }
    none if held.target is :paper(_) and @waiting is none => pick_fan(event)
    else => {}
  }

  studio.finish_gesture()
}

fn pick_fan(event: PointerEvent) {
  near = studio.threads.filter(thread => distance_to(event, thread.slide) <= pick_pixels)
  nearest = near.min_by(thread => distance_to(event, thread.slide))
  studio.select(if nearest is some(thread) { :fan(thread.silk) } else { :nothing })
}

// The browser has taken this pointer away, so its drag is dropped.
pub fn interrupt(event: PointerEvent) {
  if @press?.pointer != event.id { return }
  @press = none
  studio.preview(none)
}

pub fn cancel() {
  @press = none
  @waiting = none
  studio.preview(none)
}
