// Turns a pointer's presses and moves into gestures.
import ./chord { Marker }
import ./editing
import ./fan { Fan, Grip, Guide, Silk, ThreadCount }
import ./gesture { Gesture }
import ./paper { Pitch, Point, Time, semitone }
import ./placing { cents_per_pixel, distance_to, point_under, ticks_per_pixel }
import ./score { marker_gap, most_markers }
import ./studio
import ./writing
import ./written { Semitone, nearest_semitone }

// A press that stays within this many pixels is a click.
const click_pixels = 6.0
const pick_pixels = 12.0

// The radius of a selected chord's note.
const dot_pixels = 4.0

pub const first_count: ThreadCount = 24

// On a written chord's line, `aim` is the semitone that a click means.
type Target =
  | paper(Point)
  | grip(Silk, Grip)
  | lane(Time)
  | flag(Marker)
  | line(id: u8, aim: Semitone, from: Point)
  | note(id: u8, aim: Semitone, held: Pitch)

data Press { pointer: Int, target: Target, x: F64, y: F64, is_drag: Bool = false }

var press: Press? = none

// The guide that's waiting for its partner.
var waiting: Guide? = none

pub live first_guide = if studio.gesture is some(:first_guide(guide)) {
  some(guide)
} else {
  @waiting
}

pub live wants_second_guide = @waiting is not none
pub live is_busy = @press is not none or @waiting is not none

pub fn press_paper(event: PointerEvent) {
  begin(event, written_target(event) else :paper(point_under(event)))
}

// A drag takes hold of a note from some way off. But a click has to be on it, or the semitones
// beside it could never be added.
fn written_target(event: PointerEvent) -> Target? {
  marker = try studio.selected_marker
  notes = try marker.written
  point = point_under(event)
  if F64((point.time - marker.time).abs()) > pick_pixels * ticks_per_pixel(event) { return none }

  nearest = try notes.min_by(pitch => (pitch - point.pitch).abs())
  pixels = F64((nearest - point.pitch).abs()) / cents_per_pixel(event)
  aim = nearest_semitone(if pixels <= dot_pixels { nearest } else { point.pitch })
  if aim == nearest or pixels <= pick_pixels {
    :note(marker.id, aim, nearest)
  } else {
    :line(marker.id, aim, point)
  }
}

pub fn press_grip(event: PointerEvent, silk: Silk, grip: Grip) { begin(event, :grip(silk, grip)) }

pub fn press_flag(event: PointerEvent, marker: Marker) { begin(event, :flag(marker)) }

// Where there's no room for a new marker, the press is taken to mean the one that's there.
pub fn press_lane(event: PointerEvent) {
  time = point_under(event).time
  nearest = studio.kept.markers.min_by(marker => (marker.time - time).abs())
  if nearest is some(marker) and (marker.time - time).abs() < marker_gap {
    begin(event, :flag(marker))
  } else if studio.kept.markers.size < most_markers {
    begin(event, :lane(time))
  } else if @press is none {
    editing.say_no_more_chords()
  }
}

// Only the first finger counts. A press on a grip or a flag also bubbles, and is ignored then.
fn begin(event: PointerEvent, target: Target) {
  if @press is not none or event.button != 0 { return }
  @press = Press { pointer: event.id, target, x: event.client_x, y: event.client_y }
  if target is :lane(time) { studio.preview(:place_marker(time, 0)) }
  if target is :flag(marker) { studio.select(:marker(marker.id)) }
}

pub fn move(event: PointerEvent) {
  held = @press else return
  if held.pointer != event.id { return }
  (right, up) = (event.client_x - held.x, held.y - event.client_y)
  ticks = (right * ticks_per_pixel(event)).round().to_int_clamped(-99_999, 99_999)
  cents = (up * cents_per_pixel(event)).round().to_int_clamped(-99_999, 99_999)

  // On small paper a semitone is less than a click's leeway, and a click would remove the note.
  is_step = held.target is :note(_, _, _) and not event.touch and cents.abs() > semitone * 3 / 4
  if not (held.is_drag or is_step) and right.hypot(up) < click_pixels { return }

  @press = Press { ..held, is_drag: true }
  match held.target {
    :paper(from) | :line(_, _, from) => draw(Guide { from, to: point_under(event) })
    :grip(silk, grip) => studio.preview(:move_fan(silk, grip, ticks, cents))
    :lane(time) => studio.preview(:place_marker(time, ticks))
    :flag(marker) => studio.preview(:move_marker(marker.id, marker.time + ticks))
    :note(id, _, pitch) => studio.preview(:move_note(id, pitch, cents))
  }
}

fn draw(guide: Guide) {
  silk = studio.kept.free_silk() else {
    cancel()
    return editing.say_no_more_fans()
  }

  studio.select(:nothing)
  studio.preview(
    if @waiting is some(first) {
      Gesture.second_guide(Fan { silk, first, second: guide, count: first_count })
    } else {
      Gesture.first_guide(guide)
    }
  )
}

pub fn release(event: PointerEvent) {
  held = @press else return
  if held.pointer != event.id { return }
  @press = none

  gesture = copy studio.gesture
  studio.finish_gesture()
  match held.target {
    :line(id, aim, _) | :note(id, aim, _) if not held.is_drag => writing.toggle_note(id, aim)
    :paper(_) | :line(_, _, _) => finish_drawing(event, gesture)
    :note(id, _, _) => editing.show_marker(id)
    :grip(_, _) => {}
    :lane(_) => editing.show_marker(studio.kept.markers.last()?.id else return)
    :flag(marker) => editing.show_marker(marker.id)
  }
}

fn finish_drawing(event: PointerEvent, gesture: Gesture?) {
  match gesture {
    some(:first_guide(guide)) => @waiting = guide
    some(:second_guide(fan)) => {
      @waiting = none
      studio.select(:fan(fan.silk))
    }
    else => if @waiting is none { pick_fan(event) }
  }
}

fn pick_fan(event: PointerEvent) {
  near = studio.threads.filter(thread => distance_to(event, thread.slide) <= pick_pixels)
  silk = near.min_by(thread => distance_to(event, thread.slide))?.silk
  studio.select(if silk is some(it) { :fan(it) } else { :nothing })
}

// The browser has taken this pointer away, so its drag is dropped.
pub fn interrupt(event: PointerEvent) {
  if @press?.pointer != event.id { return }
  @press = none
  studio.preview(none)
}

pub fn cancel() {
  @press = none
  @waiting = none
  studio.preview(none)
}
