// Converts between places on the screen and places on the paper.
import ./paper { Pitch, Point, highest, last_tick, lowest }
import ./slide { Slide }

// These give a place as percentages of the paper, from its left and from its top.
pub fn across(time: F64) -> F64 { time * 100.0 / F64(last_tick) }
pub fn down(pitch: Pitch) -> F64 { F64(highest - pitch) * 100.0 / F64(highest - lowest) }

// The point that's under the pointer, in a handler of an element that's as large as the paper.
pub fn point_under(event: PointerEvent) -> Point {
  Point.nearest(
    (event.x * ticks_per_pixel(event)).round().to_int_clamped(-last_tick, last_tick),
    highest - (event.y * cents_per_pixel(event)).round().to_int_clamped(-highest, highest),
  )
}

pub fn ticks_per_pixel(event: PointerEvent) -> F64 { F64(last_tick) / max(event.width, 1.0) }

pub fn cents_per_pixel(event: PointerEvent) -> F64 {
  F64(highest - lowest) / max(event.height, 1.0)
}

// How many pixels the pointer is from a slide.
pub fn distance_to(event: PointerEvent, slide: Slide) -> F64 {
  (start_x, start_y) = pixel_of(event, slide.start)
  (end_x, end_y) = pixel_of(event, slide.end)
  (run, rise) = (end_x - start_x, end_y - start_y)
  (x, y) = (event.x - start_x, event.y - start_y)
  along = ((x * run + y * rise) / (run * run + rise * rise)).clamp(0.0, 1.0)
  (x - along * run).hypot(y - along * rise)
}

fn pixel_of(event: PointerEvent, point: Point) -> (F64, F64) {
  (F64(point.time) / ticks_per_pixel(event), F64(highest - point.pitch) / cents_per_pixel(event))
}
