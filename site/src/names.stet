// Where the names of a chord's notes go beside its line. Sizes are in pixels.
//
// Each name is level with its note. They go to each side in turn, and one that would cover another
// or leave the paper takes the nearest column where it does neither.
import ./paper { Pitch, highest, lowest }

// These agree with sheet.css.
const name_height = 14
const line_margin = 10

// No screen is as large as this.
pub const most_pixels = 99_999
pub type Pixels = Int where 0 <= it <= most_pixels

// The paper, the chord's line on it, and the width of each column of names.
pub data Room { width: Pixels, height: Pixels, line_x: Pixels, name_width: Pixels }
  where line_x <= width and name_width > 0

// The first column to the right of the line is 0, and the first to its left is -1.
pub type Column = Int where -most_pixels <= it < most_pixels
pub data Place { key pitch: Pitch, column: Column }

// Most names are as short as "B♭3", and some have two flats or sharps.
pub fn width_for(names: [Text]) -> Pixels {
  if names.any(it => it.char_count() > 3) { 44 } else { 34 }
}

// A name is left out only if every column is taken at its height.
pub fn place_names(pitches: [Pitch], room: Room) -> List<Place> {
  claim every at, place in result {
    pitches.has(place.pitch)
      and room.holds(place.column)
      and every other in result[..at] { not room.overlap(place, other) }
  }

  claim every pitch in pitches {
    result.any(it => it.pitch == pitch) or room.is_full(result, pitch)
  }

  var places = List<Place>()
  for at, pitch in pitches {
    if free_column(places, pitch, room, at % 2 == 1) is some(column) {
      places.push(Place { pitch, column })
    }
  }

  places
}

fn free_column(places: [Place], pitch: Pitch, room: Room, prefers_left: Bool) -> Column? {
  claim if result is some(column) {
    room.has_space(places, Place { pitch, column })
  } else {
    room.is_full(places, pitch)
  }

  for away in 0..room.width / room.name_width {
    invariant every column in -away..away { not room.has_space(places, Place { pitch, column }) }

    (first, second) = if prefers_left { (-1 - away, away) } else { (away, -1 - away) }
    if room.has_space(places, Place { pitch, column: first }) { return first }
    if room.has_space(places, Place { pitch, column: second }) { return second }
  }

  none
}

spec fn Room.is_full(self, places: [Place], pitch: Pitch) -> Bool {
  every column in -@width..@width { not @has_space(places, Place { pitch, column }) }
}

fn Room.has_space(self, places: [Place], place: Place) -> Bool {
  @holds(place.column) and not places.any(other => @overlap(place, other))
}

// Whether the whole of a column is on the paper.
fn Room.holds(self, column: Column) -> Bool {
  left = @line_x + column * @name_width + if column < 0 { -line_margin } else { line_margin }
  0 <= left and left + @name_width <= @width
}

fn Room.overlap(self, a: Place, b: Place) -> Bool {
  a.column == b.column and (a.pitch - b.pitch).abs() * @height <= name_height * (highest - lowest)
}
