// A drag that's under way. The score isn't changed until it ends, so one that's interrupted leaves
// nothing to tidy up.
import ./fan { Fan, Grip, Guide, Silk }
import ./paper { Pitch, Time }
import ./score { Score }
import ./suggest { next_chord }
import ./written { moved, nearest_free }

pub type Gesture =
  | first_guide(Guide)
  | second_guide(Fan)
  | move_fan(silk: Silk, grip: Grip, ticks: Int, cents: Int)
  | place_marker(time: Time, ticks: Int)
  | move_marker(id: u8, time: Int)
  | move_note(id: u8, from: Pitch, cents: Int)

// Makes the score what it would be if the gesture ended now.
pub fn Gesture.apply(self, edit score: Score) {
  match self {
    :first_guide(_) => {}
    :second_guide(fan) => if score.fan(fan.silk) is none { score.put_fan(fan) }
    :move_fan(silk, grip, ticks, cents) => if score.fan(silk) is some(fan) {
      score.put_fan(fan.moved(grip, ticks, cents))
    }
    :place_marker(time, ticks) => {
      marker = score.add_marker(time, next_chord(score)) catch _ { return }
      score.move_marker(marker.id, time + ticks)
    }
    :move_marker(id, time) => score.move_marker(id, time)
    :move_note(id, from, cents) => if score.written(id) is some(notes) {
      score.set_written(id, moved(notes, from, nearest_free(notes, from, from + cents)))
    }
  }
}
