// A drag that's under way. The score isn't changed until it ends, so one that's interrupted leaves
// nothing to tidy up.
import ./fan { Fan, Grip, Guide, Silk }
import ./score { Score }

pub type Gesture =
  | first_guide(Guide)
  | second_guide(Fan)
  | move_fan(silk: Silk, grip: Grip, ticks: Int, cents: Int)

// The score as it would be if the gesture ended now.
pub fn Gesture.applied_to(self, before: Score) -> Score {
  var score = before
  match self {
    :first_guide(_) => {}
    :second_guide(fan) => if score.fan(fan.silk) is none { score.put_fan(fan) }
    :move_fan(silk, grip, ticks, cents) => if score.fan(silk) is some(fan) {
      score.put_fan(fan.moved(grip, ticks, cents))
    }
  }

  score
}
