// Gives each thread a note of a chord, so that the whole chord is heard for the least tilt.
import graph
import ../chord { Note }
import ../paper { Pitch }

// A note that a thread could reach, and the tilt that it would then have.
pub data Choice { note: Note, pitch: Pitch, tilt: Int }

// All the notes that one thread could reach.
pub type Reach = List<Choice> where it.size > 0

pub fn easiest(reach: Reach) -> Choice {
  reach.min_by(choice => choice.tilt) else panic("no reach")
}

// A thread that the chord could have. If it isn't wanted, it's left with the tilt that it has,
// unless it's the best one to sound a note.
pub data Offer { reach: Reach, tilt: Int, is_wanted: Bool }

// What it costs to leave a note with no thread. It's more than any real tilts can add up to.
const unsounded_cost = 1_000_000

// Picks a choice for each thread, or none for one that's left alone. As many of the notes as
// possible are sounded, and of all such voicings this is one with the least tilt in all.
//
// Any voicing has one thread that stands for each note, and the others may as well do what's
// easiest. So only those few need choosing, which is the assignment problem.
pub fn voice(notes: [Note], offers: [Offer]) -> List<Choice?> {
  var voicing = offers.map(offer => if offer.is_wanted { some(easiest(offer.reach)) } else { none })
  var costs = List<u32>()
  for note in notes {
    for thread, offer in offers {
      otherwise = voicing[thread]?.tilt else offer.tilt
      extra = easiest_on(offer.reach, note).map(choice => max(choice.tilt - otherwise, 0))
      costs.push(u32(extra else unsounded_cost))
    }
  }

  for row, column in graph.min_cost_assignment(notes.size, offers.size, costs) {
    thread = Int(column else continue)
    if easiest_on(offers[thread].reach, notes[row]) is some(choice) { voicing[thread] = choice }
  }

  voicing
}

fn easiest_on(reach: Reach, note: Note) -> Choice? {
  var best: Choice? = none
  for choice in reach {
    if choice.note == note and (best is not some(other) or choice.tilt < other.tilt) {
      best = choice
    }
  }

  best
}
