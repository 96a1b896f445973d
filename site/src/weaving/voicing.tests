const triad: List<Note> = [0, 1, 2]
const names: List<Text> = ["root", "major_third", "fifth"]

// A thread that has no tilt yet, and would need these tilts to reach the triad's notes.
fn offer_of(tilts: [Int?], is_wanted: Bool) -> Offer? {
  var choices = List<Choice>()
  for at, tilt in tilts {
    choices.push(Choice { note: triad[at], pitch: 6000, tilt: tilt else continue })
  }

  Offer { reach: try Reach.of(choices), tilt: 0, is_wanted }
}

fn notes_for(rows: [[Int?; 3]], is_wanted: Bool = true) -> Text {
  offers = rows.filter_map(row => offer_of(row, is_wanted))
  voice(triad, offers).map(choice => choice.map(it => names[it.note]) else "-").join(" ")
}

test "the threads that lose least are the ones that fill out the chord" {
  expect notes_for([[0, 400, 500], [10, 390, 510], [20, 420, 480], [30, 500, 600]])
    == "root major_third fifth root"
}

test "a thread that isn't wanted is pinned only to sound a missing note" {
  rows: List<[Int?; 3]> = [[0, 400, 500], [10, 390, 510], [20, 420, 480], [30, 500, 600]]
  expect notes_for(rows, is_wanted: false) == "root major_third fifth -"
}

test "a thread gives up its easiest note if only it can reach another" {
  expect notes_for([[0, 900, none], [300, none, none]]) == "major_third root"
}

test "with no threads there's nothing to voice" { expect voice(triad, []).is_empty() }

// How many threads a voicing has, how many of the chord's notes, and minus its tilt.
fn merit(voicing: [Choice]) -> (Int, Int, Int) {
  notes = triad.count(note => voicing.any(choice => choice.note == note))
  (voicing.size, notes, -voicing.sum(choice => choice.tilt))
}

// Tries every voicing, and gives the most notes that can be sounded and the least tilt for those.
fn best_by_search(offers: [Offer], chosen: [Choice]) -> (Int, Int) {
  offer =
    offers.first() else return (Set.of(chosen.map(it => it.note)).size, -chosen.sum(it => it.tilt))

  var results = offer.reach.map(next => best_by_search(offers[1..], chosen.list() + [next]))
  if not offer.is_wanted { results.push(best_by_search(offers[1..], chosen)) }
  results.max() else panic("no reach")
}

test "no other voicing sounds more notes, or as many with less tilt" (
  rows: List<([u8?; 3], Bool)>,
) {
  offers = rows[..min(rows.size, 6)].filter_map(((tilts, is_wanted)) => {
    offer_of(tilts.map(tilt => tilt.map(it => Int(it))), is_wanted)
  })

  voicing = voice(triad, offers)
  for thread, offer in offers {
    expect if voicing[thread] is some(choice) {
      offer.reach.has(choice)
    } else {
      not offer.is_wanted
    }
  }

  (_, notes, tilt) = merit(voicing.filter_map(choice => choice))
  expect (notes, tilt) == best_by_search(offers, [])
}
