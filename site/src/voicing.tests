const triad: List<Tone> = [:root, :major_third, :fifth]

fn reach_of(tilts: [Int?]) -> Reach? {
  var choices = List<Choice>()
  for at, tilt in tilts {
    choices.push(Choice { tone: triad[at], pitch: 6000, tilt: tilt else continue })
  }

  Reach.of(choices)
}

fn tones_for(rows: [[Int?; 3]]) -> List<Tone> {
  voice(triad, rows.filter_map(row => reach_of(row))).map(choice => choice.tone)
}

test "the threads that lose least are the ones that fill out the chord" {
  expect tones_for([[0, 400, 500], [10, 390, 510], [20, 420, 480], [30, 500, 600]])
    == [:root, :major_third, :fifth, :root]
}

test "a thread gives up its easiest note if only it can reach another" {
  expect tones_for([[0, 900, none], [300, none, none]]) == [:major_third, :root]
}

test "with no threads there's nothing to voice" { expect voice(triad, []).is_empty() }

// Tries every voicing, and gives the most tones that can be sounded and the least tilt for those.
fn best_by_search(reaches: [Reach], chosen: [Choice]) -> (Int, Int) {
  if chosen.size == reaches.size {
    return (Set.of(chosen.map(it => it.tone)).size, -chosen.sum(it => it.tilt))
  }

  reaches[chosen.size].map(next => best_by_search(reaches, chosen.list() + [next])).max()
    else panic("no reach")
}

test "no other voicing sounds more tones, or as many with less tilt" (rows: List<(u8?, u8?, u8?)>) {
  reaches = rows[..min(rows.size, 6)].filter_map(row => {
    reach_of([row.0, row.1, row.2].map(tilt => tilt.map(it => Int(it))))
  })

  voicing = voice(triad, reaches)
  for thread, reach in reaches { expect reach.has(voicing[thread]) }
  (tones, tilt) = best_by_search(reaches, [])
  expect merit(voicing) == (reaches.size, tones, tilt)
}
