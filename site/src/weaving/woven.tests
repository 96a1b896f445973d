// Helpers that weave a score, and read back what its chords and threads came to.
import ../score { Score }
import ./weave { voicing_of, weave }

// How many threads each chord pins.
pub fn pins_on_each(score: Score) -> List<Int> {
  threads = weave(score)
  score.markers.map(marker => voicing_of(threads, marker).size)
}

// The notes that each chord sounds, in the chord's own order.
pub fn sounded_notes(score: Score) -> List<Text> {
  threads = weave(score)
  score.markers.map(marker => {
    voicing = voicing_of(threads, marker)
    sounded = marker.notes().filter(note => voicing.any(it => it.note == note))
    sounded.map(note => marker.note_name(note)).join(" ")
  })
}

// How many threads are on each of a chord's notes.
pub fn counts_at(score: Score, id: Int) -> List<Int> {
  voicing = voicing_of(weave(score), score.markers[id])
  score.markers[id].notes().map(note => Int(voicing.count(it => it.note == note)))
}

// The pitches at which each thread starts and ends, from the lowest.
pub fn ends_of(score: Score) -> List<(Int, Int)> {
  weave(score).map(it => (Int(it.slide.start.pitch), Int(it.slide.end.pitch))).sorted()
}
