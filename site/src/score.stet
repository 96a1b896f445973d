// A score is all that a person has drawn and chosen. Its threads are worked out from it.
import json { Json }
import ./chord { Chord, Marker, Pull }
import ./fan { Fan, Silk }
import ./paper { Time, last_tick }
import ./written { Written }

pub const most_markers = 12

// Closer markers would be heard as one, and their flags would hide each other.
pub const marker_gap = 1000

pub table Length | seconds: Int {
  brisk          | 15
  easy           | 30
  slow           | 60
  vast           | 120
}

pub fn Length.ticks_per_second(self) -> F64 { F64(last_tick) / F64(@seconds) }

pub fn Length.seconds_at(self, time: F64) -> F64 { time / @ticks_per_second() }

// How many of the crossings may ring.
pub table Bells | label: Str | per_second: Int {
  off           | "Off"      | 0
  few           | "Few"      | 3
  many          | "Many"     | 12
}

pub Length is Json
pub Bells is Json

pub type Score {
  pub readonly fans: List<Fan> = [],
  pub readonly markers: List<Marker> = [],
  pub length: Length = :easy,
  pub bells: Bells = :few,
  pub chords_ring: Bool = true,
}
  // allow(slow-guard): there are eight silks, so a ninth fan fails at once.
  claim every i in 0..@fans.size {
    every j in 0..i { @fans[i].silk != @fans[j].silk }
  }
  claim @markers.size <= most_markers
  // allow(slow-guard): the claim above limits the size.
  claim every i in 0..@markers.size {
    every j in 0..i { are_apart(@markers[i], @markers[j]) }
  }
  // A chord leaves out only fans that are there, so a new fan plays in every chord.
  // allow(slow-guard): there are at most twelve markers and eight silks.
  claim every marker in @markers {
    every silk in marker.left_out {
      any fan in @fans { fan.silk == silk }
    }
  }

pub Score is Json

fn are_apart(a: Marker, b: Marker) -> Bool {
  a.id != b.id and (a.time - b.time).abs() >= marker_gap
}

pub fn Score.new() -> Score { Score {} }

pub fn Score.fan(self, silk: Silk) -> Fan? { @fans.first_where(fan => fan.silk == silk) }

pub fn Score.marker(self, id: u8) -> Marker? { @markers.first_where(marker => marker.id == id) }

// A chord's notes, if it's written.
pub fn Score.written(self, id: u8) -> Written? { (try @marker(id)?.written).value }

pub fn Score.markers_in_order(self) -> List<Marker> { @markers.sorted_by(marker => marker.time) }

// The silk for the next fan, or none if the score is full.
pub fn Score.free_silk(self) -> Silk? { Silk.all.first_where(silk => @fan(silk) is none) }

// Adds a fan, or replaces the one of the same silk.
pub fn Score.put_fan(edit self, fan: Fan) {
  claim if old @fan(fan.silk) is none {
    every marker in @markers { marker.is_played_by(fan.silk) }
  }

  if @fans.find_where(it => it.silk == fan.silk) is some(at) {
    @fans[at] = fan
  } else {
    @fans.push(fan)
  }
}

pub fn Score.remove_fan(edit self, silk: Silk) {
  at = @fans.find_where(fan => fan.silk == silk) else return
  for edit marker in @markers { marker.set_playing(silk, true) }
  _ = @fans.remove(at)
}

pub fn Score.has_room_at(self, time: Time) -> Bool {
  @markers.all(marker => (marker.time - time).abs() >= marker_gap)
}

pub type Refusal = too_many | too_close

pub fn Score.add_marker(edit self, time: Time, chord: Chord) -> Marker {
  claim succeeds == (old @markers.size < most_markers and old @has_room_at(time))
  claim if fails { identical(self, old self) } else { @markers == old @markers + [result] }
  claim if succeeds { result.written is none and result.left_out.is_empty() }

  if @markers.size == most_markers { fail Refusal.too_many }
  if not @has_room_at(time) { fail Refusal.too_close }
  var id: u8 = 0
  while @marker(id) is not none { id += 1 }
  marker = Marker { id, time, chord }
  @markers.push(marker)
  marker
}

pub fn Score.set_chord(edit self, id: u8, chord: Chord) {
  at = @markers.find_where(marker => marker.id == id) else return
  @markers[at].chord = chord
}

// Gives a chord its own notes, or with none makes it a named chord again.
pub fn Score.set_written(edit self, id: u8, written: Written?) {
  at = @markers.find_where(marker => marker.id == id) else return
  @markers[at].written = written.map(it => Frozen.of(it))
}

// Leaves a fan out of a chord, or lets it play again.
pub fn Score.set_playing(edit self, id: u8, silk: Silk, is_playing: Bool) {
  at = @markers.find_where(marker => marker.id == id) else return
  if @fan(silk) is not none { @markers[at].set_playing(silk, is_playing) }
}

pub fn Score.set_pull(edit self, id: u8, pull: Pull) {
  at = @markers.find_where(marker => marker.id == id) else return
  @markers[at].pull = pull
}

// Moves a marker as near to `time` as the other markers and the paper allow.
pub fn Score.move_marker(edit self, id: u8, time: Int) {
  at = @markers.find_where(marker => marker.id == id) else return
  others = @markers.filter(marker => marker.id != id)
  var places = [time, 0, last_tick].list()
  for other in others {
    places.extend([other.time - marker_gap, other.time + marker_gap])
  }

  for place in places.sorted_by(it => (it - time).abs()) {
    moved = Marker { ..@markers[at], time: Time.of(place) else continue }
    if @markers.all(other => other.id == id or are_apart(other, moved)) {
      @markers[at] = moved
      return
    }
  }
}

// Moves a marker by up to `ticks`. One that's right beside another hops over it, if there's room.
pub fn Score.nudge_marker(edit self, id: u8, ticks: Int) {
  require ticks != 0

  from = @marker(id)?.time else return
  for steps in 1..=last_tick.ceil_div(ticks.abs()) {
    @move_marker(id, from + steps * ticks)
    if @marker(id)?.time != from { return }
  }
}

pub fn Score.remove_marker(edit self, id: u8) {
  at = @markers.find_where(marker => marker.id == id) else return
  _ = @markers.remove(at)
}
