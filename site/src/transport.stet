// Where the playhead is, and what it's doing. The page and the synthesizer each move their own
// copy.
import ./paper { Time, last_tick }

// While the playhead is held, the moment under it goes on sounding.
pub type Motion = stopped | playing | held

pub data Transport {
  motion: Motion = :stopped,
  position: F64 = 0.0,
  loops: Bool = false,
  // This counts the times that someone has moved the playhead, to tell those from a clock's drift.
  jumps: Int = 0,
  // Where it began to play, if its last jump left it playing.
  played_from: F64? = none,
}

pub fn Transport.advance(edit self, ticks: F64) {
  if @motion != :playing { return }
  @position += ticks
  if @position < F64(last_tick) { return }
  if @loops {
    @position = @position.floor_mod(F64(last_tick))
  } else {
    @position = 0.0
    @motion = :stopped
  }
}

// Whether advancing by `ticks` takes a playing playhead past a moment. It never rests on the last
// tick, so reaching that counts as passing it.
pub fn Transport.will_pass(self, time: Time, ticks: F64) -> Bool {
  (moment, to, end) = (F64(time), @position + ticks, F64(last_tick))
  (@position <= moment and (moment < to or to >= end)) or (@loops and moment < to - end)
}

pub fn Transport.jump(edit self, position: F64, motion: Motion) {
  @position = position.clamp(0.0, F64(last_tick))
  @motion = motion
  @jumps += 1
  @played_from = if motion == :playing { @position } else { none }
}

// Takes the leader's state, and returns any part of the score that it skips by doing so. A
// correction would be heard as a break in the slides, so a drift of up to `slack` ticks is left
// alone.
pub fn Transport.follow(edit self, leader: Transport, slack: F64) -> Passage? {
  apart = (@position - leader.position).abs()
  is_in_step = @jumps == leader.jumps and min(apart, F64(last_tick) - apart) <= slack
  if is_in_step and leader.motion == :playing and @motion != :held {
    @loops = leader.loops
    return none
  }

  skipped = @lag_behind(leader)
  self = leader
  skipped
}

// What the leader has played since its last jump, and this hasn't.
fn Transport.lag_behind(self, leader: Transport) -> Passage? {
  start = try leader.played_from
  if @jumps == leader.jumps and @motion != :playing { return none }

  from = if @jumps == leader.jumps { @position } else { start }
  match leader.motion {
    :playing if from <= leader.position or leader.loops => Passage { from, to: leader.position }
    :stopped => Passage { from, to: F64(last_tick + 1) }  // It has played to the end.
    else => none
  }
}

// The moments from one position up to another. If `to` is the earlier, it goes round the loop.
pub data Passage { from: F64, to: F64 }

pub fn Passage.ticks(self) -> F64 {
  @to - @from + if @to < @from { F64(last_tick) } else { 0.0 }
}

pub fn Passage.has(self, time: Time) -> Bool {
  moment = F64(time)
  if @from <= @to { @from <= moment < @to } else { @from <= moment or moment < @to }
}

test "at the end the playhead goes round, or else stops at the start" {
  var looping = Transport { motion: :playing, position: 29_000.0, loops: true }
  var once = Transport { ..looping, loops: false }
  looping.advance(61_500.0)
  once.advance(1000.0)
  expect looping.position == 500.0 and looping.motion == :playing
  expect once == Transport {}
}

test "a follower ignores a small drift, but not a large one or a jump" {
  leader = Transport { motion: :playing, position: 100.0 }
  cases = [(300.0, 0, 300.0), (29_950.0, 0, 29_950.0), (900.0, 0, 100.0), (300.0, 1, 100.0)]
  for (position, jumps, expected) in cases {
    var follower = Transport { motion: :playing, position, jumps }
    _ = follower.follow(leader, 300.0)
    expect follower.position == expected
  }
}

test "what a follower skips may go round the loop, and a pause or a hold skips nothing" {
  var leader = Transport { loops: true }, follower = Transport {}
  leader.jump(29_900.0, :playing)
  leader.advance(150.0)
  skipped = follower.follow(leader, 300.0) else panic("nothing was skipped")
  expect skipped.ticks() == 150.0
  expect [29_899, 29_900, 30_000, 0, 49, 50].filter(time => skipped.has(time))
    == [29_900, 30_000, 0, 49]

  expect follower.follow(Transport { ..leader, motion: :held, position: 90.0 }, 300.0) is none
  leader.jump(29_990.0, :stopped)
  expect follower.follow(leader, 300.0) is none
}

test "each moment is passed once on the way through, and once more each time round" {
  (time, ticks) = (each(0, 1, 500, 15_000, 29_999, 30_000), each(500.0, 7.0, 8.0 / 3.0))
  var once = Transport { motion: :playing }, passes = 0
  while once.motion == :playing {
    passes += Int(once.will_pass(time, ticks))
    once.advance(ticks)
  }

  expect passes == 1

  // This goes round twice, from a quarter of the way along.
  var looping = Transport { motion: :playing, position: 7500.0, loops: true }
  passes = 0
  for _ in 0..(60_000.0 / ticks).round().to_int_clamped() {
    passes += Int(looping.will_pass(time, ticks))
    looping.advance(ticks)
  }

  expect passes == 2
}
