// The playhead. It runs on the page's clock, so it moves even where there's no sound.
import ./paper { Time, last_tick }
import ./speaker
import ./studio
import ./transport { Transport }

var transport = Transport {}

// The moment that's being held, while someone scrubs or tries a chord.
var held_at: Time? = none

// What's shown and heard.
pub live playhead = if @held_at is some(time) {
  Transport { ..@transport, motion: :held, position: F64(time) }
} else {
  @transport
}

pub live is_playing = @transport.motion == :playing

pub fn toggle() {
  speaker.wake()
  end_audition()
  if @is_playing { return @transport.jump(@transport.position, :stopped) }

  // At the very end there's nothing left to play, so it starts again.
  is_at_end = @transport.position >= F64(last_tick)
  @transport.jump(if is_at_end { 0.0 } else { @transport.position }, :playing)
}

pub fn seek(position: F64) {
  end_audition()
  @transport.jump(position, @transport.motion)
}

pub fn toggle_loop() { @transport.loops = not @transport.loops }

pub fn hold(time: Time) {
  speaker.wake()
  audition.stop()
  @held_at = time
}

// Leaves the playhead where it was held.
pub fn let_go() {
  speaker.wake()  // A phone allows sound only once the finger has lifted.
  if @held_at is some(time) { seek(F64(time)) }
}

// Sounds one moment for a little while, and then puts the playhead back.
pub action audition(time: Time) {
  restart if running

  if @is_playing { return }
  speaker.wake()
  @held_at = time
  await sleep(1200ms)
  @held_at = none
}

fn end_audition() {
  audition.stop()
  @held_at = none
}

// A hidden tab has no frames, but its sound goes on, so the whole of any gap counts.
task run_playhead {
  run while @is_playing and @held_at is none
  restart on @transport.jumps

  var last = Clock.monotonic()
  loop {
    _ = await Window.next_frame()
    milliseconds = (Clock.monotonic() - last).ms()
    last += Duration.from_ms(milliseconds)
    @transport.advance(F64(milliseconds) / 1000.0 * studio.score.length.ticks_per_second())
  }
}
