// The playhead, and the light that it puts on each thread that's sounding. This has a picture of
// its own over the score's, so that the score isn't painted again for each frame.
import ./drawing { dots, view_box }
import ./paper { Point, highest, lowest }
import ./player
import ./slide { Slide }
import ./studio

// How far the light trails behind the playhead, in ticks.
const trail = 1800.0

pub view Playhead() {
  live pins = Set.of(studio.threads.flat_map(thread => thread.pins.map(pin => pin.point()))).keys()
  live now = player.playhead.position

  <svg viewBox={view_box} preserveAspectRatio="none" aria-hidden="true">
    <line class="playhead" x1={@now} x2={@now} y1={-highest} y2={-lowest}/>
    if player.playhead.motion != :stopped {
      <linearGradient
        id="trail"
        gradientUnits="userSpaceOnUse"
        x1={@now - trail}
        x2={@now}
        y1="0"
        y2="0"
      >
        <stop offset="0" stop-color="#fff" stop-opacity="0"/>
        <stop offset="1" stop-color="#fff" stop-opacity="0.8"/>
      </linearGradient>
      for fan in studio.score.fans {
        slides = studio.threads
          .filter(it => it.silk == fan.silk and it.slide.is_sounding(@now))
          .map(it => it.slide)
        <path class="glow" stroke={fan.silk.color} d={strokes(slides, @now, @now)}/>
        <path class="trails" stroke="url(#trail)" d={strokes(slides, @now - trail, @now)}/>
        <path class="beads" data-silk={fan.silk.name} d={strokes(slides, @now, @now)}/>
      }
    }
    if player.playhead.motion == :playing {
      <Flashes points={studio.bells} seconds={0.8} width={22.0}/>
      <Flashes points={@pins} seconds={2.0} width={44.0}/>
    }
  </svg>
}

// A light that spreads and fades at each point that the playhead has just passed.
view Flashes(points: [Point], seconds: F64, width: F64) {
  live ticks = seconds * studio.score.length.ticks_per_second()
  live now = player.playhead.position

  for i, point in points.filter(it => 0.0 <= @now - F64(it.time) < @ticks) key i {
    age = (@now - F64(point.time)) / @ticks
    <path
      class="flash"
      d={dots([point])}
      stroke-width={4.0 + width * age.sqrt()}
      stroke-opacity={0.8 * (1.0 - age).powi(2)}
    />
  }
}

// A path along each slide, between two moments.
fn strokes(slides: [Slide], from: F64, to: F64) -> Text {
  slides
    .map(slide => "M{place(slide, max(from, F64(slide.start.time)))}L{place(slide, to)}")
    .join("")
}

fn place(slide: Slide, time: F64) -> Text { "{time.round()} {-slide.pitch_at(time).round()}" }
