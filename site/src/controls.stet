// The bar under the sheet, which plays the score.
import icons { Icon }
import ./buttons { IconButton }
import ./player
import ./speaker
import ./studio

pub view Controls() {
  live length = studio.score.length

  <div class="controls">
    <button class="primary play" on.click={player.toggle()}>
      if player.is_playing {
        <Icon name={icons.pause}/>
        "Pause"
      } else {
        <Icon name={icons.play}/>
        "Play"
      }
    </button>
    <IconButton label="Back to the start" icon={icons.skip_back} on.click={player.seek(0.0)}/>
    <IconButton
      label="Loop"
      icon={icons.repeat}
      aria-pressed={player.playhead.loops}
      on.click={player.toggle_loop()}
    />
    <span class="clock" role="timer">
      "{@length.seconds_at(player.playhead.position).to_fixed(1)} / {@length.seconds} s"
    </span>
    if speaker.has_failed {
      <span class="danger" role="alert">"This browser won't make the sound."</span>
    }
    <label class="volume">
      <Icon name={icons.volume_2}/>
      <input
        type="range"
        aria-label="Volume"
        min="0"
        max="100"
        value={speaker.volume}
        on.input={speaker.set_volume(value)}
      />
    </label>
  </div>
}
