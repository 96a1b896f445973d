// Runs the synthesizer on the browser's audio thread, and keeps it up to date with the page.
import browser
import sound
import ./audio/music { Music, arrange }
import ./audio/synth { Synth }
import ./player
import ./studio
import ./transport { Transport }

// A browser allows sound only after a click or a key press, so this is made at the first one.
var context: AudioContext? = none

pub var has_failed = false
pub var volume = 80

pub live music = arrange(studio.score, studio.threads, studio.bells)

// `arrange` is proved, so these only check that it's given what the page shows, even during a drag.
tested claim @music.parts.map(part => part.slide) == studio.threads.map(thread => thread.slide)

tested claim @music.strikes.filter(it => it.kind == :bell).map(it => (it.time, it.pitch))
  == studio.bells.map(it => (it.time, it.pitch))

pub fn set_volume(percent: Int) { @volume = percent }

pub action wake() {
  overlap if running

  if not window.supports("AudioContext") {
    @has_failed = true
    return
  }

  // A first touch doesn't count until the finger lifts, and the browser wouldn't answer before
  // that.
  if not window.navigator.user_activation.has_been_active { return }
  if @context is none { @context = AudioContext(latency_hint: :balanced) }

  // A phone suspends the sound for a call, and leaves the page to resume it.
  if @context is some(context) and context.state != :running {
    await context.resume() catch _ { @has_failed = true }
  }
}

task feed_synth {
  run while @context is not none

  audio = @context else return
  rate = audio.sample_rate
  var (node, synth) = await sound.keep(audio, () => Synth(rate), Synth.fill, channels: 2) else {
    @has_failed = true
    return
  }

  node.connect(audio.destination)
  var sent_music = Music {}, sent_playhead = Transport {}
  loop {
    percent = @volume
    await synth.run((edit it) => it.volume = (F64(percent) / 100.0).powi(2))
    if @music != sent_music {
      sent_music = @music
      await synth.run((edit it) => it.music = copy sent_music)
    }

    // A hidden tab's playhead stands still while its sound goes on, so it's sent only if it moves.
    if player.playhead != sent_playhead {
      sent_playhead = player.playhead
      await synth.run((edit it) => it.follow(sent_playhead))
    }

    await until player.playhead != sent_playhead or @volume != percent or @music != sent_music
  }
}
