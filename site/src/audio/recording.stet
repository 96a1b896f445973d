// Plays a score from start to end into a WAV file.
import ../transport { Transport }
import ./music { Music }
import ./synth { Synth }

// This leaves time for the last chord and the hall to die away.
const tail_seconds = 4

const channels = 2
const sample_bytes = 2
const block_frames = 100

pub fn record(music: Music, sample_rate: u16) -> List<u8> {
  blocks = (music.length.seconds + tail_seconds) * sample_rate / block_frames
  var file = header(sample_rate, u32(blocks * block_frames * channels * sample_bytes))
  var synth = Synth(F64(sample_rate)), block = List.filled(block_frames * channels, F32(0.0))
  synth.music = music
  synth.follow(Transport { motion: :playing, jumps: 1 })
  for _ in 0..blocks {
    synth.fill(edit block)
    for sample in block {
      file.put_le16(u16.wrap((F64(sample) * 32_767.0).round().to_int_clamped(-32_767, 32_767)))
    }
  }

  file
}

fn header(sample_rate: u16, sound_bytes: u32) -> List<u8> {
  var bytes = List<u8>()
  bytes.extend("RIFF")
  bytes.put_le32(36 + sound_bytes)  // The size of all that follows.
  bytes.extend("WAVEfmt ")
  bytes.put_le32(16)  // The size of the six fields below.
  bytes.put_le16(1)   // The samples are plain integers.
  bytes.put_le16(channels)
  bytes.put_le32(sample_rate)
  bytes.put_le32(u32(sample_rate) * channels * sample_bytes)
  bytes.put_le16(channels * sample_bytes)
  bytes.put_le16(8 * sample_bytes)
  bytes.extend("data")
  bytes.put_le32(sound_bytes)
  bytes
}
