// The concert hall. It's eight echoes that feed each other, and each loses a little treble as it
// goes round.
import math { tau }

const echo_seconds = [0.0371, 0.0437, 0.0533, 0.0617, 0.0739, 0.0859, 0.0971, 0.1129]

// The time that the hall takes to fall by 60 decibels.
const decay_seconds = 2.4
const treble_hertz = 5000.0
const wetness = 0.22

// What the echoes have in common can be the very opposite of a steady note, and as loud. Taking out
// half of the wetness would leave none of it. This takes a little more, which turns what's left
// upside down, so that where it's strong it adds to the note.
const common_taken = wetness / 2.0 + 0.028

type Echo { samples: List<F64>, at: Int = 0, kept: F64, heard: F64 = 0.0 }

pub type Hall { echoes: List<Echo>, brightness: F64 }

pub fn Hall.new(sample_rate: F64) -> Hall {
  echoes = echo_seconds.map(seconds => Echo {
    samples: List.filled((seconds * sample_rate).to_int_clamped(1, 100_000), 0.0),
    kept: (0.001).pow(seconds / decay_seconds),
  })

  Hall { echoes, brightness: 1.0 - (-tau * treble_hertz / sample_rate).exp() }
}

// Adds the hall's answer to a mix, which has a sample for each ear in turn. The echoes belong to
// the two ears in turn as well.
pub fn Hall.answer(edit self, edit mix: [F64]) {
  for frame in 0..mix.size / 2 {
    var total = 0.0
    for edit echo in @echoes {
      echo.heard += (echo.samples[echo.at] * echo.kept - echo.heard) * @brightness
      total += echo.heard
    }

    // Taking this from each echo mixes them all together, and neither adds nor loses any energy.
    shared = total * 2.0 / F64(echo_seconds.size)
    (left, right) = (mix[2 * frame], mix[2 * frame + 1])
    for index in 0..@echoes.size {
      edit echo = @echoes[index]
      echo.put(echo.heard - shared + if index % 2 == 0 { left } else { right })
      mix[2 * frame + index % 2] += echo.heard * wetness
    }

    mix[2 * frame] -= total * common_taken
    mix[2 * frame + 1] -= total * common_taken
  }
}

// Numbers that are nearly 0 are very slow to multiply, so the hall never falls quite silent.
fn Echo.put(edit self, sample: F64) {
  @samples[@at] = sample + 1.0e-20
  @at = if @at + 1 == @samples.size { 0 } else { @at + 1 }
}

test "a clap rings on in both ears, and dies away" {
  var hall = Hall(8000.0), mix = List.filled(2 * 8000 * 4, 0.0)
  mix[0] = 1.0
  hall.answer(edit mix)
  energies = mix[2..].chunks(16_000).map(second => second.sum(it => it * it))
  expect 0.1 < energies[0] < 1.0
  for at in 1..4 { expect 0.000_5 < energies[at] / energies[at - 1] < 0.01 }
  expect mix.chunks(2).any(frame => frame[1].abs() > 0.01)
}
