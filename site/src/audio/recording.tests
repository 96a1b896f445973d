import codec
import ../samples { level_fan, score_of }
import ../weaving/weave { weave }
import ./listening { excerpt, loudness, strength_of }
import ./music { arrange }

test "a recording is a WAV file that has the score's sound at the right time" {
  var score = score_of([level_fan(10_000, 20_000, 6000, 6700, 2)], [])
  score.length = :brisk
  file = record(arrange(score, weave(score), []), 24_000)

  // Python's wave module writes this header for 19 seconds of 16-bit stereo at 24 kHz.
  expect codec.hex(file[..44])
    == "5249464624d51b0057415645666d74201000000001000200c05d000000770100040010006461746100d51b00"
  expect file.size == 44 + 19 * 24_000 * 4

  left = file[44..].chunks(4).map(frame => F64(i16.wrap(frame.le16(0) else 0)) / 32_768.0)
  expect loudness(excerpt(left, 0.0, 4.9)) == 0.0 and loudness(excerpt(left, 18.0, 19.0)) == 0.0
  expect strength_of(excerpt(left, 9.0, 10.0), 6000) > 0.02
}
