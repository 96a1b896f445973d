import ./samples { crowded, rewritten, score_of, with_written }

test "a score with written chords comes back from its link" (seed: u32) {
  score = rewritten(crowded(seed), seed)
  expect from_code(to_code(score)) == score
}

fn opens_with(notes: Str) -> Bool {
  text = json.encode(with_written(score_of([], []), 0, [4100]))
  from_code(codec.base64_url(text.replace("[4100]", notes))) is not none
}

test "a link is refused if its written notes break the rules" {
  expect opens_with("[3600,3700,3800,3900,4000,4100,4200,9600]")
  expect not opens_with(
    each(
      "[]",
      "[3600,3700,3800,3900,4000,4100,4200,4300,9600]",
      "[6000,6000]",
      "[6000,6100,6000]",
      "[6050]",
      "[3500]",
      "[9700]",
      "[6000.5]",
      `["C4"]`,
    )
  )
}
