import ./samples { mixed, score_of, unison, with_written }

test "a score with written chords and left-out fans comes back from its link" (seed: u32) {
  score = mixed(seed)
  expect from_code(to_code(score)) == score
}

fn opens_with(notes: Str) -> Bool {
  text = json.encode(with_written(score_of([], []), 0, [4100]))
  from_code(codec.base64_url(text.replace("[4100]", notes))) is not none
}

test "a link is refused if its written notes break the rules" {
  expect opens_with("[3600,3700,3800,3900,4000,4100,4200,9600]")
  expect not opens_with(
    each(
      "[]",
      "[3600,3700,3800,3900,4000,4100,4200,4300,9600]",
      "[6000,6000]",
      "[6000,6100,6000]",
      "[6050]",
      "[3500]",
      "[9700]",
      "[6000.5]",
      `["C4"]`,
    )
  )
}

test "a link is refused if a chord leaves out a fan that isn't there" {
  text = json.encode(score_of([unison(6000, 2)], [(0, :c, :major)]))
  for (silks, is_sound) in [(`["gold"]`, true), (`["teal"]`, false)] {
    changed = text.replace(`"left_out":[]`, `"left_out":` + silks)
    expect (from_code(codec.base64_url(changed)) is not none) == is_sound
  }
}

test "a link from before chords could be written opens with named chords that have every fan" {
  text = `{"markers":[{"id":0,"time":900,"chord":{"root":"e","quality":"minor"},"pull":"full"}]}`
  expect from_code(codec.base64_url(text)) == score_of([], [(900, :e, :minor)])
}
