// A score as text that fits in a link.
import codec
import json
import ./score { Score }

pub fn to_code(score: Score) -> Text { codec.base64_url(json.encode(score)) }

// It's none if the link was cut short, or if the score in it breaks a rule.
pub fn from_code(code: Str) -> Score? {
  bytes = try codec.from_base64(code)
  json.try_decode<Score>(try bytes.utf8())
}

test "a score comes back from its link" (score: Score) { expect from_code(to_code(score)) == score }

test "a link that's cut short is refused" {
  code = to_code(Score())
  for size in 0..code.size { expect from_code(code.first_bytes(size)) is none }
}
