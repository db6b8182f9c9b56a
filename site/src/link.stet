// A score as text that fits after the # of an address.
import codec
import json
import ./score { Score }

const prefix = "pond="

pub fn fragment_of(score: Score) -> Text { prefix + codec.base64_url(json.encode(score)) }

pub fn is_pond_link(fragment: Str) -> Bool { fragment.starts_with(prefix) }

// This is none if the link was cut short, or if its score breaks a rule.
pub fn score_in(fragment: Str) -> Score? {
  bytes = try codec.from_base64(try fragment.strip_prefix(prefix))
  json.try_decode<Score>(try bytes.utf8())
}
