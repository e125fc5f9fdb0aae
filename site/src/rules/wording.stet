// Wording that the notes on fit and the warning about entries share.

// As in "chest, waist and hips".
pub fn listed(words: [Text], conjunction: Str) -> Text {
  last = words.size - 1
  if last == 0 { words[0] } else { "{words[..last].join(", ")} {conjunction} {words[last]}" }
}
