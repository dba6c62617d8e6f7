// How a refusal repeats a word of its input. One word may be a whole file, such as one of zeros.

const max_chars = 60

pub fn excerpt(word: Str) -> Text {
  start = word.first_chars(max_chars)
  if start.size == word.size { word } else { "{start}..." }
}
