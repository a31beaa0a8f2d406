// Each of the model's sessions has one kind of awkward text, so this mixes all the kinds.

import random
import recall { Prompt }
import unicode
import ./helpers { plain_keys, random_text }

// These join into graphemes, or change their size when their case is folded.
const pieces: List<Text> = [
  "\r",
  "\n",
  " ",
  "\t",
  "\u{0}",
  "\u{3000}",
  "\u{301}",
  "\u{200d}",
  "\u{600}",
  "👩",
  "🇳",
  "k",
  "\u{212a}",
  "Ⱥ",
  "ⱥ",
  "İ",
  "ẞ",
  "ß",
  "Σ",
  "ς",
  "日",
]

test "no key panics on awkward text, and a search marks what it was asked for" (seed: Int) {
  var rng = random.new(seed)
  var prompt = Prompt.new(List.filled_by(20, _ => random_text(edit rng, pieces, 8)))
  for _ in 0..200 {
    match rng.below(10) {
      0 => {
        before = random_text(edit rng, pieces, 4)
        prompt.set_text(before + random_text(edit rng, pieces, 4), before.size)
      }
      1 | 2 => prompt.press(:insert(random_text(edit rng, pieces, 1)))
      else => prompt.press(plain_keys[rng.below(plain_keys.size)])
    }

    view = prompt.view()
    if view.mode is :search(status) and status.found is some(span) {
      expect unicode.equals_no_case(view.text[span.start..span.end], status.query)
    }
  }
}
