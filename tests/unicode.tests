// Each of the model's sessions has one kind of awkward text, so this mixes all the kinds.

import random
import recall { Key, Prompt }
import unicode

// These join into graphemes, or change their size when their case is folded.
const pieces: List<Text> = [
  "\r",
  "\n",
  " ",
  "\t",
  "\u{0}",
  "\u{3000}",
  "\u{301}",
  "\u{200d}",
  "\u{600}",
  "👩",
  "🇳",
  "k",
  "\u{212a}",
  "Ⱥ",
  "ⱥ",
  "İ",
  "ẞ",
  "ß",
  "Σ",
  "ς",
  "日",
]

const keys: List<Key> = [
  :backspace,
  :delete,
  :delete_word,
  :left,
  :right,
  :word_left,
  :word_right,
  :home,
  :end,
  :up,
  :down,
  :search,
  :accept,
  :cancel,
  :revert,
]

fn awkward_text(edit rng: random.Rng, size: Int) -> Text {
  List.filled_by(size, _ => pieces[rng.below(pieces.size)]).join("")
}

test "no key panics on awkward text, and a search marks what it was asked for" (seed: Int) {
  var rng = random.new(seed)
  var prompt = Prompt.new(List.filled_by(20, _ => awkward_text(edit rng, 8)))
  for _ in 0..200 {
    match rng.below(10) {
      0 => {
        before = awkward_text(edit rng, 4)
        prompt.set_text(before + awkward_text(edit rng, 4), before.size)
      }
      1 | 2 => prompt.press(:insert(awkward_text(edit rng, 1)))
      else => prompt.press(keys[rng.below(keys.size)])
    }

    view = prompt.view()
    if view.mode is :search(status) and status.found is some(span) {
      expect unicode.equals_no_case(view.text[span.start..span.end], status.query)
    }
  }
}
