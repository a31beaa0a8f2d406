import random
import recall { EntryCount, Key, Options, Prompt }

pub fn limited(max_entries: EntryCount, past: [Text]) -> Prompt {
  Prompt.new(past, Options { max_entries })
}

pub fn send(edit prompt: Prompt, text: Str) -> Text? {
  prompt.press(:insert(text))
  prompt.submit()
}

// Presses each key, and returns the text with a | at the caret, and any suggestion in brackets.
pub fn after(edit prompt: Prompt, keys: [Key]) -> Text {
  for key in keys { prompt.press(key) }
  view = prompt.view()
  suggestion = if view.suggestion.is_empty() { "" } else { "[{view.suggestion}]" }
  "{view.text[..view.caret]}|{view.text[view.caret..]}{suggestion}"
}

// Every key but `insert`.
pub const plain_keys: List<Key> = [
  :backspace,
  :delete,
  :delete_word,
  :left,
  :right,
  :word_left,
  :word_right,
  :home,
  :end,
  :up,
  :down,
  :search,
  :accept,
  :cancel,
  :revert,
]

pub fn random_text(edit rng: random.Rng, pieces: [Text], piece_count: Int) -> Text {
  List.filled_by(piece_count, _ => pieces[rng.below(pieces.size)]).join("")
}

pub fn random_text_up_to(edit rng: random.Rng, pieces: [Text], max_count: Int) -> Text {
  piece_count = rng.below(max_count + 1)
  random_text(edit rng, pieces, piece_count)
}
