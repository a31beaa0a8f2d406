import recall { EntryCount, Key, Options, Prompt }

pub fn limited(max_entries: EntryCount, past: [Text]) -> Prompt {
  Prompt.new(past, Options { max_entries })
}

pub fn send(edit prompt: Prompt, text: Str) -> Text? {
  prompt.press(:insert(text))
  prompt.submit()
}

// Presses each key, and returns the text with a | at the caret, and any suggestion in brackets.
pub fn after(edit prompt: Prompt, keys: [Key]) -> Text {
  for key in keys { prompt.press(key) }
  view = prompt.view()
  suggestion = if view.suggestion.is_empty() { "" } else { "[{view.suggestion}]" }
  "{view.text[..view.caret]}|{view.text[view.caret..]}{suggestion}"
}
