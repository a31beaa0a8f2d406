import recall { Key, Prompt }

// Presses each key, and returns the text with a | at the caret, and any suggestion in brackets.
pub fn after(edit prompt: Prompt, keys: [Key]) -> Text {
  for key in keys { prompt.press(key) }
  view = prompt.view()
  suggestion = if view.suggestion.is_empty() { "" } else { "[{view.suggestion}]" }
  "{view.text[..view.caret]}|{view.text[view.caret..]}{suggestion}"
}
