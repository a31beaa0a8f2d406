import recall { Key, Prompt }

// Presses each key, and returns the text with a | at the caret.
pub fn after(edit prompt: Prompt, keys: [Key]) -> Text {
  for key in keys { prompt.press(key) }
  view = prompt.view()
  "{view.text[..view.caret]}|{view.text[view.caret..]}"
}
