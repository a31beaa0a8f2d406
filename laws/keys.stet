// What each key may do to the text, outside a search. Since `submit` returns that text, these say
// that nothing is sent unless it was typed, recalled or accepted.

part of proved

// Accepting adds the suggestion's own beginning, and nothing else. Only word_right may stop short.
pub fn accept_a_suggestion(edit prompt: Prompt, key: Key) -> View {
  proved require accepts(prompt.view(), key)
  spec before = (old prompt).view()

  claim result.text.size > before.text.size
  claim (before.text + before.suggestion).starts_with(result.text)
  claim key is :word_right or result.text == before.text + before.suggestion
  claim result.mode is :draft and result.caret == result.text.size

  prompt.press(key)
  prompt.view()
}

// No other key adds any text but what was typed, and only the erasing keys take any away.
pub fn press_without_accepting(edit prompt: Prompt, key: Key) -> View {
  require prompt.view().mode is not :search(_)
  proved require not accepts(prompt.view(), key)
  spec before = (old prompt).view()

  claim if key is :insert(typed) {
    left_of(result) == left_of(before) + typed and right_of(result) == right_of(before)
  }

  claim if key is :backspace | :delete_word {
    left_of(before).starts_with(left_of(result)) and right_of(result) == right_of(before)
  }

  claim if key is :delete {
    left_of(before).starts_with(left_of(result)) and right_of(before).ends_with(right_of(result))
  }

  claim if key is :revert { result.text == (shown_entry(old prompt) else before.text) }

  // The draft and each entry keep their text, whichever of them is shown next.
  claim if key is not :insert(_) | :backspace | :delete_word | :delete {
    prompt.draft().text == (old prompt).draft().text
  }

  claim if key is not :insert(_) | :backspace | :delete_word | :delete | :revert {
    place(prompt) != place(old prompt) or result.text == before.text
  }

  // So up is the only key that goes into the history, apart from a search.
  claim key is :up | :down | :cancel or place(prompt) == place(old prompt)
  claim if before.mode is :draft and key is not :up { place(prompt) == place(old prompt) }
  claim (result.mode is :search(_)) == (key is :search)

  prompt.press(key)
  prompt.view()
}
