// Which suggestion is offered.

part of proved

// An edit of the draft, from any mode, brings up the ending of the newest entry that adds more than
// whitespace. One is always offered if there is one, unless the draft is blank or suggestions are
// off.
pub fn choose_a_suggestion(edit prompt: Prompt, event: Event) -> View {
  proved require not (event is :press(key) and accepts(prompt.view(), key))
  claim if result.mode is :draft
      and result.text != (old prompt).draft().text
      and result.caret == result.text.size {
    prompt.store.arrivals.is_empty() and has_best_suggestion(prompt, result)
  }

  apply(edit prompt, event)
  prompt.view()
}

// Accepting a word goes on with the same entry, until only whitespace is left of it.
pub fn keep_the_rest_of_a_suggestion(edit prompt: Prompt, key: Key) -> View {
  proved require accepts(prompt.view(), key)
  spec entry = (old prompt).view().text + (old prompt).view().suggestion

  claim if adds_to(entry, result.text) {
    result.text + result.suggestion == entry
  } else {
    has_best_suggestion(prompt, result)
  }

  prompt.press(key)
  prove prompt.store.dropped == 0
    and prompt.store.history.entries()[prompt.store.dropped..] == prompt.store.history.entries()
  prompt.view()
}
