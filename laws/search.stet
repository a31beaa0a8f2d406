// What a search finds. It covers the entries that were there when the prompt left the draft, and
// reads each with its scratch edit.

part of proved

// A match contains the query, just where it's marked, and a search only finds nothing if no entry
// does.
pub proof fn a_search_finds_its_query(prompt: Prompt) {
  spec view = prompt.view()

  claim if view.mode is :search(status) {
    if status.found is some(span) {
      has_query(view.text, status.query)
        and marks_query(view.text, span, status.query)
        and is_match(prompt, place(prompt))
    } else {
      every position in 0..prompt.store.history.entries().size { not is_match(prompt, position) }
    }
  }
}

// Typing and erasing edit the end of the query. If it changes, the search shows the newest match,
// and otherwise it keeps its place.
pub fn edit_the_query(edit prompt: Prompt, key: Key) {
  require prompt.view().mode is :search(_), key is :insert(_) | :backspace | :delete_word
  spec before = query_of(old prompt)

  claim prompt.view().mode is :search(_)
    and prompt.store.history.entries() == (old prompt).store.history.entries()
  claim if key is :insert(typed) {
    query_of(prompt) == before + typed
  } else {
    before.starts_with(query_of(prompt))
  }

  claim if query_of(prompt) == before { prompt.view() == (old prompt).view() }
  claim if query_of(prompt) != before and has_match(prompt) {
    every newer in place(prompt) + 1..prompt.store.history.entries().size {
      not is_match(prompt, newer)
    }
  }

  prompt.press(key)
}

// Up and search go to the next older match, or stay if there's none.
pub fn go_to_an_older_match(edit prompt: Prompt, key: Key) {
  require has_match(prompt), key is :up | :search
  spec before = old prompt

  claim prompt.view().mode is :search(_) and query_of(prompt) == query_of(before)
  claim place(prompt) == place(before)
    or (place(prompt) < place(before) and is_search_stop(before, place(prompt)))
  claim every passed in 0..place(before) {
    if is_search_stop(before, passed) { passed <= place(prompt) < place(before) }
  }

  prompt.press(key)
}

// Down goes to the next newer match, or stays if there's none.
pub fn go_to_a_newer_match(edit prompt: Prompt) {
  require has_match(prompt)
  spec before = old prompt

  claim prompt.view().mode is :search(_) and query_of(prompt) == query_of(before)
  claim place(prompt) == place(before)
    or (place(prompt) > place(before) and is_search_stop(before, place(prompt)))
  claim every passed in place(before) + 1..before.store.history.entries().size {
    if is_search_stop(before, passed) { place(before) < place(prompt) <= passed }
  }

  prompt.press(:down)
}

// Whatever happens in a search, canceling it shows just what was shown before it began, and a
// browse goes on from there. This returns false if one of the events ended the search first.
// What forgetting does to that place is in `forget_and_keep_my_place`.
pub fn search_and_cancel(edit prompt: Prompt, events: [Event]) -> Bool {
  require prompt.view().mode is not :search(_)
  require events.all(event => event is not :forget(_))
  claim if result {
    prompt.view() == (old prompt).view()
      and identical(prompt.editor.recalled, (old prompt).editor.recalled)
  }

  prompt.press(:search)
  for event in events {
    invariant prompt.view().mode is :search(_) and prompt.draft() == (old prompt).draft()
    invariant identical(prompt.editor.recalled, (old prompt).editor.recalled)

    apply(edit prompt, event)
    if prompt.view().mode is not :search(_) { return false }
  }

  prompt.press(:cancel)
  true
}

// Accept takes the match as it's shown, or just closes a search that has found nothing.
pub fn take_the_match(edit prompt: Prompt) {
  require prompt.view().mode is :search(_)
  claim prompt.view().mode is not :search(_) and place(prompt) == place(old prompt)
  claim prompt.view().text == (old prompt).view().text
    and prompt.view().caret == (old prompt).view().caret

  prompt.press(:accept)
}

// Each other key that ends a search, apart from cancel, is accept and then that key, so the laws in
// keys.stet cover it. If nothing was found, it's only accept.
pub fn act_on_the_match(edit direct: Prompt, edit in_steps: Prompt, key: Key) {
  proved require identical(direct, in_steps)
  require direct.view().mode is :search(_)
  require key is :left | :right | :word_left | :word_right | :home | :end | :delete | :revert
  claim identical(direct, in_steps)

  had_match = has_match(direct)
  direct.press(key)
  in_steps.press(:accept)
  if had_match { in_steps.press(key) }
}
