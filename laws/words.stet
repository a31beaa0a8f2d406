// The words that more than one topic's laws use. A word that only one topic needs is in its file.

part of proved

// Each call that can change a prompt, apart from sending.
pub type Event = press(Key) | receive(Text) | set_text(Text, Int) | forget(Pattern)

fn apply(edit prompt: Prompt, event: Event) {
  match event {
    :press(key) => prompt.press(key)
    :receive(entry) => prompt.receive(entry)
    :set_text(text, caret) => prompt.set_text(text, caret) catch _ {}
    :forget(pattern) => _ = prompt.forget_matching(pattern)
  }
}

// Whether the event forgets any entry that has this stored text. A proof's text may be too long to
// be one.
spec fn forgets(event: Event, stored: Text) -> Bool {
  event is :forget(pattern) and stored.size <= Size.max_items() and pattern.matches(stored)
}

// A search's match covers the entry that the arrows recalled.
fn on_screen(prompt: Prompt) -> Recalled? {
  prompt.editor.search?.hit?.recalled else prompt.editor.recalled
}

// The position of the entry that's shown. The draft comes after all that there could be.
spec fn place(prompt: Prompt) -> Int { on_screen(prompt)?.position else Int.max_value() }

// The stored text of the entry that's shown.
spec fn shown_entry(prompt: Prompt) -> Text? { prompt.store.history.entries().get(place(prompt)) }

// The text on each side of the caret.
spec fn left_of(view: View) -> [u8] { view.text.bytes.first_items(view.caret) }

spec fn right_of(view: View) -> [u8] { view.text.bytes[min(view.caret, view.text.size)..] }

// A browse covers the entries that were there when it left the draft.
spec fn browsed(prompt: Prompt) -> [Text] {
  if prompt.view().mode is :draft { prompt.stored() } else { prompt.store.history.entries() }
}

// Whether the arrows only show the entries that begin with the draft's text before the caret.
spec fn is_filtered(prompt: Prompt) -> Bool {
  on_screen(prompt)?.is_filtered else prompt.editor.options.filters_by_prefix
}

// Whether the arrows should show this entry: it has the prefix, it isn't an unedited copy of the
// draft, and no newer entry is the same as it.
spec fn is_arrow_stop(prompt: Prompt, position: Int) -> Bool {
  entries = browsed(prompt)
  entry = entries.get(position) else return false
  draft = prompt.draft()
  (not is_filtered(prompt) or entry.starts_with(draft.text.bytes[..draft.caret]))
    and not (entry == draft.text and prompt.editor.text_for(entry) == entry)
    and every later in position + 1..entries.size { entries[later] != entry }
}

// Whether a search is open, and has found an entry.
fn has_match(prompt: Prompt) -> Bool {
  prompt.view().mode is :search(status) and status.found is not none
}

spec fn query_of(prompt: Prompt) -> [u8] {
  if prompt.view().mode is :search(status) { status.query } else { [] }
}

// Whether this entry has the query in it, with its scratch edit.
spec fn is_match(prompt: Prompt, position: Int) -> Bool {
  entry = prompt.store.history.entries().get(position) else return false
  has_query(prompt.editor.text_for(entry), query_of(prompt))
}

// A match is only skipped if a newer entry is the same as it.
spec fn is_search_stop(prompt: Prompt, position: Int) -> Bool {
  entries = prompt.store.history.entries()
  is_match(prompt, position)
    and every later in position + 1..entries.size { entries[later] != entries[position] }
}

// Only these keys take a suggestion, and only while it's shown.
spec fn accepts(view: View, key: Key) -> Bool {
  view.suggestion != "" and key is :right | :word_right | :accept
}

// Once no arrival is waiting, as after any key at the draft, the history has all the entries,
// after any that were dropped.
spec fn has_best_suggestion(prompt: Prompt, view: View) -> Bool {
  if prompt.editor.options.suggests and not view.text.is_blank() {
    is_newest_ending(
      prompt.store.history.entries()[prompt.store.dropped..],
      view.text,
      view.suggestion,
    )
  } else {
    view.suggestion == ""
  }
}
