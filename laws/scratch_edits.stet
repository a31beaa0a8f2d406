// Scratch edits are kept. An entry is known by its stored text, so that all its repeats share one
// edit.

part of proved

// An entry is shown with its scratch edit, and the mode says whether it has one. Any text that
// doesn't count as recalled is the draft's.
pub proof fn an_entry_is_shown_as_edited(prompt: Prompt) {
  spec view = prompt.view()

  claim view.is_recalled() == (shown_entry(prompt) is not none)
  claim if shown_entry(prompt) is some(entry) {
    view.text == prompt.editor.text_for(entry)
      and (view.mode is :search(_)
        or view.mode == if view.text == entry { :entry } else { :edited_entry })
  } else {
    view.text == prompt.draft().text
  }
}

// An event can only change the entry that's shown, and only if it's an edit, or one that it
// forgets. Back at the draft, an entry that was dropped loses its edit, if no copy of it is stored.
pub fn keep_scratch_edits(edit prompt: Prompt, event: Event) {
  spec before = old prompt

  claim every entry: Text {
    prompt.editor.text_for(entry) == before.editor.text_for(entry)
      or forgets(event, entry)
      or before.has_left_behind(entry)
      or (is_edit(before, event) and shown_entry(before) == entry and shown_entry(prompt) == entry)
  } by {
    cases event
  }

  apply(edit prompt, event)
}

// The same, from the user's side: whatever happens after I leave an entry, short of sending
// something, forgetting that entry or leaving it behind, it has the text that I left in it when I
// next see it.
pub fn leave_an_entry_and_return(edit prompt: Prompt, leaving_key: Key, events: [Event]) {
  require on_screen(prompt) is not none
  proved require not is_edit(prompt, :press(leaving_key))
  proved require every event in events {
    on_screen(prompt) is some(shown) and not forgets(event, shown.stored)
  }

  claim if shown_entry(prompt) == shown_entry(old prompt) {
    prompt.view().text == (old prompt).view().text
  }

  left = copy (on_screen(prompt) else panic("an entry is shown")).stored
  prompt.press(leaving_key)
  for event in events {
    invariant prompt.editor.text_for(left) == (old prompt).view().text

    if on_screen(prompt)?.stored == left { return }
    if prompt.has_left_behind(left) { return }

    prove shown_entry(prompt) != left
    keep_scratch_edits(edit prompt, event)
  }
}

// An edit is never stranded. If one arrow takes me from an entry that I edited to another entry,
// the other arrow brings me back, once the caret is at that end of the text.
pub fn step_away_and_back(edit prompt: Prompt, goes_up: Bool) {
  require prompt.view().mode is :edited_entry
  claim prompt.view().mode is :draft or place(prompt) == place(old prompt)
  claim if goes_up { prompt.view().mode is :edited_entry }

  left = on_screen(prompt)?.position
  press_arrow(edit prompt, goes_up)
  if prompt.view().mode is :draft or on_screen(prompt)?.position == left { return }

  put_caret_at_edge(edit prompt, at_end: goes_up)
  prove is_arrow_stop(prompt, place(old prompt))
  press_arrow(edit prompt, not goes_up)
  prove if goes_up { place(prompt) == place(old prompt) }
}

// Whether a browse has the same entries, edits, draft and filter in both, and so the same stops.
spec fn is_same_browse(now: Prompt, before: Prompt) -> Bool {
  now.editor.search is none
    and now.store.history.entries() == before.store.history.entries()
    and now.draft() == before.draft()
    and (now.editor.recalled is none or is_filtered(now) == is_filtered(before))
    and every entry: Text { now.editor.text_for(entry) == before.editor.text_for(entry) }
}

fn press_arrow(edit prompt: Prompt, goes_up: Bool) {
  proved require prompt.view().mode is :entry | :edited_entry
  claim is_same_browse(prompt, old prompt)

  if goes_up { press_up(edit prompt) } else { press_down(edit prompt) }
}

fn put_caret_at_edge(edit prompt: Prompt, at_end: Bool) {
  proved require prompt.view().mode is :entry | :edited_entry
  claim is_same_browse(prompt, old prompt) and place(prompt) == place(old prompt)
  claim prompt.view().mode is :entry | :edited_entry
  claim prompt.view().caret == if at_end { prompt.view().text.size } else { 0 }

  text = prompt.view().text
  prompt.set_text(text, if at_end { text.size } else { 0 }) catch _ {}
}

// Sending drops every scratch edit, but closing a search that found nothing drops none.
pub fn submit_drops_scratch_edits(edit prompt: Prompt) -> Text? {
  claim every entry: Text {
    prompt.editor.text_for(entry)
      == if result is none { (old prompt).editor.text_for(entry) } else { entry }
  }

  prompt.submit()
}

pub proof fn a_new_prompt_has_no_scratch_edits(past: [Text], options: Options, entry: Text) {
  claim Prompt.new(past, options).editor.text_for(entry) == entry
}

// In a search, typing and erasing backward edit the query.
spec fn is_edit(prompt: Prompt, event: Event) -> Bool {
  match event {
    :press(:insert(_) | :backspace | :delete_word) => prompt.view().mode is not :search(_)
    :press(:delete | :revert) | :set_text(_, _) => true
    :press(_) | :receive(_) | :forget(_) => false
  }
}
