// Where up and down go, outside a search.

part of proved

// From the first line, up goes to the next older stop, or stays if there's none. From any other
// line, it only moves the caret up a line.
pub fn press_up(edit prompt: Prompt) {
  require prompt.view().mode is not :search(_)
  spec before = old prompt

  claim if before.view().text.bytes[..before.view().caret].has('\n') {
    place(prompt) == place(before)
      and prompt.view().text == before.view().text
      and is_one_line_on(before.view().text, prompt.view().caret, before.view().caret)
  } else {
    place(prompt) <= place(before)
      and (place(prompt) == place(before) or is_arrow_stop(before, place(prompt)))
      and every passed in 0..place(before) {
        if is_arrow_stop(before, passed) { passed <= place(prompt) < place(before) }
      }
  }

  // The caret lands on the entry's first line, so the next press goes straight on.
  claim place(prompt) == place(before) or not left_of(prompt.view()).has('\n')

  prompt.press(:up)
}

// From an entry's last line, down goes to the next newer stop, or to the draft if there's none.
// From any other line, it only moves the caret down a line.
pub fn press_down(edit prompt: Prompt) {
  require prompt.view().mode is :entry | :edited_entry
  spec before = old prompt

  claim if before.view().text.bytes[before.view().caret..].has('\n') {
    place(prompt) == place(before)
      and prompt.view().text == before.view().text
      and is_one_line_on(before.view().text, before.view().caret, prompt.view().caret)
  } else {
    place(prompt) > place(before)
      and (prompt.view().mode is :draft or is_arrow_stop(before, place(prompt)))
      and every passed in place(before) + 1..place(prompt) { not is_arrow_stop(before, passed) }
  }

  prompt.press(:down)
}

// A browse keeps the filter that it began with. That's the options' if it began at the draft, and
// none if it began at a search's match.
pub fn keep_the_filter(edit prompt: Prompt, event: Event) {
  spec before = old prompt

  claim if prompt.view().mode is :entry | :edited_entry and before.view().mode is not :search(_) {
    is_filtered(prompt) == is_filtered(before)
  } by {
    cases event  // This takes a far shorter search.
  }

  claim if has_match(prompt) { not is_filtered(prompt) }

  claim if before.view().mode is :search(_)
      and prompt.view().mode is not :search(_)
      and event is not :press(:cancel) {
    is_filtered(prompt) == is_filtered(before)
  } by {
    cases event  // This takes a far shorter search.
  }

  apply(edit prompt, event)
}

// Ties the laws of the arrows to what's on the screen.
pub proof fn place_is_what_is_shown(prompt: Prompt) {
  spec view = prompt.view()

  claim if view.mode is :draft { place(prompt) > prompt.entries().size }
  claim if view.mode is :entry { browsed(prompt).get(place(prompt)) == view.text }
  claim if view.mode is :edited_entry { 0 <= place(prompt) < browsed(prompt).size }

  // Those are stored entries, after any that were dropped during the browse.
  claim view.mode is :draft
    or browsed(prompt)[prompt.store.dropped..].is_prefix_of(prompt.entries())
}
