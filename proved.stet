// Laws about several calls, each written as a function that makes those calls. This file and its
// parts are only here for their proofs, and the package's users can't import them.

part laws/arrivals
part laws/forgetting
part laws/keys
part laws/limit
part laws/scratch_edits
part laws/search
part laws/sending
part laws/suggestions

import ./editor { Recalled, adds_to, is_newest_ending }
import ./field { is_one_line_on }
import ./history { comes_first }
import ./pattern { Pattern }
import ./query { has_query, marks_query }
import ./recall { Key, Options, Prompt, View }
import ./report { is_report_of }

pub type Event = press(Key) | receive(Text) | set_text(Text, Int) | forget(Pattern)

fn apply(edit prompt: Prompt, event: Event) {
  match event {
    :press(key) => prompt.press(key)
    :receive(entry) => prompt.receive(entry)
    :set_text(text, caret) => prompt.set_text(text, caret) catch _ {}
    :forget(pattern) => _ = prompt.forget_matching(pattern)
  }
}

// Whether the event forgets any entry that has this stored text. A proof's text may be too long to
// be one.
spec fn forgets(event: Event, stored: Text) -> Bool {
  event is :forget(pattern) and stored.size <= Size.max_items() and pattern.matches(stored)
}

// Whatever happens between leaving the draft and coming back, it's as it was left, apart from a
// suggestion whose entry was forgotten. This returns true if the opening key left the draft, and
// the events then came back to it.
pub fn leave_and_come_back(edit prompt: Prompt, opening_key: Key, events: [Event]) -> Bool {
  require prompt.view().mode is :draft
  spec left = (old prompt).view()
  spec suggested = left.text + (old prompt).editor.suggestion

  claim if result {
    prompt.view().text == left.text and prompt.view().caret == left.caret
  }

  claim if result and events.all(event => not forgets(event, suggested)) { prompt.view() == left }

  prompt.press(opening_key)
  if prompt.view().mode is :draft { return false }
  for event in events {
    invariant prompt.view().mode is not :draft
    invariant prompt.draft().text == left.text and prompt.draft().caret == left.caret
    invariant if events.all(each => not forgets(each, suggested)) {
      prompt.editor.suggestion == (old prompt).editor.suggestion
    }

    match event {
      :press(key) => prompt.press(key)
      :receive(entry) => prompt.receive(entry)
      // A search that has found nothing may be showing the draft, which set_text is meant to edit.
      :set_text(text, caret) => if prompt.view().is_recalled() {
        prompt.set_text(text, caret) catch _ {}
      }
      :forget(pattern) => _ = prompt.forget_matching(pattern)
    }

    if prompt.view().mode is :draft { return true }
  }

  false
}

// The draft is never more than two presses of cancel away.
pub fn cancel_twice(edit prompt: Prompt) {
  claim prompt.view().mode is :draft and prompt.view().text == (old prompt).draft().text

  prompt.press(:cancel)
  prompt.press(:cancel)
}

// From the first line, up goes to the next older stop, or stays if there's none. From any other
// line, it only moves the caret up a line.
pub fn press_up(edit prompt: Prompt) {
  require prompt.view().mode is not :search(_)
  spec before = old prompt

  claim if before.view().text.bytes[..before.view().caret].has('\n') {
    place(prompt) == place(before)
      and prompt.view().text == before.view().text
      and is_one_line_on(before.view().text, prompt.view().caret, before.view().caret)
  } else {
    place(prompt) <= place(before)
      and (place(prompt) == place(before) or is_stop(before, place(prompt)))
      and every passed in 0..place(before) {
        if is_stop(before, passed) { passed <= place(prompt) < place(before) }
      }
  }

  // The caret lands on the entry's first line, so the next press goes straight on.
  claim place(prompt) == place(before) or not left_of(prompt.view()).has('\n')

  prompt.press(:up)
}

// From an entry's last line, down goes to the next newer stop, or to the draft if there's none.
// From any other line, it only moves the caret down a line.
pub fn press_down(edit prompt: Prompt) {
  require prompt.view().mode is :entry | :edited_entry
  spec before = old prompt

  claim if before.view().text.bytes[before.view().caret..].has('\n') {
    place(prompt) == place(before)
      and prompt.view().text == before.view().text
      and is_one_line_on(before.view().text, before.view().caret, prompt.view().caret)
  } else {
    place(prompt) > place(before)
      and (prompt.view().mode is :draft or is_stop(before, place(prompt)))
      and every passed in place(before) + 1..place(prompt) { not is_stop(before, passed) }
  }

  prompt.press(:down)
}

// A browse keeps the filter that it began with. That's the options' if it began at the draft, and
// none if it began at a search's match.
pub fn keep_the_filter(edit prompt: Prompt, event: Event) {
  spec before = old prompt

  claim prompt.editor.options == before.editor.options
  claim if prompt.view().mode is :entry | :edited_entry and before.view().mode is not :search(_) {
    is_filtered(prompt) == is_filtered(before)
  } by {
    cases event  // This takes a far shorter search.
  }

  claim if has_match(prompt) { not is_filtered(prompt) }

  claim if before.view().mode is :search(_)
      and prompt.view().mode is not :search(_)
      and event is not :press(:cancel) {
    is_filtered(prompt) == is_filtered(before)
  } by {
    cases event  // This takes a far shorter search.
  }

  apply(edit prompt, event)
}

// Ties the laws of the arrows to what's on the screen.
pub proof fn place_is_what_is_shown(prompt: Prompt) {
  spec view = prompt.view()

  claim if view.mode is :draft { place(prompt) > prompt.entries().size }
  claim if view.mode is :entry { browsed(prompt).get(place(prompt)) == view.text }
  claim if view.mode is :edited_entry { 0 <= place(prompt) < browsed(prompt).size }

  // Those are stored entries, after any that were dropped during the browse.
  claim view.mode is :draft
    or browsed(prompt)[prompt.store.dropped..].is_prefix_of(prompt.entries())
}

// The position of the entry that's shown. The draft comes after all that there could be.
spec fn place(prompt: Prompt) -> Int { on_screen(prompt)?.position else Int.max_value() }

// A search's match covers the entry that the arrows recalled.
fn on_screen(prompt: Prompt) -> Recalled? {
  prompt.editor.search?.hit?.recalled else prompt.editor.recalled
}

// A browse covers the entries that were there when it left the draft.
spec fn browsed(prompt: Prompt) -> [Text] {
  if prompt.view().mode is :draft { prompt.stored() } else { prompt.store.history.entries() }
}

spec fn is_filtered(prompt: Prompt) -> Bool {
  on_screen(prompt)?.is_filtered else prompt.editor.options.filters_by_prefix
}

// Whether the arrows should show this entry: it has the prefix, it isn't an unedited copy of the
// draft, and no newer entry is the same as it.
spec fn is_stop(prompt: Prompt, position: Int) -> Bool {
  entries = browsed(prompt)
  entry = entries.get(position) else return false
  draft = prompt.draft()
  (not is_filtered(prompt) or entry.starts_with(draft.text.bytes[..draft.caret]))
    and not (entry == draft.text and prompt.editor.text_for(entry) == entry)
    and every later in position + 1..entries.size { entries[later] != entry }
}
