// Laws about several calls, each written as a function that makes those calls. This file is only
// here for its proofs, and the package's users can't import it.

import ./recall { Key, Prompt }

pub type Event = press(Key) | receive(Text) | set_text(Text, Int)

// Whatever happens between leaving the draft and coming back, it's as it was left. This returns
// true if the opening key left the draft, and the events then came back to it.
pub fn leave_and_come_back(edit prompt: Prompt, opening_key: Key, events: [Event]) -> Bool {
  require prompt.view().mode is :draft
  claim if result { prompt.view() == (old prompt).view() }

  prompt.press(opening_key)
  if prompt.view().mode is :draft { return false }
  for event in events {
    invariant prompt.view().mode is not :draft and prompt.draft() == (old prompt).view()

    match event {
      :press(key) => prompt.press(key)
      :receive(entry) => prompt.receive(entry)
      // A search that has found nothing may be showing the draft, which set_text is meant to edit.
      :set_text(text, caret) => if prompt.view().is_recalled() {
        prompt.set_text(text, caret) catch _ {}
      }
    }

    if prompt.view().mode is :draft { return true }
  }

  false
}

// The draft is never more than two presses of cancel away.
pub fn cancel_twice(edit prompt: Prompt) {
  claim prompt.view().mode is :draft and prompt.view().text == (old prompt).draft().text

  prompt.press(:cancel)
  prompt.press(:cancel)
}
