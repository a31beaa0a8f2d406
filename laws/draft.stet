// The draft waits at the bottom, as it was left.

part of proved

// Whatever happens between leaving the draft and coming back, it's as it was left, apart from a
// suggestion whose entry was forgotten. This returns true if the opening key left the draft, and
// the events then came back to it.
pub fn leave_and_come_back(edit prompt: Prompt, opening_key: Key, events: [Event]) -> Bool {
  require prompt.view().mode is :draft
  spec left = (old prompt).view()
  spec suggested = left.text + (old prompt).editor.suggestion

  claim if result {
    prompt.view().text == left.text and prompt.view().caret == left.caret
  }

  claim if result and events.all(event => not forgets(event, suggested)) { prompt.view() == left }

  prompt.press(opening_key)
  if prompt.view().mode is :draft { return false }
  for event in events {
    invariant prompt.view().mode is not :draft
    invariant prompt.draft().text == left.text and prompt.draft().caret == left.caret
    invariant if events.all(each => not forgets(each, suggested)) {
      prompt.editor.suggestion == (old prompt).editor.suggestion
    }

    match event {
      :press(key) => prompt.press(key)
      :receive(entry) => prompt.receive(entry)
      // A search that has found nothing may be showing the draft, which set_text is meant to edit.
      :set_text(text, caret) => if prompt.view().is_recalled() {
        prompt.set_text(text, caret) catch _ {}
      }
      :forget(pattern) => _ = prompt.forget_matching(pattern)
    }

    if prompt.view().mode is :draft { return true }
  }

  false
}

// The draft is never more than two presses of cancel away.
pub fn cancel_twice(edit prompt: Prompt) {
  claim prompt.view().mode is :draft and prompt.view().text == (old prompt).draft().text

  prompt.press(:cancel)
  prompt.press(:cancel)
}
