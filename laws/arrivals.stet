// Arrivals, and the entries that are dropped for them, never shift a browse or a search.

part of proved

// Two prompts get the same calls, and only one gets entries from other sessions. They show the same
// thing at each step of a browse or a search, including the one that ends it. If that step is a
// set_text that edits the draft, only the new suggestion may differ, since it can be an arrival's.
// And if forgetting chose the suggestion again, it may be missing, where its entry was dropped.
pub fn browse_with_and_without_arrivals(start: Prompt, events: [Event]) -> Bool {
  claim result

  var quiet = copy start, busy = copy start, may_lose_suggestion = false
  for event in events {
    invariant quiet.view().mode is :draft or are_in_step(busy, quiet)
    invariant has_same_suggestion(busy, quiet, may_lose_suggestion)
    invariant quiet.draft().text == start.draft().text

    if quiet.view().mode is :draft { break }
    match event {
      :press(key) => press_in_both(edit busy, edit quiet, key)
      :set_text(text, caret) => {
        quiet.set_text(text, caret) catch _ {}
        busy.set_text(text, caret) catch _ {}
      }
      :forget(pattern) => {
        if busy.store.dropped > quiet.store.dropped { may_lose_suggestion = true }
        forget_in_both(edit busy, edit quiet, pattern)
      }
      :receive(entry) => busy.receive(entry)
    }

    if event is :set_text(_, _) and quiet.draft().text != start.draft().text {
      return View { ..busy.view(), suggestion: "" } == View { ..quiet.view(), suggestion: "" }
    }

    has_lost_it = may_lose_suggestion and busy.view() == View { ..quiet.view(), suggestion: "" }
    if busy.view() != quiet.view() and not has_lost_it { return false }
  }

  true
}

spec fn are_in_step(busy: Prompt, quiet: Prompt) -> Bool {
  busy.editor.is_same_but_for_suggestion(quiet.editor)
    and identical(busy.store.history, quiet.store.history)
    and busy.store.dropped >= quiet.store.dropped
}

spec fn has_same_suggestion(busy: Prompt, quiet: Prompt, may_lose_it: Bool) -> Bool {
  busy.editor.suggestion == quiet.editor.suggestion
    or (may_lose_it and busy.editor.suggestion == "")
}

// A key that takes a search's match and acts on it is compared with doing that in two steps, each
// of which is far quicker to prove.
fn press_in_both(edit busy: Prompt, edit quiet: Prompt, key: Key) {
  proved require not quiet.editor.is_at_draft() and are_in_step(busy, quiet)
  claim are_in_step(busy, quiet)
  claim busy.editor.suggestion == old busy.editor.suggestion
  claim quiet.editor.suggestion == old quiet.editor.suggestion

  if quiet.editor.search is none { return press_in_both_fields(edit busy, edit quiet, key) }
  if not (has_match(quiet) and acts_on_a_match(key)) {
    return press_in_both_searches(edit busy, edit quiet, key)
  }

  var busy_in_steps = copy busy, quiet_in_steps = copy quiet
  press_in_both_searches(edit busy_in_steps, edit quiet_in_steps, :accept)
  press_in_both_fields(edit busy_in_steps, edit quiet_in_steps, key)
  var busy_twin = copy busy, quiet_twin = copy quiet
  act_on_the_match(edit quiet, edit quiet_twin, key)
  act_on_the_match(edit busy, edit busy_twin, key)
  prove identical(quiet_twin, quiet_in_steps)
  prove identical(busy_twin, busy_in_steps)
}

fn acts_on_a_match(key: Key) -> Bool {
  key is :left | :right | :word_left | :word_right | :home | :end | :delete | :revert
}

fn press_in_both_fields(edit busy: Prompt, edit quiet: Prompt, key: Key) {
  proved require quiet.editor.search is none
    and quiet.editor.recalled is not none
    and are_in_step(busy, quiet)
  claim are_in_step(busy, quiet)

  quiet.press(key)
  busy.press(key)
  prove identical(quiet.store, old quiet.store) and identical(busy.store, old busy.store)

  // Each arrow has a step of its own, since taking all the keys together is a far longer search.
  prove if key is :up { busy.editor.is_same_but_for_suggestion(quiet.editor) }
  prove if key is :down { busy.editor.is_same_but_for_suggestion(quiet.editor) }
  prove if key is not :up | :down { busy.editor.is_same_but_for_suggestion(quiet.editor) }
}

fn press_in_both_searches(edit busy: Prompt, edit quiet: Prompt, key: Key) {
  proved require quiet.editor.search is not none and are_in_step(busy, quiet)
  proved require not (has_match(quiet) and acts_on_a_match(key))
  claim are_in_step(busy, quiet) by { cases key }

  quiet.press(key)
  busy.press(key)
}

fn forget_in_both(edit busy: Prompt, edit quiet: Prompt, pattern: Pattern) {
  proved require not quiet.editor.is_at_draft() and are_in_step(busy, quiet)
  claim busy.editor.is_same_but_for_suggestion(quiet.editor)
  claim identical(busy.store.history, quiet.store.history)
  claim busy.store.dropped >= quiet.store.dropped
  claim if has_same_suggestion(old busy, old quiet, true) { has_same_suggestion(busy, quiet, true) }
  claim if has_same_suggestion(old busy, old quiet, false)
      and old busy.store.dropped == old quiet.store.dropped {
    has_same_suggestion(busy, quiet, false)
  }

  // The busy prompt's dropped entries begin with the quiet one's. Saying so shortens the search.
  spec entries = quiet.store.history.entries()
  prove entries[..busy.store.dropped].filter(entry => not pattern.matches(entry)).size
    >= entries[..quiet.store.dropped].filter(entry => not pattern.matches(entry)).size

  _ = quiet.forget_matching(pattern)
  _ = busy.forget_matching(pattern)
}
