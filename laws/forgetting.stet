// What forgetting takes away, and what's shown afterward.

part of proved

pub type Way = shown | entry(Text) | containing(Text)

fn forget(edit prompt: Prompt, way: Way) -> List<Text> {
  match way {
    :shown => prompt.forget_shown()
    :entry(entry) => prompt.forget(entry)
    :containing(part) => prompt.forget_containing(part)
  }
}

// Whether an entry with this stored text is to go.
spec fn goes(prompt: Prompt, way: Way, stored: Text) -> Bool {
  view = prompt.view()
  match way {
    :shown => match view.mode {
      :draft => view.suggestion != "" and stored == view.text + view.suggestion
      :entry | :edited_entry => shown_entry(prompt) == stored
      :search(status) => status.found is not none and shown_entry(prompt) == stored
    }
    :entry(entry) => stored == entry
    :containing(part) => not part.is_blank() and stored.contains(part)
  }
}

// Every copy of those entries goes, and the others stay in their order. What was shown is reported
// even if it had been dropped, and the other ways report just what was stored.
pub fn forget_and_report(edit prompt: Prompt, way: Way) -> List<Text> {
  spec before = old prompt

  claim prompt.entries() == before.entries().filter(entry => not goes(before, way, entry)) by {
    cases way
  }

  claim if way is :shown {
    result.size <= 1 and every text: Text { result.has(text) == goes(before, way, text) }
  } else {
    is_report_of(result, before.entries().filter(entry => goes(before, way, entry)))
  }

  forget(edit prompt, way)
}

// Forgetting what's shown does nothing behind the program's back. If it reports nothing, nothing
// has changed, and it reports any entry that has left the entries, the screen or the suggestion.
pub fn forget_shown_and_tell(edit prompt: Prompt, text: Text) -> List<Text> {
  spec before = old prompt

  claim if result.is_empty() { identical(prompt, before) }
  claim if before.stored().has(text) and not prompt.stored().has(text) { result.has(text) }
  claim if shown_entry(before) == text and shown_entry(prompt) != text { result.has(text) }
  claim if suggests(before, text) and not suggests(prompt, text) { result.has(text) }

  prompt.forget_shown()
}

// Their scratch edits go with them. The draft and every other entry's scratch edit stay, unless
// that entry has been left behind.
pub fn forget_and_keep_my_typing(edit prompt: Prompt, way: Way) {
  spec before = old prompt

  claim prompt.draft().text == before.draft().text and prompt.draft().caret == before.draft().caret
  claim every entry: Text {
    prompt.editor.text_for(entry)
        == if goes(before, way, entry) { entry } else { before.editor.text_for(entry) }
      or (before.has_left_behind(entry) and prompt.editor.text_for(entry) == entry)
  }

  _ = forget(edit prompt, way)
}

// Each way does just what `forget_matching` does with this pattern, so the laws below cover them
// all.
pub fn forget_by_pattern(edit direct: Prompt, edit general: Prompt, way: Way) -> Pattern? {
  proved require identical(direct, general)
  claim identical(direct, general)
  claim every stored: Text {
    goes(old direct, way, stored) == (result is some(pattern) and pattern.matches(stored))
  }

  pattern: Pattern? = match way {
    :shown => direct.editor.entry_in_sight().map(entry => Pattern.exactly(entry))
    :entry(entry) => :exactly(entry)
    :containing(part) => :containing(part)
  }

  _ = forget(edit direct, way)
  _ = general.forget_matching(try pattern)
  pattern
}

// What isn't forgotten stays on screen. The editor changes in nothing that the keys go by, apart
// from positions, and the laws of the keys hold for whatever positions it has.
pub fn forget_and_keep_my_place(edit prompt: Prompt, pattern: Pattern) -> View {
  spec before = old prompt
  spec shown = before.view()

  claim if not loses(pattern, on_screen(before)) {
    result.text == shown.text
      and result.caret == shown.caret
      and shown_entry(prompt) == shown_entry(before)
  }

  claim if shown.mode is :search(was) {
    result.mode is :search(status)
      and status.query == was.query
      and (loses(pattern, on_screen(before)) or status.found == was.found)
  } else {
    result.mode is not :search(_)
  }

  // This is also the entry at which a search began, to which cancel goes back.
  claim if not loses(pattern, before.editor.recalled) {
    identical(prompt.editor.recalled?.field, before.editor.recalled?.field)
      and prompt.editor.recalled?.stored == before.editor.recalled?.stored
  } else if shown.mode is :search(_) {
    prompt.editor.recalled is none
  } else {
    true
  }

  _ = prompt.forget_matching(pattern)
  prompt.view()
}

spec fn loses(pattern: Pattern, recalled: Recalled?) -> Bool {
  recalled is some(entry) and pattern.matches(entry.stored)
}

// From a forgotten entry, a browse goes to the next older stop that isn't forgotten too, or else
// the next newer. Only if there's neither does it return to the draft.
pub fn forget_and_browse_on(edit prompt: Prompt, pattern: Pattern) {
  require prompt.view().mode is :entry | :edited_entry
  proved require loses(pattern, on_screen(prompt))
  spec before = old prompt
  spec entries = before.store.history.entries()

  claim if on_screen(prompt) is some(now) {
    not pattern.matches(now.stored)
      and is_arrow_stop(before, before.store.history.position_of(now.stored))
  }

  claim every other, entry in entries {
    if is_arrow_stop(before, other) and not pattern.matches(entry) {
      on_screen(prompt) is some(now)
        and comes_first(place(before), before.store.history.position_of(now.stored), other)
    }
  }

  _ = prompt.forget_matching(pattern)
}

// A search does the same, and only finds nothing if no match is left.
pub fn forget_and_search_on(edit prompt: Prompt, pattern: Pattern) {
  require has_match(prompt)
  proved require loses(pattern, on_screen(prompt))
  spec before = old prompt
  spec entries = before.store.history.entries()

  claim every other, entry in entries {
    if is_search_stop(before, other) and not pattern.matches(entry) {
      prompt.editor.search?.hit is some(hit)
        and comes_first(place(before), before.store.history.position_of(hit.recalled.stored), other)
    }
  }

  _ = prompt.forget_matching(pattern)
}

// A suggestion, in sight or not, is chosen again if its entry goes, and otherwise stays as it is,
// even if that's none. The choice includes arrivals just if the prompt was at the draft, and never
// includes dropped entries.
pub fn forget_and_suggest(edit prompt: Prompt, pattern: Pattern) {
  spec before = old prompt
  spec ending = before.editor.suggestion
  spec is_lost = ending != "" and pattern.matches(before.draft().text + ending)

  claim if is_lost {
    has_best_suggestion(prompt, View { ..prompt.draft(), suggestion: prompt.editor.suggestion })
  } else {
    prompt.editor.suggestion == ending and prompt.draft() == before.draft()
  }

  claim if is_lost and before.view().mode is :draft { prompt.store.arrivals.is_empty() }
  claim if before.view().mode is not :draft {
    prompt.store.history.entries()
        == before.store.history.entries().filter(entry => not pattern.matches(entry))
      and prompt.store.dropped
        == before.store.history.entries()[..before.store.dropped]
          .filter(entry => not pattern.matches(entry)).size
  }

  _ = prompt.forget_matching(pattern)
}

// What's forgotten is out of reach, even if it had been dropped and a browse or the suggestion
// still had it.
pub fn forget_for_good(edit prompt: Prompt, pattern: Pattern, gone: Text) {
  proved require pattern.matches(gone)
  claim is_out_of_reach(prompt, gone) and not suggests(prompt, gone)

  _ = prompt.forget_matching(pattern)
}

// Once a text is out of reach, no event but its arrival gets it saved, recalled, found or newly
// suggested. The text that's shown is always the draft's or that of `shown_entry`.
pub fn stay_out_of_reach(edit prompt: Prompt, gone: Text, event: Event) -> View {
  proved require is_out_of_reach(prompt, gone) and event != :receive(gone)
  claim is_out_of_reach(prompt, gone) and shown_entry(prompt) != gone
  claim if not suggests(old prompt, gone) {
    not suggests(prompt, gone)
      and (result.suggestion == "" or result.text + result.suggestion != gone)
  }

  apply(edit prompt, event)
  prove not prompt.stored().has(gone)
  prove prompt.editor.is_at_draft() or not prompt.store.history.entries().has(gone)

  prompt.view()
}

// Whether the text isn't stored, and isn't part of a browse or a search that's in progress. So this
// is true of a dropped one as soon as the prompt is at the draft.
spec fn is_out_of_reach(prompt: Prompt, text: Text) -> Bool {
  not prompt.stored().has(text) and not browsed(prompt).has(text)
}

// Whether the suggestion, in sight or not, is the rest of this entry.
spec fn suggests(prompt: Prompt, entry: Text) -> Bool {
  prompt.editor.suggestion != "" and prompt.draft().text + prompt.editor.suggestion == entry
}
