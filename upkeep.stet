// The changes that touch both the store and the editor.
//
// The store's history lags behind its entries, as store.stet explains, and may only catch up while
// the prompt is at the draft. Keys, `set_text` and `submit` always let it. Receiving and forgetting
// put it off until they need it, since indexing the arrivals would make them slower.

part of recall

internal spec fn Prompt.stored(self) -> [Text] { @store.stored() }

// Whether this entry's scratch edit may go when the history next catches up: entries have been
// dropped, the draft is shown, and no copy of this one is stored. Only claims and laws ask this. It
// isn't a spec function because one law branches on it.
internal fn Prompt.has_left_behind(self, entry: Text) -> Bool {
  @store.dropped > 0 and not @view().is_recalled() and not @entries().has(entry)
}

// At the draft, this makes the history the stored entries, and drops the scratch edits of those
// that have left it. In a browse or a search, it does nothing.
fn Prompt.catch_up(edit self) {
  claim if (old @editor).is_at_draft() {
    @store.history.entries() == (old self).stored()
      and @store.arrivals.is_empty()
      and @store.dropped == 0
  } else {
    identical(self, old self)
  }

  // The editor can only lose scratch edits, and only those of entries that aren't stored.
  claim if old @store.dropped == 0 or not (old @editor).has_scratch_edits() {
    identical(@editor, old @editor)
  }

  claim every entry in @store.history.entries() {
    @editor.text_for(entry) == (old @editor).text_for(entry)
  }

  claim every entry: Text {
    @editor.text_for(entry) == (old @editor).text_for(entry) or @editor.text_for(entry) == entry
  }

  if not @editor.is_at_draft() { return }
  edited = @store.dropped_where(entry => @editor.has_scratch_edit(entry))
  @store.catch_up()

  // This comes last, so that a repeat keeps the scratch edit of the copy whose place it takes.
  for entry in edited {
    if not @store.history.has(entry) { @editor.drop_scratch_edit(entry) }
  }
}

// What was dropped goes first, so that it can't pile up for the next key to remove, or leave its
// scratch edit to this entry.
fn Prompt.add_entry(edit self, entry: Str) {
  if @store.has_dropped_entries() { @catch_up() }
  @store.add(entry)
}

// Does the work of all three ways to forget. The laws in laws/forgetting.stet rest on its claims.
internal fn Prompt.forget_matching(edit self, pattern: Pattern) -> List<Text> {
  // Just the entries that match go, even dropped ones, and those that were stored are reported.
  claim @stored() == (old self).stored().filter(entry => not pattern.matches(entry))
  claim is_report_of(result, (old self).stored().filter(entry => pattern.matches(entry)))
  claim every entry in @store.history.entries() { not pattern.matches(entry) }

  // The suggestion only changes if its entry goes.
  claim @editor.suggestion == old @editor.suggestion or (old @editor).suggests_from(pattern)

  // The prompt doesn't leave the draft, and a browse or a search keeps its other entries.
  claim if (old @editor).is_at_draft() {
    @editor.is_at_draft()
  } else {
    @store.history.entries()
      == (old @store.history).entries().filter(entry => not pattern.matches(entry))
  }

  // A forgotten entry loses its scratch edit.
  claim every entry: Text {
    if pattern.matches(entry) { @editor.text_for(entry) == entry }
  }

  // Any other entry keeps its edit, unless it's been left behind and no search is open.
  claim every entry: Text {
    pattern.matches(entry)
      or @editor.text_for(entry) == (old @editor).text_for(entry)
      or ((old self).has_left_behind(entry)
        and (old @editor).is_at_draft()
        and @editor.text_for(entry) == entry)
  }

  // A browse whose entry is forgotten goes on to the next one that the arrows would show.
  claim if old @editor.search is none
      and old @editor.recalled is some(from)
      and pattern.matches(from.stored) {
    @editor.search is none
      and (old @editor).goes_on_to(old @store.history, pattern, from, @editor.recalled?.stored)
  }

  was_at_draft = @editor.is_at_draft()
  needs_suggestion = @editor.suggests_from(pattern)
  @editor.step_off(@store.history, pattern)
  removed = @store.remove(pattern)
  @editor.look_up_positions(@store.history)
  prove every entry in (old self).stored() { pattern.matches(entry) or @stored().has(entry) }

  // Arrivals only count if there was no browse or search, even one that has just ended.
  if needs_suggestion {
    if was_at_draft { @catch_up() }
    @editor.suggest_again(@store.history)

    // That's from the newest entry that would do. If it was dropped, so were the older ones.
    if @store.is_dropped(@editor.suggested_entry()) { @editor.dismiss_suggestion() }
  }

  distinct_newest_first(removed)
}
