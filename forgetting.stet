// Keeps the editor's place while entries are forgotten. It steps off them while they're still in
// the history, where it can see their neighbors, and finds its positions again once they're gone.

part of editor

// Returns the stored text of the recalled entry, a search's match or the visible suggestion's
// entry. A search that has found nothing has none, even if the entry from before it is still on
// screen.
pub fn Editor.entry_in_sight(self) -> Text? {
  if @search is some(search) { return search.hit?.recalled.stored }
  if @shows_suggestion() { @suggested_entry() } else { @recalled?.stored }
}

// Lets go of the entries that match: nothing is left on one, or has its scratch edit or its ending.
pub fn Editor.step_off(edit self, history: History, pattern: Pattern) {
  proved require @fits(history.entries())
  claim @is_drawn_from(history.entries().filter(entry => not pattern.matches(entry)))
  claim if old @search is none and old @recalled is some(from) and pattern.matches(from.stored) {
    @search is none and (old self).goes_on_to(history, pattern, from, @recalled?.stored)
  }

  if @search is some(search) and search.hit is some(hit) and pattern.matches(hit.recalled.stored) {
    @search = @search_beside(history, pattern, search.query, hit.recalled.position)
  }

  // A search that began at a forgotten entry counts as having begun at the draft.
  if @recalled is some(recalled) and pattern.matches(recalled.stored) {
    @recalled = if @search is none { @entry_beside(history, pattern, recalled) } else { none }
  }

  @scratch_edits.retain((stored, _) => not pattern.matches(stored))
  if @suggests_from(pattern) { @dismiss_suggestion() }
}

// Whether the draft's suggestion, in sight or not, comes from an entry that matches.
pub fn Editor.suggests_from(self, pattern: Pattern) -> Bool {
  not @suggestion.is_empty() and pattern.matches(@suggested_entry())
}

pub fn Editor.suggest_again(edit self, history: History) {
  proved require @fits(history.entries())
  claim @fits(history.entries())

  @suggestion = @suggestion_for(history, @draft.text)
}

// Finds the recalled entry and the search's match again, after other entries have been removed.
pub fn Editor.look_up_positions(edit self, history: History) {
  proved require @is_drawn_from(history.entries())
  claim @fits(history.entries())

  if edit @recalled is some(recalled) { recalled.position = history.position_of(recalled.stored) }
  if edit @search is some(search) and edit search.hit is some(hit) {
    hit.recalled.position = history.position_of(hit.recalled.stored)
  }
}

// Whether `next` is the first entry that the arrows would show and that isn't forgotten, trying the
// older ones before the newer. It's none if there's no such entry.
pub spec fn Editor.goes_on_to(
  self,
  history: History,
  pattern: Pattern,
  from: Recalled,
  next: Text?,
) -> Bool {
  opaque
  (if next is some(stored) {
    history.entries().has(stored)
      and not pattern.matches(stored)
      and @is_offered(stored, from.is_filtered)
  } else {
    true
  })
    and every other, entry in history.entries() {
      pattern.matches(entry)
        or not @is_offered(entry, from.is_filtered)
        or history.is_repeated(other)
        or (next is some(stored) and comes_first(from.position, history.position_of(stored), other))
    }
}

// Returns where a browse goes from a forgotten entry, as if an arrow had taken it there.
fn Editor.entry_beside(self, history: History, pattern: Pattern, from: Recalled) -> Recalled? {
  proved require history.entries().get(from.position) == from.stored
  proved require pattern.matches(from.stored)
  claim if result is some(next) {
    @is_current(next, history.entries()) and not pattern.matches(next.stored)
  }

  claim is_at_newest_copy(result, history.entries())
  claim @goes_on_to(history, pattern, from, result?.stored)

  position = try history.find_beside(from.position, entry => {
    not pattern.matches(entry) and @is_offered(entry, from.is_filtered)
  })

  approach: Approach = if position < from.position { :going_up } else { :going_down }
  @land_on(history, position, approach, from.is_filtered)
}

fn Editor.search_beside(
  self,
  history: History,
  pattern: Pattern,
  query: Query,
  from: Size,
) -> Search {
  proved require from < history.entries().size and pattern.matches(history.entries()[from])
  claim result.query.text == query.text
  claim is_at_newest_copy(result.hit?.recalled, history.entries())
  claim if result.hit is some(hit) {
    @is_true_to(result, history.entries()) and not pattern.matches(hit.recalled.stored)
  } else {
    every entry in history.entries() {
      pattern.matches(entry) or not has_query(@text_for(entry), query.text)
    }
  }

  claim every passed in 0..history.entries().size {
    (result.hit is some(hit) and comes_first(from, hit.recalled.position, passed))
      or pattern.matches(history.entries()[passed])
      or not @is_search_stop(history, query, passed)
  }

  found = history.find_beside(from, entry => not pattern.matches(entry) and @is_hit(query, entry))

  // The last claim is proved in two steps, since it takes a far longer search as a whole. This one
  // covers the older entries, which are tried first.
  prove every passed in 0..from {
    (found is some(next) and passed <= next < from)
      or pattern.matches(history.entries()[passed])
      or not @is_search_stop(history, query, passed)
  }

  // This one covers the newer entries, which a second walk tries. Without it, the prover has to
  // find that case for itself, which takes a long search.
  prove every passed in from + 1..(found else history.entries().size) {
    pattern.matches(history.entries()[passed]) or not @is_search_stop(history, query, passed)
  }

  proof history.has_a_newest_copy_of_each()
  if found is some(position) { @search_at(history, query, position) } else { Search { query } }
}
