// Reverse search. It reads an entry as its user would see it, with any scratch edit, so that taking
// a match neither loses an edit nor brings up text other than what was found.

part of editor

pub data Search { query: Query, hit: Hit? = none }
pub data Hit { recalled: Recalled, span: Span }

// A match has the query in it, and a search is only without one if no entry has.
spec fn Editor.is_true_to(self, search: Search, entries: [Text]) -> Bool {
  if search.hit is some(hit) {
    @is_current(hit.recalled, entries) and shows_query(hit, search.query)
  } else {
    every entry in entries { not has_query(@text_for(entry), search.query.text) }
  }
}

spec fn shows_query(hit: Hit, query: Query) -> Bool {
  not hit.recalled.is_filtered
    and has_query(hit.recalled.field.text, query.text)
    and marks_query(hit.recalled.field.text, hit.span, query.text)
}

fn Editor.press_in_search(edit self, history: History, key: Key) {
  proved require @fits(history.entries()) and @search is not none

  search = @search else panic("a search is open")
  typed = Field.at_end_of(search.query.text)
  match key {
    :insert(text) => @set_query(history, typed.inserted(text).text)
    :backspace => @set_query(history, typed.erased(:left).text)
    :delete_word => @set_query(history, typed.erased(:word_left).text)
    :search | :up => if search.hit is some(hit) {
      older = @older_hit(history, search.query, hit.recalled.position)
      if older is some(position) { @search = @search_at(history, search.query, position) }
    }
    :down => if search.hit is some(hit) {
      newer = @newer_hit(history, search.query, hit.recalled.position)
      if newer is some(position) { @search = @search_at(history, search.query, position) }
    }
    :cancel => @search = none
    // If nothing was found, the key goes no further, since it wasn't meant for the draft.
    :delete | :left | :right | :word_left | :word_right | :home | :end | :accept
      | :revert => if @close_search() { @press_in_field(history, key) }
  }
}

// A key that leaves the query as it was, such as an empty paste, doesn't lose the search's place.
fn Editor.set_query(edit self, history: History, typed: Str) {
  if @search?.query.text != typed { @search = @search_for(history, typed) }
}

// Makes the match the recalled entry. Returns false if there was none.
pub fn Editor.close_search(edit self) -> Bool {
  hit = @search.take()?.hit else return false
  @recalled = hit.recalled
  true
}

// Each new query starts from the newest entry.
fn Editor.search_for(self, history: History, typed: Str) -> Search {
  claim result.query.text == typed and @is_true_to(result, history.entries())
  claim is_at_newest_copy(result.hit?.recalled, history.entries())
  claim if result.hit is some(hit) {
    every newer in hit.recalled.position + 1..history.entries().size {
      not has_query(@text_for(history.entries()[newer]), typed)
    }
  }

  query = Query.new(typed)
  newest = history.find_older(history.size(), entry => @is_hit(query, entry))
  if newest is some(position) { @search_at(history, query, position) } else { Search { query } }
}

fn Editor.search_at(self, history: History, query: Query, position: Size) -> Search {
  proved require @is_search_stop(history, query, position)
  claim result.query.text == query.text and result.hit?.recalled.position == position
  claim @is_true_to(result, history.entries())
  claim is_at_newest_copy(result.hit?.recalled, history.entries())

  span = query.locate(@as_edited(history.entry_at(position)))
  recalled = @land_on(history, position, :found_at(span.start), is_filtered: false)
  Search { query, hit: Hit { recalled, span } }
}

fn Editor.older_hit(self, history: History, query: Query, end: Size) -> Size? {
  require end <= history.size()
  claim if result is some(found) { found < end and @is_search_stop(history, query, found) }
  claim every passed in (result else -1) + 1..end { not @is_search_stop(history, query, passed) }

  history.find_older(end, entry => @is_hit(query, entry))
}

fn Editor.newer_hit(self, history: History, query: Query, start: Size) -> Size? {
  claim if result is some(found) { start < found and @is_search_stop(history, query, found) }
  claim every passed in start + 1..(result else history.entries().size) {
    not @is_search_stop(history, query, passed)
  }

  history.find_newer(start, entry => @is_hit(query, entry))
}

// Whether stepping through the matches should show this entry.
spec fn Editor.is_search_stop(self, history: History, query: Query, position: Int) -> Bool {
  entry = history.entries().get(position) else return false
  has_query(@text_for(entry), query.text) and not history.is_repeated(position)
}

fn Editor.is_hit(self, query: Query, stored: Str) -> Bool {
  claim result == has_query(@text_for(stored), query.text)

  query.matches(@as_edited(stored))
}
