// Reverse search. It reads an entry as its user would see it, with any scratch edit, so that taking
// a match neither loses an edit nor brings up text other than what was found.

part of editor

pub data Search { query: Query, hit: Hit? = none }
pub data Hit { recalled: Recalled, span: Span }

fn Editor.press_in_search(edit self, history: History, key: Key) {
  search = @search else panic("a search is open")
  typed = Field.at_end_of(search.query.text)
  match key {
    :insert(text) => @search = @search_for(history, typed.inserted(text).text)
    :backspace => @search = @search_for(history, typed.erased(:left).text)
    :delete_word => @search = @search_for(history, typed.erased(:word_left).text)
    :search | :up => if search.hit is some(hit) {
      older = history.find_older(hit.recalled.position, entry => @is_hit(search.query, entry))
      if older is some(position) { @search = @search_at(history, search.query, position) }
    }
    :down => if search.hit is some(hit) {
      newer = history.find_newer(hit.recalled.position, entry => @is_hit(search.query, entry))
      if newer is some(position) { @search = @search_at(history, search.query, position) }
    }
    :cancel => @search = none
    // If nothing was found, the key goes no further, since it wasn't meant for the draft.
    :delete | :left | :right | :word_left | :word_right | :home | :end | :accept
      | :revert => if @close_search() { @press_in_field(history, key) }
  }
}

// Makes the match the recalled entry. Returns false if there was none.
fn Editor.close_search(edit self) -> Bool {
  hit = @search.take()?.hit else return false
  @recalled = hit.recalled
  true
}

// Each new query starts from the newest entry.
fn Editor.search_for(self, history: History, typed: Str) -> Search {
  query = Query.new(typed)
  newest = history.find_older(history.entries.size, entry => @is_hit(query, entry))
  if newest is some(position) { @search_at(history, query, position) } else { Search { query } }
}

fn Editor.search_at(self, history: History, query: Query, position: Size) -> Search {
  stored = history.entries[position]
  text = @as_edited(stored)
  span = query.locate(text)
  field = Field.at_grapheme(text, span.start)
  recalled = Recalled { position, stored, field, is_filtered: false }
  Search { query, hit: Hit { recalled, span } }
}

fn Editor.is_hit(self, query: Query, stored: Str) -> Bool { query.matches(@as_edited(stored)) }
