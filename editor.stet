// Decides what each key does. It's only ever lent the history to read, so no key can change an
// entry.

part forgetting, searching

import ./field { Field, first_word }
import ./history { History, comes_first }
import ./pattern { Pattern }
import ./query { Query, has_query, marks_query }
import ./recall { Key, Mode, Options, SearchStatus, Span, View }

pub type Editor {
  pub readonly options: Options,
  draft: Field = Field.at_end_of(""),
  // The draft's suggested ending. It's chosen when the draft's text changes and then kept, so that
  // an arrival can't swap it just before it's accepted.
  pub readonly suggestion: Text = "",
  // While this is set, it's shown and edited in place of the draft.
  pub readonly recalled: Recalled? = none,
  // A search lies on top of the draft or the recalled entry, and leaves both as they are.
  pub readonly search: Search? = none,
  // Each edited entry's text, by its stored text, so that an edit follows an entry that's repeated.
  scratch_edits: Map<Text, Text> = Map(),
}

// Browsing on from an entry that a search found isn't filtered, since it needn't have the prefix.
pub data Recalled { position: Size, stored: Text, field: Field, is_filtered: Bool }

// Whether the editor is right about these entries. The suggestion is left out, since it can outlast
// a dropped entry.
pub spec fn Editor.fits(self, entries: [Text]) -> Bool {
  @is_drawn_from(entries)
    and is_at_newest_copy(@recalled, entries)
    and is_at_newest_copy(@search?.hit?.recalled, entries)
}

// All of `fits` but the positions, which are out of date for a moment while entries are forgotten.
pub spec fn Editor.is_drawn_from(self, entries: [Text]) -> Bool {
  (if @recalled is some(recalled) { @is_current(recalled, entries) } else { true })
    and (if @search is some(search) { @is_true_to(search, entries) } else { true })
}

// A recalled entry is among the entries, passes its browse's filter, and shows its scratch edit.
spec fn Editor.is_current(self, recalled: Recalled, entries: [Text]) -> Bool {
  entries.has(recalled.stored)
    and (not recalled.is_filtered or recalled.stored.starts_with(@draft.before_caret()))
    and recalled.field.text == @text_for(recalled.stored)
}

// If there's an entry, its position is that of its text's newest copy.
spec fn is_at_newest_copy(entry: Recalled?, entries: [Text]) -> Bool {
  recalled = entry else return true
  entries.get(recalled.position) == recalled.stored
    and every later in recalled.position + 1..entries.size { entries[later] != recalled.stored }
}

// Whether the suggestion, if there is one, is the rest of one of these entries.
pub spec fn Editor.suggests_one_of(self, entries: [Text]) -> Bool {
  @suggestion == "" or any entry in entries { entry == @draft.text + @suggestion }
}

// Whether the suggestion is the rest of the same entry as before, or else of one of these.
pub spec fn Editor.suggests_as_before_or(self, before: Editor, entries: [Text]) -> Bool {
  @suggests_one_of(entries)
    or (before.suggestion != ""
      and @draft.text + @suggestion == before.draft.text + before.suggestion)
}

pub spec fn Editor.is_same_but_for_suggestion(self, other: Editor) -> Bool {
  identical(@options, other.options)
    and identical(@draft, other.draft)
    and identical(@recalled, other.recalled)
    and identical(@search, other.search)
    and identical(@scratch_edits, other.scratch_edits)
}

pub spec fn Editor.has_scratch_edits(self) -> Bool { not @scratch_edits.is_empty() }

// The text that belongs on the screen when this entry is recalled.
pub spec fn Editor.text_for(self, stored: Text) -> Text { @scratch_edits.get(stored) else stored }

pub fn Editor.new(options: Options) -> Editor { Editor { options } }

pub fn Editor.view(self) -> View {
  if @is_at_draft() { return @draft_view() }
  View { text: @field().text, caret: @field().caret, mode: @mode() }
}

pub fn Editor.draft_view(self) -> View {
  suggestion = if @draft.is_at_end() { @suggestion[..] } else { "" }
  View { text: @draft.text, caret: @draft.caret, suggestion }
}

fn Editor.shows_suggestion(self) -> Bool {
  @is_at_draft() and @draft.is_at_end() and not @suggestion.is_empty()
}

fn Editor.mode(self) -> Mode {
  if @search is some(search) {
    began_at_entry = @recalled is not none
    return :search(SearchStatus {
      query: search.query.text,
      found: search.hit?.span,
      began_at_entry,
    })
  }

  recalled = @recalled else return :draft
  if recalled.field.text == recalled.stored { :entry } else { :edited_entry }
}

pub fn Editor.is_at_draft(self) -> Bool { @recalled is none and @search is none }

fn Editor.field(self) -> read Field {
  if @search is some(search) and search.hit is some(hit) { return hit.recalled.field }
  if @recalled is some(recalled) { recalled.field } else { @draft }
}

pub fn Editor.press(edit self, history: History, key: Key) {
  proved require @fits(history.entries())
  claim @fits(history.entries())
  claim @suggests_as_before_or(old self, history.entries())
  claim (@suggestion == old @suggestion and identical(@draft, old @draft))
    or ((old self).is_at_draft() and @is_at_draft())

  if @search is none { @press_in_field(history, key) } else { @press_in_search(history, key) }
}

fn Editor.press_in_field(edit self, history: History, key: Key) {
  proved require @fits(history.entries())

  match key {
    :insert(typed) => @show(history, @field().inserted(typed))
    :backspace => @show(history, @field().erased(:left))
    :delete => @show(history, @field().erased(:right))
    :delete_word => @show(history, @field().erased(:word_left))
    :left => @show(history, @field().moved(:left))
    :right | :accept if @shows_suggestion() => @accept_suggestion(history, @suggestion.size)
    :word_right if @shows_suggestion() => @accept_suggestion(history, first_word(@suggestion).size)
    :right => @show(history, @field().moved(:right))
    :word_left => @show(history, @field().moved(:word_left))
    :word_right => @show(history, @field().moved(:word_right))
    :home => @show(history, @field().moved(:line_start))
    :end => @show(history, @field().moved(:line_end))
    :up => if @field().moved_up() is some(field) {
      @show(history, field)
    } else {
      @recall_older(history)
    }
    :down => if @field().moved_down() is some(field) {
      @show(history, field)
    } else {
      @recall_newer(history)
    }
    :search => @search = Search { query: Query.new("") }
    :accept => {}
    :cancel => if @is_at_draft() { @dismiss_suggestion() } else { @recalled = none }
    :revert => if @recalled is some(recalled) { @show(history, Field.at_end_of(recalled.stored)) }
  }
}

pub fn Editor.is_showing(self, text: Str, caret: Int) -> Bool {
  @field().text == text and @field().caret == caret
}

pub fn Editor.submit(edit self) -> Text? {
  if @search is not none and not @close_search() { return none }

  sent = copy @field().text
  if sent.starts_with(@draft.text) {
    @draft = Field.at_end_of("")
    @suggestion = ""
  }

  @recalled = none
  @scratch_edits.clear()
  sent
}

pub fn Editor.has_scratch_edit(self, stored: Str) -> Bool { @scratch_edits.has(stored) }

pub fn Editor.drop_scratch_edit(edit self, stored: Str) { @scratch_edits.swap_remove(stored) }

// Replaces the recalled entry's text and caret, or else the draft's, and chooses a new suggestion
// if the draft's text changed. `accept_suggestion` goes around this, to keep the rest of the old
// one.
pub fn Editor.show(edit self, history: History, take field: Field) {
  edit recalled = @recalled else {
    if field.text != @draft.text { @suggestion = @suggestion_for(history, field.text) }
    @draft = field
    return
  }

  @scratch_edits[recalled.stored] = field.text
  recalled.field = field
}

fn Editor.suggestion_for(self, history: History, typed: Str) -> Text {
  claim result == "" or any entry in history.entries() { entry == typed + result }
  claim if @options.suggests and not typed.is_blank() {
    is_newest_ending(history.entries(), typed, result)
  } else {
    result == ""
  }

  if not @options.suggests or typed.is_blank() { return "" }
  newest = history.find_older(history.size(), entry => has_visible_ending(entry, typed))
  if newest is some(position) { history.entry_at(position)[typed.size..] } else { "" }
}

// The stored text of the entry that the suggestion comes from, if there is a suggestion.
pub fn Editor.suggested_entry(self) -> Text { @draft.text + @suggestion }

pub fn Editor.dismiss_suggestion(edit self) { @suggestion = "" }

// Whether this is the ending of the newest entry that adds to what's typed, or is empty if none
// does.
pub spec fn is_newest_ending(entries: [Text], typed: [u8], ending: [u8]) -> Bool {
  opaque
  if ending.size == 0 {
    return every entry in entries { not adds_to(entry, typed) }
  }

  any position, entry in entries {
    entry == typed + ending
      and adds_to(entry, typed)
      and every later in position + 1..entries.size { not adds_to(entries[later], typed) }
  }
}

// Whether the entry begins with what's typed, and goes on with more than whitespace.
pub spec fn adds_to(entry: [u8], typed: [u8]) -> Bool {
  entry.starts_with(typed) and any c in utf8_chars(entry[typed.size..]) { not is_blank_char(c) }
}

fn has_visible_ending(entry: Str, typed: Str) -> Bool {
  claim result == adds_to(entry, typed)

  entry.strip_prefix(typed) is some(ending) and not ending.is_blank()
}

// Moves the suggestion's first bytes into the draft, and goes on suggesting the rest.
fn Editor.accept_suggestion(edit self, history: History, size: Size) {
  proved require @suggestion.is_boundary(size)

  @draft = Field.at_end_of(@draft.text + @suggestion[..size])
  rest = @suggestion[size..]
  @suggestion = if rest.is_blank() { @suggestion_for(history, @draft.text) } else { rest }
}

fn Editor.recall_older(edit self, history: History) {
  proved require @fits(history.entries())

  end = @recalled?.position else history.size()
  is_filtered = @recalled?.is_filtered else @options.filters_by_prefix
  position = history.find_older(end, entry => @is_offered(entry, is_filtered)) else return
  @recalled = @land_on(history, position, :going_up, is_filtered)
}

fn Editor.recall_newer(edit self, history: History) {
  Recalled { position: start, is_filtered, .. } = @recalled else return
  newer = history.find_newer(start, entry => @is_offered(entry, is_filtered))
  @recalled = newer.map(position => @land_on(history, position, :going_down, is_filtered))
}

// How an entry is reached. A search reaches it at the byte where its match begins.
type Approach = going_up | going_down | found_at(Size)

// Returns the entry at this position as it's to be shown. An arrow leaves the caret on the line
// from which the same arrow goes on, so that holding it down doesn't crawl through each entry's
// lines. This is inline because a call made each arrow measurably slower.
inline fn Editor.land_on(
  self,
  history: History,
  position: Size,
  approach: Approach,
  is_filtered: Bool,
) -> Recalled {
  proved require position < history.size()

  stored = history.entry_at(position)
  text = @as_edited(stored)
  field = match approach {
    :going_up => Field.at_end_of_first_line(text)
    :going_down => Field.at_end_of(text)
    :found_at(start) => Field.at_grapheme(text, start)
  }

  Recalled { position, stored, field, is_filtered }
}

fn Editor.as_edited(self, stored: Str) -> Str { @scratch_edits.get(stored) else stored }

// An entry that equals the draft counts as a repeat, since recalling it would seem to do nothing,
// unless it has a scratch edit to show.
fn Editor.is_offered(self, entry: Str, is_filtered: Bool) -> Bool {
  (entry != @draft.text or @as_edited(entry) != entry)
    and (not is_filtered or entry.starts_with(@draft.before_caret()))
}
