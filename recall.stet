// Gives any prompt a browsable history. Make a Prompt, pass it each key, and draw its view.
//
// It uses no ports, so reading keys, drawing and saving the history are up to the caller.

pub module

must only panic explicitly

part upkeep

import ./editor { Editor }
import ./field { Field, column_after }
import ./pattern { Pattern }
import ./report { distinct_newest_first, is_report_of }
import ./store { Store, newest }

// What a key means. The caller chooses which keys and modifiers stand for each.
//
// In a search, insert, backspace and delete_word edit the query, and up and down step through the
// matches. A key that has no job there takes the match, and then acts on it as on any entry.
pub type Key =
  | insert(Text)  // A typed character, a line break or a paste.
  | backspace
  | delete
  | delete_word  // Erases the word before the caret.
  | left
  | right  // At the end of the draft, accepts the whole suggestion.
  | word_left
  | word_right  // At the end of the draft, accepts the suggestion's next word.
  | home
  | end
  | up      // Moves up a line, or from the first line to an older entry.
  | down    // Moves down a line, or from an entry's last line to a newer entry or the draft.
  | search  // Starts a reverse search, or goes on to an older match.
  | accept  // Takes a search's match, or the whole suggestion.
  | cancel  // Undoes a search, or else goes back to the draft, or else dismisses the suggestion.
  | revert  // Drops the scratch edit of the entry that's shown.

pub data Options {
  // Whether browsing shows only the entries that begin with the draft's text before the caret.
  filters_by_prefix: Bool = true,
  // Whether the draft is offered the ending of the newest entry that begins with it.
  suggests: Bool = true,
  // The most entries to keep, counting each copy of a repeat. The oldest are dropped to make room.
  max_entries: EntryCount? = none,
}

pub type EntryCount = Int where it >= 0

// What to draw.
pub data View {
  text: Text,
  // A byte offset in the text, which is never inside a character.
  caret: Size,
  // An ending to draw faintly after the text. It's empty if there's none.
  suggestion: Text = "",
  mode: Mode = :draft,
}

// Whether the text is an entry's, and not the draft's.
pub fn View.is_recalled(self) -> Bool {
  match @mode {
    :draft => false
    :entry | :edited_entry => true
    :search(status) => status.found is not none or status.began_at_entry
  }
}

// Where the text came from.
pub type Mode = draft | entry | edited_entry | search(SearchStatus)

// While nothing is found, the view has the text from before the search, which is an entry's if the
// search began at one.
pub data SearchStatus { query: Text, found: Span?, began_at_entry: Bool = false }

// A part of the view's text, in byte offsets.
pub data Span { start: Size, end: Size }

// A caret that's outside its text, or inside a character.
pub data BadCaret { caret: Int }

BadCaret is Shown {
  fn text(self) -> Text {
    "byte {@caret} isn't a place in the text where a caret can be"
  }
}

// The store has the entries, and the editor has what the user is doing with them. upkeep.stet keeps
// the two in step.
pub type Prompt { internal readonly store: Store, internal readonly editor: Editor }
  claim @editor.fits(@store.history.entries())
  claim @store.limit == @editor.options.max_entries
  claim if @store.limit is none { @editor.suggests_one_of(@store.history.entries()) }

  // The options, including the limit, stay as they were when the prompt was made.
  claim every method { @editor.options == old @editor.options }

  // A suggestion may outlast a dropped entry, but is only ever chosen from the stored ones.
  claim every pub method { @editor.suggests_as_before_or(old @editor, @stored()) }

// Starts with an empty draft. The past entries go from oldest to newest. Blank ones are left out,
// and so are the oldest if there are too many.
pub fn Prompt.new(past: [Text], options: Options = Options {}) -> Prompt {
  claim never panics
  claim result.entries() == newest(past.filter(entry => not entry.is_blank()), options.max_entries)
  claim result.view() == View { text: "", caret: 0 }
  claim identical(result.editor, Editor.new(options)) and result.editor.options == options

  Prompt { store: Store.new(past, options.max_entries), editor: Editor.new(options) }
}

// Returns what to draw.
pub fn Prompt.view(self) -> View {
  claim never panics
  claim result.text.is_boundary(result.caret)
  claim result.suggestion == ""
    or @editor.options.max_entries is not none
    or any entry in @entries() { entry == result.text + result.suggestion }
  claim result.suggestion == "" or (result.mode is :draft and result.caret == result.text.size)
  claim if result.mode is :draft { result == @draft() }
  claim if result.mode is :entry {
    @entries().has(result.text) or @store.dropped_entries().has(result.text)
  }

  @editor.view()
}

// Returns the view that waits at the bottom, so that the draft can be saved even during a browse.
pub fn Prompt.draft(self) -> View { @editor.draft_view() }

// Returns the stored entries from oldest to newest, including repeats.
pub fn Prompt.entries(self) -> List<Text> {
  claim result == @stored()
  claim if @editor.options.max_entries is some(limit) { result.size <= limit }

  @store.entries()
}

// Handles a key. No key changes the stored entries.
pub fn Prompt.press(edit self, key: Key) {
  claim never panics except [column_after]
  claim @entries() == (old self).entries()
  claim if (old self).view().mode is :draft { @store.history.entries() == (old self).entries() }

  // The draft is out of reach during a browse or a search, and the keys that begin and end one
  // don't touch it.
  claim if (old self).view().mode is not :draft or @view().mode is not :draft {
    @draft() == (old self).draft() and @editor.suggestion == old @editor.suggestion
  }

  @catch_up()
  @editor.press(@store.history, key)
}

// Stores an entry from another session, unless it's blank, and drops the oldest if the history is
// full. The view doesn't change, and a browse that's in progress notices neither.
pub fn Prompt.receive(edit self, entry: Str) {
  claim never panics
  claim @entries() == after_storing((old self).entries(), entry, @editor.options)
  claim @view() == (old self).view() and @draft() == (old self).draft()

  if not entry.is_blank() { @add_entry(entry) }
}

spec fn after_storing(entries: [Text], entry: Text, options: Options) -> [Text] {
  if entry.is_blank() { entries } else { newest(entries + [entry], options.max_entries) }
}

// Replaces the text and the caret that are shown, whether they're the draft's or an entry's. Use it
// for a saved draft, a click, or a text box that does its own editing.
pub fn Prompt.set_text(edit self, text: Str, caret: Int) fails BadCaret {
  claim never panics
  claim fails == not text.is_boundary(caret)
  claim if fails {
    identical(self, old self)
  } else {
    @view().text == text and @view().caret == caret
  }

  claim @entries() == (old self).entries()
  claim if (old self).view().is_recalled() { @draft() == (old self).draft() }

  if not text.is_boundary(caret) { fail BadCaret { caret } }

  // A caller may copy its text box here after every key, so what's already shown changes nothing.
  if @editor.is_showing(text, caret) { return }
  _ = @editor.close_search()
  @catch_up()
  @editor.show(@store.history, Field.new(text, caret))
}

// Returns the text that's shown, stores it as `receive` would, and drops all scratch edits. The
// draft is cleared if the text begins with it. Otherwise it wasn't sent, so it comes back.
//
// A search that has found nothing is just closed, with none as the result, since its user didn't
// mean to send the text from before it.
pub fn Prompt.submit(edit self) -> Text? {
  spec shown = (old self).view()

  claim never panics
  claim (result is none) == (shown.mode is :search(status) and status.found is none)
  claim if result is some(sent) { sent == shown.text and @view().mode is :draft }
  claim if result is some(sent) and sent.starts_with((old self).draft().text) {
    @draft() == View { text: "", caret: 0 }
  } else {
    @draft() == (old self).draft()
  }

  claim @entries()
    == if result is some(sent) {
      after_storing((old self).entries(), sent, @editor.options)
    } else {
      (old self).entries()
    }

  sent = try @submit_privately()
  @receive(sent)
  @catch_up()
  sent
}

// Does all that `submit` does, but stores nothing. An older copy of the text stays where it is.
pub fn Prompt.submit_privately(edit self) -> Text? {
  claim never panics
  claim @entries() == (old self).entries()

  @editor.submit()
}

// Forgets the recalled entry, a search's match, or the entry that the visible suggestion comes
// from, and returns its stored text, even if it had been dropped. It does nothing at a draft with
// no visible suggestion, or in a search that has found nothing.
//
// Each way to forget removes every copy of an entry, and its scratch edit. It returns texts once
// each and newest first, for the caller to erase from what it has saved.
pub fn Prompt.forget_shown(edit self) -> List<Text> {
  claim never panics

  entry = @editor.entry_in_sight() else return []
  _ = @forget(entry)
  [entry]
}

// Forgets the entry whose stored text is exactly this, as when another session has forgotten it.
// One that had been dropped is forgotten too, but isn't returned.
pub fn Prompt.forget(edit self, entry: Str) -> List<Text> {
  claim never panics

  @forget_matching(:exactly(entry))
}

// Forgets every entry whose stored text contains this, in the same case, unless it's blank. As
// with `forget`, only those that were still stored are returned.
pub fn Prompt.forget_containing(edit self, part: Str) -> List<Text> {
  claim never panics

  @forget_matching(:containing(part))
}
