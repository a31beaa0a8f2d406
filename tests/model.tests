// Compares the package with a slow, plain prompt that shares none of its code. The model copies the
// entries when it leaves the draft, works on lists of characters, and finds graphemes by splitting
// the whole text from its start.

import random
import recall { Key, Mode, Options, Prompt, SearchStatus, Span, View }
import unicode
import ./helpers { plain_keys, random_text_up_to }

data Line { chars: List<Char>, caret: Int, goal: Int? = none }

fn line_of(text: Str) -> Line { Line { chars: text.char_list(), caret: text.char_count() } }

fn Line.text(self) -> Text { Text.from_chars(@chars) }

fn Line.before(self, at: Int) -> Text { Text.from_chars(@chars[..at]) }

fn Line.at(self, caret: Int) -> Line { Line { chars: @chars, caret } }

fn Line.spliced(self, start: Int, end: Int, text: Str) -> Line {
  chars = @chars[..start] + text.char_list() + @chars[end..]
  Line { chars, caret: start + text.char_count() }
}

// Returns the nearest place in that direction for which the test holds, or else that end.
fn Line.seek(self, from: Int, step: Int, stops_at: fn(Char) -> Bool) -> Int {
  var at = from
  while @chars.get(if step < 0 { at - 1 } else { at }) is some(c) and not stops_at(c) { at += step }
  at
}

// Returns the nearest place from there, in that direction, that isn't inside a grapheme.
fn Line.snap(self, from: Int, step: Int) -> Int {
  var gaps: List<Int> = [0]
  for grapheme in unicode.graphemes(@text()) {
    gaps.push(gaps[gaps.size - 1] + grapheme.char_count())
  }

  var at = from.clamp(0, @chars.size)
  while not gaps.has(at) { at += step }
  at
}

fn Line.edge(self, from: Int, step: Int) -> Int { @seek(from, step, c => c == '\n') }

// A CR LF is one grapheme, so this stops before its CR.
fn Line.end(self, from: Int) -> Int { @snap(@edge(from, 1), -1) }

fn Line.word(self, step: Int) -> Int {
  @snap(@seek(@seek(@caret, step, c => not c.is_space()), step, c => c.is_space()), step)
}

fn Line.column(self, at: Int) -> Int {
  passed = Text.from_chars(@chars[@edge(at, -1)..at])
  unicode.graphemes(passed).map(grapheme => max(unicode.display_width(grapheme), 1)).sum()
}

fn Line.next_line(self, step: Int) -> Line? {
  inside = @edge(@caret, step) + step
  if inside < 0 or inside > @chars.size { return none }
  goal = @goal else @column(@caret)
  var caret = @end(inside)
  while @column(caret) > goal { caret = @snap(caret - 1, -1) }
  Line { chars: @chars, caret, goal }
}

// Returns where the query first appears, in either case.
fn Line.find(self, query: Str) -> Int? {
  wanted = query.char_list().map(c => unicode.fold_char(c))
  folded = @chars.map(c => unicode.fold_char(c))
  for at in 0..folded.size {
    if query != "" and folded[at..].first_items(wanted.size) == wanted { return at }
  }

  none
}

fn Line.after(self, key: Key) -> Line {
  (left, right) = (@snap(@caret - 1, -1), @snap(@caret + 1, 1))
  match key {
    :insert(text) => @spliced(@caret, @caret, text)
    :backspace => @spliced(left, @caret, "")
    :delete => @spliced(@caret, right, "")
    :delete_word => @spliced(@word(-1), @caret, "")
    :left => @at(left)
    :right => @at(right)
    :word_left => @at(@word(-1))
    :word_right => @at(@word(1))
    :home => @at(@edge(@caret, -1))
    :end => @at(@end(@caret))
    else => panic("the key doesn't edit a line")
  }
}

data Visit { entry: Text, line: Line, prefix: Text }

data Model {
  options: Options,
  stored: List<Text>,
  // The different entries as of the last step at the draft, newest first.
  snapshot: List<Text> = [],
  // What has been sent or received since then, and not forgotten.
  arrived: List<Text> = [],
  draft: Line = line_of(""),
  ghost: Text = "",
  edits: Map<Text, Text> = Map(),
  visit: Visit? = none,
  query: Text? = none,
  skipped_matches: Int = 0,
}

fn Model.is_home(self) -> Bool { @visit is none and @query is none }

fn Model.refresh(edit self) {
  if not @is_home() { return }
  (@snapshot, @arrived) = ([], [])
  for entry in @stored.reversed() { @snapshot.push_unique(entry) }
  @edits.retain((entry, _) => @stored.has(entry))
}

fn Model.seen(self, entry: Str) -> Text { @edits.get(entry) else entry }

fn Model.matches(self) -> List<Text> {
  query = @query else return []
  @snapshot.filter(entry => line_of(@seen(entry)).find(query) is not none)
}

fn Model.found(self) -> Visit? {
  entry = try @matches().get(@skipped_matches)
  line = line_of(@seen(entry))
  Visit { entry, line: line.at(line.snap(try line.find(try @query), -1)), prefix: "" }
}

fn Model.line(self) -> Line { (@found() else @visit)?.line else @draft }

fn Model.view(self) -> View {
  line = @line()
  caret = line.before(line.caret).size
  mode: Mode = if @query is some(query) {
    found = (@found()?.line.find(query)).map(at => {
      Span { start: line.before(at).size, end: line.before(at + query.char_count()).size }
    })

    :search(SearchStatus { query, found, began_at_entry: @visit is not none })
  } else if @visit is some(visit) {
    if line.text() == visit.entry { :entry } else { :edited_entry }
  } else {
    :draft
  }

  has_ghost = @is_home() and line.caret == line.chars.size
  View { text: line.text(), caret, suggestion: if has_ghost { @ghost } else { Text() }, mode }
}

fn Model.draft_view(self) -> View { Model { ..self, visit: none, query: none }.view() }

fn Model.suggest(edit self) {
  typed = @draft.text()
  older = @stored[..max(@stored.size - @arrived.size, 0)].reversed()
  endings =
    older.filter(entry => entry.starts_with(typed)).map(entry => Text() + entry[typed.size..])
  ghost = endings.first_where(ending => not ending.is_blank()) else Text()
  @ghost = if @options.suggests and not typed.is_blank() { ghost } else { Text() }
}

fn Model.put(edit self, line: Line) {
  if @visit is some(visit) {
    @edits[visit.entry] = line.text()
    @visit = Visit { ..visit, line }
  } else {
    is_changed = line.chars != @draft.chars
    @draft = line
    if is_changed { @suggest() }
  }
}

fn Model.arrow(edit self, step: Int) {
  if @line().next_line(step) is some(line) { return @put(line) }

  filter = if @options.filters_by_prefix { @draft.before(@draft.caret) } else { Text() }
  prefix = @visit?.prefix else filter
  stops = @stops(prefix)
  next = (stops.find_where(entry => entry == @visit?.entry) else -1) - step
  if next < 0 { @visit = none }
  @land_on(stops.get(next) else return, step, prefix)
}

fn Model.stops(self, prefix: Text) -> List<Text> {
  @snapshot.filter(entry => {
    is_draft = entry == @draft.text() and @seen(entry) == @draft.text()
    entry == @visit?.entry or (entry.starts_with(prefix) and not is_draft)
  })
}

fn Model.land_on(edit self, entry: Text, step: Int, prefix: Text) {
  line = line_of(@seen(entry))
  @visit = Visit { entry, line: if step < 0 { line.at(line.end(0)) } else { line }, prefix }
}

fn Model.take_match(edit self) -> Bool {
  found = @found()
  @query = none
  if found is not none { @visit = found }
  found is not none
}

fn Model.press(edit self, key: Key) {
  @refresh()
  if @query is some(query) {
    match key {
      :insert(_) | :backspace | :delete_word => {
        edited = line_of(query).after(key).text()
        if edited != query { (@query, @skipped_matches) = (edited, 0) }
      }
      :search | :up => if @skipped_matches + 1 < @matches().size { @skipped_matches += 1 }
      :down => if @skipped_matches > 0 { @skipped_matches -= 1 }
      :cancel => @query = none
      else => if @take_match() { @press(key) }
    }

    return
  }

  ghost = line_of(@view().suggestion)
  match key {
    :right | :word_right | :accept if ghost.caret > 0 => {
      taken = if key is :word_right { ghost.at(0).word(1) } else { ghost.caret }
      @draft = @draft.after(:insert(ghost.before(taken)))
      @ghost = Text.from_chars(ghost.chars[taken..])
      if @ghost.is_blank() { @suggest() }
    }
    :accept => {}
    :up => @arrow(-1)
    :down => @arrow(1)
    :search => @query = ""
    :cancel => if @visit.take() is none { @ghost = "" }
    :revert => if @visit is some(visit) { @put(line_of(visit.entry)) }
    else => @put(@line().after(key))
  }
}

fn Model.set_text(edit self, line: Line) {
  if line == @line().at(@line().caret) { return }
  _ = @take_match()
  @refresh()
  @put(line)
}

fn Model.store(edit self, entry: Str) {
  if entry.is_blank() { return }
  @stored.push(entry)
  @arrived.push(entry)
  if @options.max_entries is some(limit) and @stored.size > limit { _ = @stored.remove(0) }
}

fn Model.submit(edit self, is_private: Bool) -> Text? {
  if @query is not none and not @take_match() { return none }
  sent = @line().text()
  if not is_private { @store(sent) }
  if sent.starts_with(@draft.text()) { (@draft, @ghost) = (line_of(""), "") }
  (@visit, @edits) = (none, Map())
  sent
}

fn Model.forget(edit self, is_gone: fn(Text) -> Bool) -> List<Text> {
  @refresh()
  var reported = List<Text>()
  for entry in @stored.reversed() {
    if is_gone(entry) { reported.push_unique(entry) }
  }

  // The browse and the suggestion may still have entries that were dropped.
  gone = reported + @snapshot.filter(entry => is_gone(entry))

  if @found() is some(found) {
    matches = @matches()
    next = nearest_kept(matches, found.entry, gone)
    @skipped_matches =
      matches.filter(entry => not gone.has(entry)).find_where(entry => entry == next) else 0
  }

  if copy @visit is some(visit) and gone.has(visit.entry) {
    stops = @stops(visit.prefix)
    @visit = none
    if @query is none and nearest_kept(stops, visit.entry, gone) is some(entry) {
      is_older = stops.first_where(stop => stop == entry or stop == visit.entry) == visit.entry
      @land_on(entry, if is_older { -1 } else { 1 }, visit.prefix)
    }
  }

  @stored.retain(entry => not gone.has(entry))
  @snapshot.retain(entry => not gone.has(entry))
  @arrived.retain(entry => not is_gone(entry))
  @edits.retain((entry, _) => not is_gone(entry))
  if @ghost != "" and is_gone(@draft.text() + @ghost) { @suggest() }
  reported
}

// Of entries that are listed newest first, tries this one, then the older ones, and then the newer.
fn nearest_kept(entries: [Text], from: Text, gone: [Text]) -> Text? {
  at = entries.find(from) else panic("the entry is listed")
  (entries[at..] + entries[..at].reversed()).first_where(entry => not gone.has(entry))
}

fn Model.forget_shown(edit self) -> List<Text> {
  view = @view()
  shown: Text? = match view.mode {
    :search(_) => @found()?.entry
    :entry | :edited_entry => @visit?.entry
    :draft => if view.suggestion == "" { none } else { view.text + view.suggestion }
  }

  _ = @forget(entry => entry == shown)
  if shown is some(entry) { [entry] } else { [] }
}

// The keys that get around the history are drawn more often than the rest.
const keys: List<Key> = plain_keys + [:up, :up, :up, :up, :down, :down, :search, :cancel]

// A session's texts are made of only a few pieces, so that prefixes, repeats and matches are
// common. Forgetting only begins after 200 steps, since it keeps the history short.
fn compare_session(seed: Int, options: Options, pieces: [Text]) {
  var rng = random.new(seed)
  past = List.filled_by(rng.below(20), _ => random_text_up_to(edit rng, pieces, 5))
  var prompt = Prompt.new(past, options)
  var model = Model { options, stored: [] }
  for entry in past { model.store(entry) }
  for step in 0..350 {
    match rng.below(if step < 200 { 20 } else { 23 }) {
      0 => {
        is_private = rng.below(4) == 0
        sent = if is_private { prompt.submit_privately() } else { prompt.submit() }
        expect sent == model.submit(is_private)
      }
      1 | 2 => {
        entry = random_text_up_to(edit rng, pieces, 5)
        prompt.receive(entry)
        model.store(entry)
      }
      3 => {
        line = if rng.below(2) == 0 {
          model.line()
        } else {
          line_of(random_text_up_to(edit rng, pieces, 3))
        }

        caret = rng.below(line.chars.size + 1)
        prompt.set_text(line.text(), line.before(caret).size)
        model.set_text(line.at(caret))
      }
      20 => expect prompt.forget_shown() == model.forget_shown()
      21 => {
        text = rng.choice(model.stored) else random_text_up_to(edit rng, pieces, 2)
        expect prompt.forget(text) == model.forget(entry => entry == text)
      }
      22 => {
        part = random_text_up_to(edit rng, pieces, 3)
        expect prompt.forget_containing(part)
          == model.forget(entry => not part.is_blank() and entry.contains(part))
      }
      choice => {
        key: Key = if choice < 8 {
          :insert(random_text_up_to(edit rng, pieces, 1))
        } else {
          keys[rng.below(keys.size)]
        }

        prompt.press(key)
        model.press(key)
      }
    }

    model.refresh()
    expect prompt.view() == model.view()
    expect prompt.draft() == model.draft_view()
    expect prompt.entries() == model.stored
  }
}

// Each session is run with no limit, and with the generated one, or else one that's soon reached.
fn compare_sessions(seed: Int, options: Options, pieces: [Text]) {
  small = seed.floor_mod(9)
  compare_session(seed, Options { ..options, max_entries: none }, pieces)
  compare_session(seed, Options { ..options, max_entries: options.max_entries else small }, pieces)
}

test "a long session agrees with the model after every step" (seed: Int, options: Options) {
  compare_sessions(seed, options, ["a", "a", "a", "b", "b", "A", "é", " ", "\n"])
}

test "a session agrees on CR LF and wide characters" (seed: Int, options: Options) {
  compare_sessions(seed, options, ["a", "日", "日本", "\t", "\u{3000}", "\r\n", "\r", "\n"])
}

// U+0301 joins what comes before it, and U+0600 what comes after. U+200B is blank, but not a space.
test "a session agrees on accents and invisible characters" (seed: Int, options: Options) {
  compare_sessions(seed, options, ["e", "e\u{301}", "\u{301}", "\u{600}", "\u{200b}", " ", "\n"])
}

test "a session agrees on emoji and flags" (seed: Int, options: Options) {
  compare_sessions(seed, options, ["👩\u{200d}🚀", "👩", "\u{200d}", "🇳🇴", "🇳", "a", " ", "\r\n"])
}

test "a session agrees on letters whose cases differ in size" (seed: Int, options: Options) {
  compare_sessions(seed, options, ["k", "\u{212a}", "Ⱥ", "ⱥ", "ẞ", "ß", "İ", " ", "\n"])
}
