// Compares the package with a slow, plain prompt that shares none of its code. The model copies the
// entries when it leaves the draft, and works on lists of characters.

import random
import recall { Key, Mode, Options, Prompt, SearchStatus, Span, View }

data Line { chars: List<Char>, caret: Int, goal: Int? = none }

fn line_of(text: Str) -> Line { Line { chars: text.char_list(), caret: text.char_count() } }

fn Line.text(self) -> Text { Text.from_chars(@chars) }

fn Line.before(self, at: Int) -> Text { Text.from_chars(@chars[..at]) }

fn Line.at(self, caret: Int) -> Line { Line { chars: @chars, caret } }

fn Line.spliced(self, start: Int, end: Int, text: Str) -> Line {
  chars = @chars[..start] + text.char_list() + @chars[end..]
  Line { chars, caret: start + text.char_count() }
}

// Returns the nearest place in that direction for which the test holds, or else that end.
fn Line.seek(self, from: Int, step: Int, stops_at: fn(Char) -> Bool) -> Int {
  var at = from
  while @chars.get(if step < 0 { at - 1 } else { at }) is some(c) and not stops_at(c) { at += step }
  at
}

fn Line.edge(self, from: Int, step: Int) -> Int { @seek(from, step, c => c == '\n') }

fn Line.word(self, step: Int) -> Int {
  @seek(@seek(@caret, step, c => not c.is_space()), step, c => c.is_space())
}

fn Line.next_line(self, step: Int) -> Line? {
  inside = @edge(@caret, step) + step
  if inside < 0 or inside > @chars.size { return none }
  goal = @goal else (@caret - @edge(@caret, -1))
  Line { chars: @chars, caret: min(@edge(inside, -1) + goal, @edge(inside, 1)), goal }
}

fn Line.after(self, key: Key) -> Line {
  (left, right) = (max(@caret - 1, 0), min(@caret + 1, @chars.size))
  match key {
    :insert(text) => @spliced(@caret, @caret, text)
    :backspace => @spliced(left, @caret, "")
    :delete => @spliced(@caret, right, "")
    :delete_word => @spliced(@word(-1), @caret, "")
    :left => @at(left)
    :right => @at(right)
    :word_left => @at(@word(-1))
    :word_right => @at(@word(1))
    :home => @at(@edge(@caret, -1))
    :end => @at(@edge(@caret, 1))
    else => panic("the key doesn't edit a line")
  }
}

data Visit { entry: Text, line: Line, prefix: Text }

data Model {
  options: Options,
  stored: List<Text>,
  // The different entries as of the last key at the draft, newest first.
  snapshot: List<Text> = [],
  draft: Line = line_of(""),
  ghost: Text = "",
  edits: Map<Text, Text> = Map(),
  visit: Visit? = none,
  query: Text? = none,
  skipped_matches: Int = 0,
}

fn Model.is_home(self) -> Bool { @visit is none and @query is none }

fn Model.refresh(edit self) {
  if not @is_home() { return }
  @snapshot = []
  for entry in @stored.reversed() { @snapshot.push_unique(entry) }
}

fn Model.seen(self, entry: Str) -> Text { @edits.get(entry) else entry }

fn Model.matches(self) -> List<Text> {
  query = (@query else "").lower_ascii()
  @snapshot.filter(entry => query != "" and @seen(entry).lower_ascii().contains(query))
}

fn Model.found(self) -> Visit? {
  entry = try @matches().get(@skipped_matches)
  text = @seen(entry)
  caret = text.lower_ascii().cut_text((try @query).lower_ascii()).0.char_count()
  Visit { entry, line: line_of(text).at(caret), prefix: "" }
}

fn Model.line(self) -> Line { (@found() else @visit)?.line else @draft }

fn Model.view(self) -> View {
  line = @line()
  caret = line.before(line.caret).size
  mode: Mode = if @query is some(query) {
    found = @found().map(_ => Span { start: caret, end: caret + query.size })
    :search(SearchStatus { query, found })
  } else if @visit is some(visit) {
    if line.text() == visit.entry { :entry } else { :edited_entry }
  } else {
    :draft
  }

  has_ghost = @is_home() and line.caret == line.chars.size
  View { text: line.text(), caret, suggestion: if has_ghost { @ghost } else { Text() }, mode }
}

fn Model.suggest(edit self) {
  typed = @draft.text()
  endings =
    @snapshot.filter(entry => entry.starts_with(typed)).map(entry => Text() + entry[typed.size..])
  ghost = endings.first_where(ending => not ending.is_blank()) else Text()
  @ghost = if @options.suggests and not typed.is_blank() { ghost } else { Text() }
}

fn Model.put(edit self, line: Line) {
  if @visit is some(visit) {
    @edits[visit.entry] = line.text()
    @visit = Visit { ..visit, line }
  } else {
    is_changed = line.chars != @draft.chars
    @draft = line
    if is_changed { @suggest() }
  }
}

fn Model.arrow(edit self, step: Int) {
  if @line().next_line(step) is some(line) { return @put(line) }

  filter = if @options.filters_by_prefix { @draft.before(@draft.caret) } else { Text() }
  prefix = @visit?.prefix else filter
  stops = @snapshot.filter(entry => {
    entry == @visit?.entry or (entry.starts_with(prefix) and entry != @draft.text())
  })

  next = (stops.find_where(entry => entry == @visit?.entry) else -1) - step
  if next < 0 { @visit = none }
  entry = stops.get(next) else return
  line = line_of(@seen(entry))
  @visit = Visit { entry, line: if step < 0 { line.at(line.edge(0, 1)) } else { line }, prefix }
}

fn Model.take_match(edit self) -> Bool {
  found = @found()
  @query = none
  if found is not none { @visit = found }
  found is not none
}

fn Model.press(edit self, key: Key) {
  @refresh()
  if @query is some(query) {
    match key {
      :insert(_) | :backspace | :delete_word => {
        @query = line_of(query).after(key).text()
        @skipped_matches = 0
      }
      :search | :up => if @skipped_matches + 1 < @matches().size { @skipped_matches += 1 }
      :down => if @skipped_matches > 0 { @skipped_matches -= 1 }
      :cancel => @query = none
      else => if @take_match() { @press(key) }
    }

    return
  }

  ghost = line_of(@view().suggestion)
  match key {
    :right | :word_right | :accept if ghost.caret > 0 => {
      taken = if key is :word_right { ghost.at(0).word(1) } else { ghost.caret }
      @draft = @draft.after(:insert(ghost.before(taken)))
      @ghost = Text.from_chars(ghost.chars[taken..])
      if @ghost.is_blank() { @suggest() }
    }
    :accept => {}
    :up => @arrow(-1)
    :down => @arrow(1)
    :search => @query = ""
    :cancel => if @visit.take() is none { @ghost = "" }
    :revert => if @visit is some(visit) { @put(line_of(visit.entry)) }
    else => @put(@line().after(key))
  }
}

fn Model.set_text(edit self, line: Line) {
  @refresh()
  if line == @line().at(@line().caret) { return }
  _ = @take_match()
  @put(line)
}

fn Model.store(edit self, entry: Str) {
  if not entry.is_blank() { @stored.push(entry) }
}

fn Model.submit(edit self) -> Text? {
  if @query is not none and not @take_match() { return none }
  sent = @line().text()
  @store(sent)
  if sent.starts_with(@draft.text()) { (@draft, @ghost) = (line_of(""), "") }
  (@visit, @edits) = (none, Map())
  sent
}

// There are few letters, so that prefixes, repeats and matches are common.
fn random_text(edit rng: random.Rng, max_size: Int) -> Text {
  letters = "aaabbAé \n".char_list()
  Text.from_chars(List.filled_by(rng.below(max_size + 1), _ => letters[rng.below(letters.size)]))
}

const keys: List<Key> = [
  :backspace,
  :delete,
  :delete_word,
  :left,
  :right,
  :word_left,
  :word_right,
  :home,
  :end,
  :up,
  :up,
  :up,
  :up,
  :up,
  :down,
  :down,
  :down,
  :search,
  :search,
  :accept,
  :cancel,
  :cancel,
  :revert,
]

test "a long session agrees with the model after every step" (seed: Int, options: Options) {
  var rng = random.new(seed)
  past = List.filled_by(rng.below(20), _ => random_text(edit rng, 5))
  var prompt = Prompt.new(past, options)
  var model = Model { options, stored: past.filter(entry => not entry.is_blank()) }
  for _ in 0..200 {
    match rng.below(20) {
      0 => expect prompt.submit() == model.submit()
      1 | 2 => {
        entry = random_text(edit rng, 5)
        prompt.receive(entry)
        model.store(entry)
      }
      3 => {
        line = if rng.below(2) == 0 { model.line() } else { line_of(random_text(edit rng, 3)) }
        caret = rng.below(line.chars.size + 1)
        prompt.set_text(line.text(), line.before(caret).size)
        model.set_text(line.at(caret))
      }
      choice => {
        key: Key = if choice < 8 {
          :insert(random_text(edit rng, 1))
        } else {
          keys[rng.below(keys.size)]
        }

        prompt.press(key)
        model.press(key)
      }
    }

    expect prompt.view() == model.view()
    expect prompt.entries() == model.stored
  }
}
