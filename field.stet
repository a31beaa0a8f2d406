// Multiline text with a caret, which knows nothing about history.
//
// The caret is a byte offset. It moves by graphemes, so that one step passes a whole emoji, a
// letter with its accents, or a CR LF. An edit or a caller can still leave it inside a grapheme, so
// no motion takes for granted that it starts between two.

import unicode

// Where a step from the caret ends.
pub type Motion = left | right | word_left | word_right | line_start | line_end

pub type Field {
  pub readonly text: Text,
  pub readonly caret: Size,
  // The column that a run of vertical moves began in, so that a short line doesn't lose it.
  goal_column: Int? = none,
} where caret <= text.size and text.is_boundary(caret)

pub fn Field.new(text: Str, caret: Size) -> Field {
  require caret <= text.size, text.is_boundary(caret)

  Field { text, caret }
}

pub fn Field.at_end_of(text: Str) -> Field { Field { text, caret: text.size } }

// Puts the caret before the grapheme that has this byte in it.
pub fn Field.at_grapheme(text: Str, at: Size) -> Field {
  Field { text, caret: unicode.grapheme_start(text, at) }
}

pub fn Field.at_end_of_first_line(text: Str) -> Field {
  claim result.text == text and result.is_on_first_line()

  Field { text, caret: line_end(text, 0) }
}

pub fn Field.before_caret(self) -> Str { @text[..@caret] }

pub fn Field.is_at_end(self) -> Bool { @caret == @text.size }

pub spec fn Field.is_on_first_line(self) -> Bool { not @text.bytes[..@caret].has('\n') }

pub spec fn Field.is_on_last_line(self) -> Bool { not @text.bytes[@caret..].has('\n') }

// Whether `lower` is on the line after the one that `upper` is on.
pub spec fn is_one_line_on(text: [u8], upper: Int, lower: Int) -> Bool {
  opaque
  any line_break in upper..lower {
    every at in upper..lower { (text.get(at) == '\n') == (at == line_break) }
  }
}

pub fn Field.inserted(self, typed: Str) -> Field {
  Field { text: @text[..@caret] + typed + @text[@caret..], caret: @caret + typed.size }
}

// Erases the text that the motion would pass over.
pub fn Field.erased(self, motion: Motion) -> Field {
  target = @target(motion)
  (start, end) = (min(target, @caret), max(target, @caret))
  Field { text: @text[..start] + @text[end..], caret: start }
}

pub fn Field.moved(self, motion: Motion) -> Field { Field { text: @text, caret: @target(motion) } }

pub fn Field.moved_up(self) -> Field? {
  claim (result is none) == @is_on_first_line()
  claim if result is some(field) {
    field.text == @text and is_one_line_on(@text, field.caret, @caret)
  }

  line_break = try @text.bytes[..@caret].find_last('\n')
  @moved_to_line(line_start(@text, line_break))
}

pub fn Field.moved_down(self) -> Field? {
  claim (result is none) == @is_on_last_line()
  claim if result is some(field) {
    field.text == @text and is_one_line_on(@text, @caret, field.caret)
  }

  line_break = @caret + try @text.bytes[@caret..].find('\n')
  @moved_to_line(line_break + 1)
}

// Goes as far along the line that begins at `start` as it can without passing the goal column.
fn Field.moved_to_line(self, start: Size) -> Field {
  proved require start == 0 or @text.get(start - 1) == '\n'
  claim result.text == @text and start <= result.caret
  claim every at in start..result.caret { @text[at] != '\n' }

  goal = @goal_column else width(@text[line_start(@text, @caret)..@caret])
  var caret = start, column = 0
  end = line_end(@text, start)
  for grapheme in unicode.graphemes(@text[start..end]) {
    invariant _rest.rest == @text.bytes[caret..end]

    column = column_after(column, grapheme)
    if column > goal { break }
    caret += grapheme.size
  }

  Field { text: @text, caret, goal_column: goal }
}

fn Field.target(self, motion: Motion) -> Size {
  match motion {
    :left => unicode.grapheme_start(@text, @caret - 1)
    :right => grapheme_end(@text, @caret)
    :word_left => last_word_start(@before_caret())
    :word_right => @caret + first_word(@text[@caret..]).size
    :line_start => line_start(@text, @caret)
    :line_end => line_end(@text, @caret)
  }
}

// Returns the start of the text, up to the end of its first word. Only whitespace ends a word.
pub fn first_word(text: Str) -> Str {
  (spaces, from_word) = unicode.split_prefix_where(text, c => c.is_space())
  (word, _) = unicode.split_prefix_where(from_word, c => not c.is_space())
  text[..grapheme_end(text, spaces.size + word.size - 1)]
}

fn last_word_start(text: Str) -> Size {
  (through_word, _) = unicode.split_suffix_where(text, c => c.is_space())
  (before_word, _) = unicode.split_suffix_where(through_word, c => not c.is_space())
  unicode.grapheme_start(text, before_word.size)
}

// Returns the end of the grapheme that has this byte in it.
fn grapheme_end(text: Str, at: Int) -> Size {
  start = unicode.grapheme_start(text, at)
  start + unicode.first_graphemes(text[start..], 1).size
}

fn line_start(text: Str, at: Size) -> Size {
  proved require at <= text.size

  if text.bytes[..at].find_last('\n') is some(line_break) { line_break + 1 } else { 0 }
}

// Returns where the line's LF or CR LF begins, or the end of the text if it has neither.
fn line_end(text: Str, at: Size) -> Size {
  proved require at <= text.size

  end = at + (text.bytes[at..].find('\n') else return text.size)
  if end > 0 and text[end - 1] == '\r' { end - 1 } else { end }
}

fn width(line: Str) -> Int {
  var columns = 0
  for grapheme in unicode.graphemes(line) { columns = column_after(columns, grapheme) }
  columns
}

// Unicode gives a tab no width, but the caret has to tell its two sides apart. This is pub so that
// Prompt.press can name it as its one place that may panic.
pub fn column_after(column: Int, grapheme: Str) -> Int {
  columns = max(unicode.display_width(grapheme), 1)
  column.checked_add(columns) else panic("no line that fits in memory is this wide")
}
