// In these tests, a | marks the caret.
fn parse(marked: Str) -> Field { Field.new(marked.replace("|", ""), marked.cut('|').0.size) }

fn Field.marked(self) -> Text { "{@before_caret()}|{@text[@caret..]}" }

fn moved(marked: Str, motion: Motion) -> Text { parse(marked).moved(motion).marked() }

fn erased(marked: Str, motion: Motion) -> Text { parse(marked).erased(motion).marked() }

fn Field.up(self) -> Field { @moved_up() else panic("the caret is on the first line") }

fn Field.down(self) -> Field { @moved_down() else panic("the caret is on the last line") }

test "text is inserted at the caret" { expect parse("a|d").inserted("b\nç").marked() == "ab\nç|d" }

test "a step passes one whole grapheme" {
  grapheme = each("x", "é", "e\u{301}", "👩\u{200d}🚀", "🇳🇴", "\n", "\r\n")
  expect moved("a|{grapheme}b", :right) == "a{grapheme}|b"
  expect moved("a{grapheme}|b", :left) == "a|{grapheme}b"
  expect erased("a|{grapheme}b", :right) == "a|b"
  expect erased("a{grapheme}|b", :left) == "a|b"
}

test "nothing moves or erases past the ends" {
  backward = each(Motion.left, Motion.word_left, Motion.line_start)
  forward = each(Motion.right, Motion.word_right, Motion.line_end)
  expect moved("|ab", backward) == "|ab" and erased("|ab", backward) == "|ab"
  expect moved("ab|", forward) == "ab|" and erased("ab|", forward) == "ab|"
}

test "a word ends with its last grapheme, even one that has a space in it" {
  expect moved("a \u{301}b|", :word_left) == "a| \u{301}b"
  expect erased("a \u{301}b|", :word_left) == "a|"
  expect moved("|a\u{600} b", :word_right) == "a\u{600} |b"
}

test "a caret that's inside a grapheme moves out of it" {
  expect moved("🇩|🇪🇳🇴", :right) == "🇩🇪|🇳🇴" and moved("🇩|🇪🇳🇴", :left) == "|🇩🇪🇳🇴"
  expect moved("👩|\u{200d}🚀", :right) == "👩\u{200d}🚀|"
  expect moved("a\r|\nb", :line_end) == "a|\r\nb"
}

test "typing goes on in order, even if it joins the grapheme that follows" {
  expect parse("|🇳🇴").inserted("🇩").inserted("🇪").marked() == "🇩🇪|🇳🇴"
}

test "only whitespace ends a word" {
  expect moved("git|  --amend now", :word_right) == "git  --amend| now"
  expect moved("a|\n\u{3000}größe b", :word_right) == "a\n\u{3000}größe| b"
  expect moved("a| ", :word_right) == "a |"
  expect moved("cd /usr/bin  |x", :word_left) == "cd |/usr/bin  x"
  expect erased("one two|", :word_left) == "one |"
}

test "a line ends before its line break" {
  line_break = each("\n", "\r\n")
  expect moved("a\nb|c{line_break}d", :line_end) == "a\nbc|{line_break}d"
  expect moved("a{line_break}b|c\nd", :line_start) == "a{line_break}|bc\nd"
  expect Field.at_end_of_first_line("ab{line_break}c").marked() == "ab|{line_break}c"
}

test "the column survives a short line, until the caret moves sideways" {
  field = parse("abcd\n\nefg|h")
  expect field.up().marked() == "abcd\n|\nefgh"
  expect field.up().up().marked() == "abc|d\n\nefgh"
  expect field.up().up().down().moved(:line_end).down().marked() == "abcd\n\n|efgh"
}

test "a wide character takes two columns, and a tab takes one" {
  field = parse("日本語\nabc|d\n\t\t\t\t")
  expect field.up().marked() == "日|本語\nabcd\n\t\t\t\t"
  expect field.up().down().down().marked() == "日本語\nabcd\n\t\t\t|\t"
}

fn is_between_graphemes(field: Field) -> Bool {
  var at = 0
  for grapheme in unicode.graphemes(field.text) {
    if at < field.caret { at += grapheme.size }
  }

  at == field.caret
}

test "no motion stops inside a grapheme, from any caret in any four awkward characters" {
  chars = "a \r\n\u{301}\u{600}\u{200d}👩🇳".char_list()
  var texts: List<Text> = [""]
  for _ in 0..4 { texts = texts.flat_map(text => chars.map(c => "{text}{c}")) }
  for text in texts {
    for caret in 0..=text.size {
      if not text.is_boundary(caret) { continue }
      field = Field.new(text, caret)
      vertical = [field.moved_up(), field.moved_down()].filter_map(moved => moved)
      for end in Motion.all.map(motion => field.moved(motion)) + vertical {
        expect is_between_graphemes(end)
      }
    }
  }
}

test "any motion is safe in any text, from any caret" (before: Text, after: Text, motion: Motion) {
  start = Field.new(before + after, before.size)
  var field = start.moved(motion)
  if field.moved_up() is some(higher) { field = higher }
  if field.moved_down() is some(lower) { field = lower }
  expect field.text == start.text
  expect field.erased(motion).text.size <= start.text.size
}
