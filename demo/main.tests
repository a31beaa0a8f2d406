import random

fn frame_after(keys: Str, size: (Int, Int)) -> tui.Frame {
  var prompt = Prompt.new(past), session = ui.Session.new(size)
  session.send_keys(keys)
  session.render((edit provider) => with ui.View = edit provider { screen(edit prompt) })
}

fn screen_after(keys: Str) -> Text { frame_after(keys, (100, 12)).text() }

// Returns the rows inside the panel, with a | before each caret.
fn marked_rows(frame: tui.Frame) -> List<Text> {
  frame.runs()
    .map(row => row.map(run => if run.style.reverse { "|{run.text}" } else { run.text }).join(""))
    .filter(row => row.starts_with("│"))
    .map(row => row.replace("│", "").replace("\u{a0}", " "))
}

test "typing shows a suggestion" {
  expect screen_after("git c").contains("git commit --amend --no-edit")
}

test "up recalls an entry, which an arrival doesn't shift" {
  shown = screen_after("\u{1b}[A\u{f}")
  expect shown.contains("history") and shown.contains("make test")
}

test "Ctrl-R finds an entry of several lines" {
  shown = screen_after("\u{12}GUEST")
  expect shown.contains("search: GUEST") and shown.contains("where seat is null")
}

test "Ctrl-X forgets the entry that's shown" {
  shown = screen_after("\u{1b}[A\u{18}")
  expect shown.contains("git status") and not shown.contains("make test")
  expect screen_after("\u{1b}[A\u{18}\u{12}make").contains("no match: make")
}

test "Alt-P sends the draft, and up doesn't recall it" {
  expect not screen_after("hunter2\u{1b}p").contains("hunter2")
  shown = screen_after("hunter2\u{1b}p\u{1b}[A")
  expect shown.contains("make test") and not shown.contains("hunter2")
}

test "the caret is drawn on the space where a line wraps" {
  presses = each(1..=81)
  typed = "a".repeat(70) + " " + "b".repeat(10)
  rows = marked_rows(frame_after(typed + "\u{1b}[D".repeat(presses), (80, 12)))
  expect rows.join("").count("|") == 1
  if presses == 11 { expect rows[0].starts_with("a".repeat(70) + "|") }
  expect rows.size == 2 and rows[1].replace("|", "").starts_with("b".repeat(10))
}

test "the caret isn't split in two on a wide space in a row's last column" {
  rows = marked_rows(frame_after("a".repeat(77) + "\u{3000}b\u{1b}[D\u{1b}[D", (80, 12)))
  expect rows[0] == "a".repeat(77) + "| " and rows.join("").count("|") == 1
}

// Besides letters, these are places where a row can end, and characters that take no room.
const pieces: List<Text> = [
  "a",
  "bbbbb",
  "日",
  "-",
  " ",
  "   ",
  "\t",
  "\n",
  "\u{a0}",
  "\u{3000}",
  "\u{2028}",
  "\u{200b}",
  "\u{200e}",
  " \u{301}",
]

fn ink(text: Str) -> List<Char> { text.char_list().filter(c => "ab日-".contains("{c}")) }

test "any text has one caret at any width, with the right letters on each side" (seed: Int) {
  var rng = random.new(seed)
  whole = List.filled_by(rng.below(12), _ => pieces[rng.below(pieces.size)]).join("")
  columns = 10 + rng.below(10)
  var caret = 0
  for grapheme in unicode.graphemes(whole + "\n") {
    (left, right) = (whole[..caret], whole[caret..])
    for view in [View { text: whole, caret }, View { text: left, caret, suggestion: right }] {
      var session = ui.Session.new((columns, 60))
      frame = session.render((edit provider) => with ui.View = edit provider { draw(view) })
      sides = marked_rows(frame).join("").split('|').map(side => ink(side))
      expect sides == [ink(left), ink(right)]
    }

    caret += grapheme.size
  }
}
