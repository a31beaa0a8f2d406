fn frame_after(keys: Str, size: (Int, Int)) -> tui.Frame {
  var prompt = Prompt.new(past), session = ui.Session.new(size)
  session.send_keys(keys)
  session.render((edit provider) => with ui.View = edit provider { screen(edit prompt) })
}

fn screen_after(keys: Str) -> Text { frame_after(keys, (100, 12)).text() }

// Returns the rows inside the panel, with a | before each caret.
fn marked_rows(frame: tui.Frame) -> List<Text> {
  frame.runs()
    .map(row => row.map(run => if run.style.reverse { "|{run.text}" } else { run.text }).join(""))
    .filter(row => row.starts_with("│"))
    .map(row => row.replace("│", "").replace("\u{a0}", " "))
}

test "typing shows a suggestion" {
  expect screen_after("git c").contains("git commit --amend --no-edit")
}

test "up recalls an entry, which an arrival doesn't shift" {
  shown = screen_after("\u{1b}[A\u{f}")
  expect shown.contains("history") and shown.contains("make test")
}

test "Ctrl-R finds an entry of several lines" {
  shown = screen_after("\u{12}GUEST")
  expect shown.contains("search: GUEST") and shown.contains("where seat is null")
}

test "Ctrl-X forgets the entry that's shown" {
  shown = screen_after("\u{1b}[A\u{18}")
  expect shown.contains("git status") and not shown.contains("make test")
  expect screen_after("\u{1b}[A\u{18}\u{12}make").contains("no match: make")
}

test "Alt-P sends the draft, and up doesn't recall it" {
  expect not screen_after("hunter2\u{1b}p").contains("hunter2")
  shown = screen_after("hunter2\u{1b}p\u{1b}[A")
  expect shown.contains("make test") and not shown.contains("hunter2")
}

test "the caret is drawn on the space where a line wraps" {
  presses = each(1..=81)
  typed = "a".repeat(70) + " " + "b".repeat(10)
  rows = marked_rows(frame_after(typed + "\u{1b}[D".repeat(presses), (80, 12)))
  expect rows.join("").count("|") == 1
  if presses == 11 { expect rows[0].starts_with("a".repeat(70) + "|") }
  expect rows.size == 2 and rows[1].replace("|", "").starts_with("b".repeat(10))
}
