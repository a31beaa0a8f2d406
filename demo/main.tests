fn screen_after(keys: Str) -> Text {
  var prompt = Prompt.new(past), session = ui.Session.new((100, 12))
  session.send_keys(keys)
  session.render((edit provider) => with ui.View = edit provider { screen(edit prompt) }).text()
}

test "typing shows a suggestion" {
  expect screen_after("git c").contains("git commit --amend --no-edit")
}

test "up recalls an entry, which an arrival doesn't shift" {
  shown = screen_after("\u{1b}[A\u{f}")
  expect shown.contains("history") and shown.contains("make test")
}

test "Ctrl-R finds an entry of several lines" {
  shown = screen_after("\u{12}GUEST")
  expect shown.contains("search: GUEST") and shown.contains("where seat is null")
}

test "Ctrl-X forgets the entry that's shown" {
  shown = screen_after("\u{1b}[A\u{18}")
  expect shown.contains("git status") and not shown.contains("make test")
  expect screen_after("\u{1b}[A\u{18}\u{12}make").contains("no match: make")
}

test "Alt-P sends the draft, and up doesn't recall it" {
  expect not screen_after("hunter2\u{1b}p").contains("hunter2")
  shown = screen_after("hunter2\u{1b}p\u{1b}[A")
  expect shown.contains("make test") and not shown.contains("hunter2")
}
