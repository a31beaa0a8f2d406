import recall { BadCaret, Prompt }
import ./helpers { after }

test "a scratch edit is kept while browsing, and isn't stored" {
  var prompt = Prompt.new(["one", "two"])
  expect after(edit prompt, [:up, :insert("!")]) == "two!|"
  expect prompt.view().mode == :edited_entry
  expect after(edit prompt, [:up, :backspace, :down]) == "two!|"
  expect after(edit prompt, [:down]) == "|"
  expect after(edit prompt, [:up, :up]) == "on|"
  expect prompt.entries() == ["one", "two"]
}

test "an entry keeps its place when an edit takes away its prefix" {
  var prompt = Prompt.new(["git log", "gitk"])
  expect after(edit prompt, [:insert("git"), :up, :delete_word]) == "|"
  expect after(edit prompt, [:up]) == "git log|"
  expect after(edit prompt, [:down]) == "|" and prompt.view().mode == :edited_entry
  expect after(edit prompt, [:down]) == "git|[k]"
}

test "the arrows come back to an edited entry whose stored text equals the draft" {
  var prompt = Prompt.new(["ls", "git status"])
  _ = after(edit prompt, [:insert("git status"), :search, :insert("stat"), :end, :insert(" -s")])
  expect after(edit prompt, [:up]) == "ls|"
  expect after(edit prompt, [:down]) == "git status -s|"
  expect after(edit prompt, [:down]) == "git status|" and prompt.view().mode == :draft
  expect after(edit prompt, [:up]) == "git status -s|"

  // Without its edit, it's a repeat of the draft again.
  expect after(edit prompt, [:revert, :down, :up]) == "git status|" and prompt.view().mode == :draft
}

test "revert drops one entry's edit, and does nothing to the draft" {
  var prompt = Prompt.new(["one", "two"])
  expect after(edit prompt, [:up, :insert("!"), :up, :insert("?"), :revert]) == "one|"
  expect prompt.view().mode == :entry
  expect after(edit prompt, [:down]) == "two!|"
  expect after(edit prompt, [:up]) == "one|"
  expect after(edit prompt, [:cancel, :insert("x"), :revert]) == "x|"
}

test "sending the draft stores it and clears it" {
  var prompt = Prompt.new(["old"])
  prompt.press(:insert("new\nlines "))
  expect prompt.submit() == "new\nlines "
  expect after(edit prompt, []) == "|" and prompt.entries() == ["old", "new\nlines "]
}

test "blank text is sent, but isn't stored" {
  var prompt = Prompt.new([])
  prompt.press(:insert(" \n"))
  expect prompt.submit() == " \n" and prompt.entries() == []
}

test "sending an edited entry stores a new one, and drops every scratch edit" {
  var prompt = Prompt.new(["one", "two"])
  _ = after(edit prompt, [:up, :insert("!"), :up, :insert("?")])
  expect prompt.submit() == "one?"
  expect prompt.entries() == ["one", "two", "one?"]
  expect after(edit prompt, [:up, :up]) == "two|"
  expect after(edit prompt, [:up]) == "one|"
}

test "sending an entry gives back a draft that wasn't part of it" {
  var prompt = Prompt.new(["ls"])
  _ = after(edit prompt, [:insert("rm notes"), :home, :up])
  expect prompt.submit() == "ls"
  expect after(edit prompt, []) == "|rm notes" and prompt.view().mode == :draft
}

test "sending an entry clears a draft that was only its prefix" {
  var prompt = Prompt.new(["git log"])
  _ = after(edit prompt, [:insert("git"), :up])
  expect prompt.submit() == "git log" and after(edit prompt, []) == "|"
}

test "set_text changes the draft or the entry, whichever is shown" {
  var prompt = Prompt.new(["añb"])
  prompt.set_text("añ draft", 3)
  expect after(edit prompt, [:up]) == "añb|"
  prompt.set_text("other", 1)
  expect after(edit prompt, [:down]) == "añ| draft"
  expect after(edit prompt, [:up]) == "other|" and prompt.entries() == ["añb"]
}

test "set_text refuses a caret that's outside the text or inside a character" {
  var prompt = Prompt.new([])
  caret = each(-1, 2, 4, Int.max_value())
  expect prompt.set_text("añ", caret) fails BadCaret { .. }
  expect after(edit prompt, []) == "|"
}

test "a refused caret is named in its failure's message" {
  expect "{BadCaret { caret: 2 }}" == "byte 2 isn't a place in the text where a caret can be"
}

test "setting the text that's already shown keeps the caret's column" {
  var prompt = Prompt.new([])
  _ = after(edit prompt, [:insert("abc\n\nde"), :up])
  prompt.set_text("abc\n\nde", 4)
  expect after(edit prompt, [:up]) == "ab|c\n\nde"
}
