import recall { Prompt }
import ./helpers { after }

test "a scratch edit is kept while browsing, and isn't stored" {
  var prompt = Prompt.new(["one", "two"])
  expect after(edit prompt, [:up, :insert("!")]) == "two!|"
  expect prompt.view().mode == :edited_entry
  expect after(edit prompt, [:up, :backspace, :down]) == "two!|"
  expect after(edit prompt, [:down]) == "|"
  expect after(edit prompt, [:up, :up]) == "on|"
  expect prompt.entries() == ["one", "two"]
}

test "an entry keeps its place when an edit takes away its prefix" {
  var prompt = Prompt.new(["git log", "gitk"])
  expect after(edit prompt, [:insert("git"), :up, :delete_word]) == "|"
  expect after(edit prompt, [:up]) == "git log|"
  expect after(edit prompt, [:down]) == "|" and prompt.view().mode == :edited_entry
  expect after(edit prompt, [:down]) == "git|[k]"
}

test "the arrows come back to an edited entry whose stored text equals the draft" {
  var prompt = Prompt.new(["ls", "git status"])
  _ = after(edit prompt, [:insert("git status"), :search, :insert("stat"), :end, :insert(" -s")])
  expect after(edit prompt, [:up]) == "ls|"
  expect after(edit prompt, [:down]) == "git status -s|"
  expect after(edit prompt, [:down]) == "git status|" and prompt.view().mode == :draft
  expect after(edit prompt, [:up]) == "git status -s|"

  // Without its edit, it's a repeat of the draft again.
  expect after(edit prompt, [:revert, :down, :up]) == "git status|" and prompt.view().mode == :draft
}

test "revert drops one entry's edit, and does nothing to the draft" {
  var prompt = Prompt.new(["one", "two"])
  expect after(edit prompt, [:up, :insert("!"), :up, :insert("?"), :revert]) == "one|"
  expect prompt.view().mode == :entry
  expect after(edit prompt, [:down]) == "two!|"
  expect after(edit prompt, [:up]) == "one|"
  expect after(edit prompt, [:cancel, :insert("x"), :revert]) == "x|"
}

test "sending an empty draft drops every scratch edit, though it stores nothing" {
  var prompt = Prompt.new(["a"])
  _ = after(edit prompt, [:up, :insert("!"), :cancel])
  expect prompt.submit() == "" and prompt.entries() == ["a"]
  expect after(edit prompt, [:up]) == "a|" and prompt.view().mode == :entry
}
