import recall { Prompt }
import ./helpers { after, limited }

test "sending the draft stores it and clears it" {
  var prompt = Prompt.new(["old"])
  prompt.press(:insert("new\nlines "))
  expect prompt.submit() == "new\nlines "
  expect after(edit prompt, []) == "|" and prompt.entries() == ["old", "new\nlines "]
}

test "blank text is sent, but isn't stored" {
  var prompt = Prompt.new([])
  prompt.press(:insert(" \n"))
  expect prompt.submit() == " \n" and prompt.entries() == []
}

test "sending an edited entry stores a new one, and drops every scratch edit" {
  var prompt = Prompt.new(["one", "two"])
  _ = after(edit prompt, [:up, :insert("!"), :up, :insert("?")])
  expect prompt.submit() == "one?"
  expect prompt.entries() == ["one", "two", "one?"]
  expect after(edit prompt, [:up, :up]) == "two|"
  expect after(edit prompt, [:up]) == "one|"
}

test "sending an entry gives back a draft that wasn't part of it" {
  var prompt = Prompt.new(["ls"])
  _ = after(edit prompt, [:insert("rm notes"), :home, :up])
  expect prompt.submit() == "ls"
  expect after(edit prompt, []) == "|rm notes" and prompt.view().mode == :draft
}

test "sending an entry clears a draft that was only its prefix" {
  var prompt = Prompt.new(["git log"])
  _ = after(edit prompt, [:insert("git"), :up])
  expect prompt.submit() == "git log" and after(edit prompt, []) == "|"
}

test "what's sent privately isn't stored, and an older copy stays where it is" {
  var prompt = Prompt.new(["ls", "pwd"])
  prompt.press(:insert("hunter2"))
  expect prompt.submit_privately() == "hunter2" and after(edit prompt, []) == "|"
  expect after(edit prompt, [:up, :up]) == "ls|" and prompt.submit_privately() == "ls"
  expect prompt.entries() == ["ls", "pwd"] and after(edit prompt, [:up]) == "pwd|"
}

test "sending an entry privately drops the scratch edits, and brings back the draft" {
  var prompt = Prompt.new(["ls", "login"])
  expect after(edit prompt, [:insert("note"), :home, :up, :insert(" hunter2")]) == "login hunter2|"
  prompt.receive("pwd")
  expect prompt.submit_privately() == "login hunter2" and after(edit prompt, []) == "|note"
  expect prompt.entries() == ["ls", "login", "pwd"]
  expect after(edit prompt, [:up]) == "pwd|" and after(edit prompt, [:up]) == "login|"
}

test "sending privately takes a search's match, or only closes a search that has found nothing" {
  var prompt = Prompt.new(["ls", "pwd"])
  _ = after(edit prompt, [:insert("note"), :search, :insert("x")])
  expect prompt.submit_privately() is none and prompt.view().mode == :draft
  expect after(edit prompt, [:search, :insert("s")]) == "l|s"
  expect prompt.submit_privately() == "ls" and after(edit prompt, []) == "note|"
  expect prompt.entries() == ["ls", "pwd"]
}

test "sending a dropped entry privately doesn't bring it back" {
  var prompt = limited(2, ["a", "b"])
  _ = after(edit prompt, [:up, :up])
  prompt.receive("c")
  expect prompt.submit_privately() == "a" and prompt.entries() == ["b", "c"]
  for shown in ["c|", "b|", "b|"] { expect after(edit prompt, [:up]) == shown }
}
