import recall { Prompt }
import ./helpers { after }

test "what's sent privately isn't stored, and an older copy stays where it is" {
  var prompt = Prompt.new(["ls", "pwd"])
  prompt.press(:insert("hunter2"))
  expect prompt.submit_privately() == "hunter2" and after(edit prompt, []) == "|"
  expect after(edit prompt, [:up, :up]) == "ls|" and prompt.submit_privately() == "ls"
  expect prompt.entries() == ["ls", "pwd"] and after(edit prompt, [:up]) == "pwd|"
}

test "sending an entry privately drops the scratch edits, and brings back the draft" {
  var prompt = Prompt.new(["ls", "login"])
  expect after(edit prompt, [:insert("note"), :home, :up, :insert(" hunter2")]) == "login hunter2|"
  prompt.receive("pwd")
  expect prompt.submit_privately() == "login hunter2" and after(edit prompt, []) == "|note"
  expect prompt.entries() == ["ls", "login", "pwd"]
  expect after(edit prompt, [:up]) == "pwd|" and after(edit prompt, [:up]) == "login|"
}

test "sending privately takes a search's match, or only closes a search that has found nothing" {
  var prompt = Prompt.new(["ls", "pwd"])
  _ = after(edit prompt, [:insert("note"), :search, :insert("x")])
  expect prompt.submit_privately() is none and prompt.view().mode == :draft
  expect after(edit prompt, [:search, :insert("s")]) == "l|s"
  expect prompt.submit_privately() == "ls" and after(edit prompt, []) == "note|"
  expect prompt.entries() == ["ls", "pwd"]
}
