import recall { Prompt }
import ./helpers { after }

test "an entry that arrives at the draft is the first to be recalled" {
  var prompt = Prompt.new(["old"])
  prompt.receive("new")
  prompt.receive(" ")
  expect prompt.entries() == ["old", "new"]
  expect after(edit prompt, [:up]) == "new|"
}

test "an entry that arrives during a browse waits for the next one" {
  var prompt = Prompt.new(["one", "two"])
  expect after(edit prompt, [:up, :up]) == "one|"
  prompt.receive("three")
  expect after(edit prompt, []) == "one|" and prompt.entries() == ["one", "two", "three"]
  expect after(edit prompt, [:down]) == "two|"
  expect after(edit prompt, [:down]) == "|"
  expect after(edit prompt, [:up]) == "three|"
}

test "a repeat that arrives doesn't hide its older copy from the browse" {
  var prompt = Prompt.new(["one", "two"])
  expect after(edit prompt, [:up]) == "two|"
  prompt.receive("one")
  expect after(edit prompt, [:up]) == "one|"
  expect after(edit prompt, [:cancel, :up]) == "one|"
  expect after(edit prompt, [:up, :up]) == "two|"
}

test "a scratch edit follows an entry that another session repeats" {
  var prompt = Prompt.new(["one", "two"])
  _ = after(edit prompt, [:up, :up, :insert("!"), :cancel])
  prompt.receive("one")
  expect after(edit prompt, [:up]) == "one!|"
}

test "what's sent is stored after what arrived while it was being chosen" {
  var prompt = Prompt.new(["one"])
  prompt.press(:up)
  prompt.receive("two")
  expect prompt.submit() == "one" and prompt.entries() == ["one", "two", "one"]
}

test "two sessions that browse and send at the same time each keep their place" {
  var ann = Prompt.new(["a", "b"]), bo = Prompt.new(["a", "b"])
  expect after(edit ann, [:up]) == "b|" and after(edit bo, [:up, :up]) == "a|"
  ann.receive(bo.submit() else panic("an entry was shown"))
  expect after(edit bo, [:up]) == "a|"
  expect after(edit ann, [:up, :insert("2")]) == "a2|"
  bo.receive(ann.submit() else panic("an entry was shown"))
  expect after(edit bo, [:down]) == "|"
  expect ann.entries() == ["a", "b", "a", "a2"] and bo.entries() == ann.entries()
}
