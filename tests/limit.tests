import ./helpers { after, limited, send }

test "the newest past entries are kept, and blank ones don't count" {
  var prompt = limited(3, ["a", "b", " ", "c", "d", ""])
  expect prompt.entries() == ["b", "c", "d"]
  for shown in ["d|", "c|", "b|", "b|"] { expect after(edit prompt, [:up]) == shown }
}

test "sending drops the oldest entry, which is no longer suggested or found" {
  var prompt = limited(3, ["ls", "make", "pwd"])
  expect send(edit prompt, "top") == "top" and prompt.entries() == ["make", "pwd", "top"]
  expect after(edit prompt, [:insert("l")]) == "l|"
  _ = after(edit prompt, [:search, :insert("ls")])
  expect prompt.view().mode is :search(status) and status.found is none
}

test "receiving drops only the oldest copy of a repeat" {
  var prompt = limited(3, ["ls", "make", "ls"])
  prompt.receive("pwd")
  expect prompt.entries() == ["make", "ls", "pwd"]
  for shown in ["pwd|", "ls|", "make|"] { expect after(edit prompt, [:up]) == shown }
}

test "a blank or private text drops nothing" {
  var prompt = limited(2, ["a", "b"])
  expect send(edit prompt, " ") == " "
  prompt.press(:insert("c"))
  expect prompt.submit_privately() == "c"
  prompt.receive("")
  expect prompt.entries() == ["a", "b"]
}

test "sending the oldest entry makes it the newest" {
  var prompt = limited(2, ["a", "b"])
  expect after(edit prompt, [:up, :up]) == "a|"
  expect prompt.submit() == "a" and prompt.entries() == ["b", "a"]
}

test "a limit of 0 stores nothing, and sending still returns the text" {
  var prompt = limited(0, ["a"])
  expect send(edit prompt, "b") == "b" and prompt.entries() == []
  prompt.receive("c")
  expect prompt.entries() == [] and after(edit prompt, [:up]) == "|"
}

test "the largest limit is as good as none" {
  var prompt = limited(Int.max_value(), ["a"])
  prompt.receive("b")
  expect prompt.entries() == ["a", "b"]
}

test "a browse keeps the entries that are dropped during it, and the next one doesn't" {
  var prompt = limited(2, ["a", "b"])
  expect after(edit prompt, [:up]) == "b|"
  for entry in ["c", "d", "e"] { prompt.receive(entry) }
  expect prompt.entries() == ["d", "e"] and after(edit prompt, []) == "b|"
  expect after(edit prompt, [:up]) == "a|"
  expect after(edit prompt, [:search, :insert("b")]) == "|b"
  expect after(edit prompt, [:cancel, :cancel, :up, :up, :up]) == "d|"
}

test "an entry that was dropped while it was shown can still be sent" {
  var prompt = limited(2, ["a", "b"])
  expect after(edit prompt, [:up, :up]) == "a|"
  prompt.receive("c")
  expect prompt.submit() == "a" and prompt.entries() == ["c", "a"]
}

test "forgetting the arrival that took an entry's place doesn't bring the entry back" {
  var prompt = limited(2, ["a", "b"])
  if each(true, false) { prompt.press(:up) }
  prompt.receive("c")
  expect prompt.forget("c") == ["c"] and prompt.entries() == ["b"]
  prompt.receive("d")
  expect prompt.entries() == ["b", "d"] and after(edit prompt, [:cancel, :up, :up, :up]) == "b|"
}

test "a suggestion outlasts its dropped entry, until the draft is edited or it's forgotten" {
  var prompt = limited(1, ["git push origin"])
  expect after(edit prompt, [:insert("git")]) == "git|[ push origin]"
  prompt.receive("ls")
  expect after(edit prompt, [:search, :cancel, :word_right]) == "git push|[ origin]"
  if each(true, false) {
    expect after(edit prompt, [:insert(" ")]) == "git push |"
  } else {
    expect prompt.forget_containing("origin") == [] and after(edit prompt, []) == "git push|"
  }
}

test "a scratch edit goes with its entry's last copy, so the same text is stored afresh" {
  var prompt = limited(2, ["a", "b"])
  _ = after(edit prompt, [:up, :up, :insert("!"), :cancel])
  prompt.receive("c")
  if each(true, false) { prompt.press(:left) }
  prompt.receive("a")
  expect after(edit prompt, [:up]) == "a|"
}

test "a scratch edit stays with a newer copy, even the one that its entry made room for" {
  var prompt = limited(3, ["a", "b", "a"])
  _ = after(edit prompt, [:up, :insert("!"), :up, :insert("?"), :cancel])
  prompt.receive("c")
  prompt.receive("b")
  expect prompt.entries() == ["a", "c", "b"]
  expect after(edit prompt, [:up]) == "b?|" and after(edit prompt, [:up, :up]) == "a!|"
}

test "a dropped entry keeps its scratch edit for the rest of the browse" {
  var prompt = limited(2, ["a", "b"])
  _ = after(edit prompt, [:up, :up, :insert("!"), :down])
  prompt.receive("c")
  prompt.receive("d")
  expect after(edit prompt, [:up]) == "a!|"
}

test "two full sessions that browse and send at the same time keep their places, and agree" {
  var ann = limited(2, ["a", "b"]), bo = limited(2, ["a", "b"])
  expect after(edit ann, [:up]) == "b|" and after(edit bo, [:up, :insert("2")]) == "b2|"
  ann.receive(bo.submit() else panic("an entry was shown"))
  expect after(edit bo, [:up, :up]) == "b|" and after(edit ann, [:up]) == "a|"
  bo.receive(ann.submit() else panic("an entry was shown"))
  expect after(edit bo, []) == "b|"
  expect ann.entries() == ["b2", "a"] and bo.entries() == ann.entries()
}

test "the draft comes back with a suggestion whose entry was dropped for what was sent" {
  var prompt = limited(2, ["git log", "ls"])
  _ = after(edit prompt, [:insert("git"), :search, :insert("ls")])
  expect prompt.submit() == "ls" and prompt.entries() == ["ls", "ls"]
  expect after(edit prompt, []) == "git|[ log]"
  expect after(edit prompt, [:up]) == "git|[ log]" and prompt.view().mode == :draft
  expect after(edit prompt, [:right]) == "git log|" and prompt.view().mode == :draft
}

// The sizes are on both sides of the steps in which a dropped entry's memory is reused.
test "an entry shows nothing of the one that was dropped for it, whatever their sizes" {
  var prompt = limited(1, [])
  for (letter, count) in [("a", 16), ("b", 17), ("c", 1), ("d", 512), ("e", 513), ("f", 2)] {
    entry = letter.repeat(count)
    prompt.receive(entry)
    expect after(edit prompt, [:up]) == "{entry}|" and prompt.entries() == [entry]
    prompt.press(:cancel)
  }
}
