import recall { Key, Options, Prompt, SearchStatus, Span }
import ./helpers { after, limited }

test "forgetting what's shown takes every copy, and nothing brings it back" {
  var prompt = Prompt.new(["ls", "hunter2", "make", "hunter2"])
  expect after(edit prompt, [:up]) == "hunter2|"
  expect prompt.forget_shown() == ["hunter2"] and after(edit prompt, []) == "make|"
  expect prompt.entries() == ["ls", "make"]
  expect after(edit prompt, [:down]) == "|" and prompt.view().mode == :draft
  expect after(edit prompt, [:insert("h")]) == "h|"
  expect after(edit prompt, [:search, :insert("hunter")]) == "h|"
  expect prompt.view().mode == :search(SearchStatus { query: "hunter", found: none })
}

test "forgetting what's shown keeps the filter, and an entry that comes again is unedited" {
  var prompt = Prompt.new(["git add", "ls", "git pull"])
  expect after(edit prompt, [:insert("git"), :up, :insert(" -r"), :up]) == "git add|"
  expect prompt.forget_shown() == ["git add"] and after(edit prompt, []) == "git pull -r|"
  expect prompt.view().mode == :edited_entry
  expect prompt.forget_shown() == ["git pull"] and after(edit prompt, []) == "git|"
  expect prompt.view().mode == :draft and prompt.entries() == ["ls"]
  prompt.receive("git pull")
  expect after(edit prompt, [:up]) == "git pull|" and prompt.view().mode == :entry
}

test "at the draft, what's shown is the suggestion's entry, unless it was dismissed" {
  var prompt = Prompt.new(["ssh prod", "ssh prdo"])
  expect after(edit prompt, [:insert("ssh")]) == "ssh|[ prdo]"
  expect prompt.forget_shown() == ["ssh prdo"] and after(edit prompt, []) == "ssh|[ prod]"
  expect after(edit prompt, [:cancel]) == "ssh|"
  expect prompt.forget_shown() == [] and prompt.entries() == ["ssh prod"]
}

test "nothing is shown to forget behind a hidden suggestion or a search that found nothing" {
  var prompt = Prompt.new(["ssh prod"])
  _ = after(edit prompt, [:insert("ssh")])
  _ = after(edit prompt, each([Key.left], [Key.search], [Key.up, :search, :insert("z")]))
  before = prompt.view()
  expect prompt.forget_shown() == [] and prompt.entries() == ["ssh prod"]
  expect prompt.view() == before
}

test "in a search, what's shown is the match, by its stored text" {
  var prompt = Prompt.new(["a", "b"])
  expect after(edit prompt, [:up, :up, :insert("z"), :down, :search, :insert("z")]) == "a|z"
  expect prompt.forget_shown() == ["a"] and after(edit prompt, []) == "b|"
}

test "two sessions that browse and forget at the same time each keep their place" {
  var ann = Prompt.new(["a", "b", "c"]), bo = Prompt.new(["a", "b", "c"])
  expect after(edit ann, [:up, :up]) == "b|" and after(edit bo, [:up, :insert("!")]) == "c!|"
  for entry in ann.forget_shown() { expect bo.forget(entry) == ["b"] }
  expect after(edit ann, []) == "a|" and after(edit bo, []) == "c!|"
  for entry in bo.forget_shown() { expect ann.forget(entry) == ["c"] }
  expect after(edit ann, []) == "a|" and after(edit bo, []) == "a|"
  expect ann.entries() == ["a"] and bo.entries() == ["a"]
}

test "forgetting a text takes the copy that arrived during a browse, and keeps my place" {
  var prompt = Prompt.new(["a", "b", "c"])
  expect after(edit prompt, [:up, :up]) == "b|"
  prompt.receive("c")
  prompt.receive("d")
  expect prompt.forget("C") == [] and prompt.forget("c") == ["c"]
  expect after(edit prompt, []) == "b|" and prompt.entries() == ["a", "b", "d"]
  expect after(edit prompt, [:down]) == "|" and prompt.view().mode == :draft
  expect after(edit prompt, [:up]) == "d|"
}

test "forgetting a token moves a search from its match to the next newer one" {
  var prompt = Prompt.new(["curl -H tok_9 a", "curl b", "export T=tok_9", "echo TOK_9"])
  expect after(edit prompt, [:search, :insert("curl"), :up]) == "|curl -H tok_9 a"
  expect prompt.forget_containing(" ") == []
  expect prompt.forget_containing("tok_9") == ["export T=tok_9", "curl -H tok_9 a"]
  expect after(edit prompt, []) == "|curl b" and prompt.entries() == ["curl b", "echo TOK_9"]
  expect prompt.view().mode
    == :search(SearchStatus { query: "curl", found: Span { start: 0, end: 4 } })
}

test "a search whose first entry is forgotten counts as having begun at the draft" {
  var prompt = Prompt.new(["make", "secret"])
  expect after(edit prompt, [:insert("note"), :home, :up]) == "secret|"
  expect after(edit prompt, [:search, :insert("mak")]) == "|make"
  expect prompt.forget("secret") == ["secret"] and after(edit prompt, []) == "|make"
  expect after(edit prompt, [:cancel]) == "|note" and prompt.view().mode == :draft
}

test "a search that has found nothing stops showing a forgotten entry" {
  var prompt = Prompt.new(["make", "secret"])
  expect after(edit prompt, [:up, :search, :insert("z")]) == "secret|"
  expect prompt.forget("secret") == ["secret"] and after(edit prompt, []) == "|"
  expect prompt.view().mode == :search(SearchStatus { query: "z", found: none })
}

test "a search goes to an older match before a newer one, and at last finds nothing" {
  var prompt = Prompt.new(["a1", "a2", "a3", "b"])
  expect after(edit prompt, [:up, :search, :insert("a"), :up]) == "|a2"
  expect prompt.forget("a2") == ["a2"] and after(edit prompt, []) == "|a1"
  expect prompt.forget_containing("a") == ["a3", "a1"] and after(edit prompt, []) == "b|"
  expect prompt.view().mode
    == :search(SearchStatus { query: "a", found: none, began_at_entry: true })
  expect after(edit prompt, [:cancel, :up]) == "b|" and after(edit prompt, [:down]) == "|"
}

test "a browse goes to an older entry as up does, or else to a newer one as down does" {
  var prompt = Prompt.new(["a\n1", "b\n2", "c\n3"])
  expect after(edit prompt, [:up, :up]) == "b|\n2"
  expect prompt.forget("b\n2") == ["b\n2"] and after(edit prompt, []) == "a|\n1"
  expect prompt.forget("a\n1") == ["a\n1"] and after(edit prompt, []) == "c\n3|"
}

test "an entry that stays keeps its caret, and the arrows go on from it" {
  var prompt = Prompt.new(["one", "x1", "x2", "two", "x3", "three"])
  expect after(edit prompt, [:up, :up, :up, :left]) == "tw|o"
  expect prompt.forget_containing("x") == ["x3", "x2", "x1"] and after(edit prompt, []) == "tw|o"
  (arrow, next) = each((Key.up, "one|"), (Key.down, "three|"))
  expect after(edit prompt, [arrow]) == next
}

test "my draft and my edits of other entries stay, even with the forgotten text in them" {
  var prompt = Prompt.new(["tok", "ls"], Options { filters_by_prefix: false })
  expect after(edit prompt, [:insert("a tok"), :left, :up, :insert(" tok"), :up]) == "tok|"
  expect prompt.forget_containing("tok") == ["tok"] and after(edit prompt, []) == "ls tok|"
  expect prompt.forget("ls tok") == [] and after(edit prompt, [:down]) == "a to|k"
}

test "a suggestion that's out of sight is chosen again, and any other stays" {
  var prompt = Prompt.new(["ssh a", "ssh b", "ssh c"])
  expect after(edit prompt, [:insert("ssh"), :left]) == "ss|h"
  expect prompt.forget("ssh c") == ["ssh c"] and after(edit prompt, [:end]) == "ssh|[ b]"
  prompt.receive("ssh d")
  expect prompt.forget("ssh a") == ["ssh a"] and after(edit prompt, []) == "ssh|[ b]"
  expect after(edit prompt, [:cancel]) == "ssh|"
  expect prompt.forget("ssh b") == ["ssh b"] and after(edit prompt, []) == "ssh|"
}

test "a suggestion that's chosen again counts arrivals only if I'm at the draft" {
  var prompt = Prompt.new(["ssh a", "ssh b"])
  expect after(edit prompt, [:insert("ssh"), :up]) == "ssh b|"
  prompt.receive("ssh new")
  expect prompt.forget("ssh b") == ["ssh b"] and prompt.draft().suggestion == " a"
  expect after(edit prompt, [:down]) == "ssh|[ a]"
  expect prompt.forget("ssh a") == ["ssh a"] and after(edit prompt, []) == "ssh|[ new]"
}

test "forgetting that ends a browse leaves its arrivals out of the suggestion" {
  var prompt = Prompt.new(["ssh a"])
  expect after(edit prompt, [:insert("ssh"), :up]) == "ssh a|"
  prompt.receive("ssh new")
  expect prompt.forget("ssh a") == ["ssh a"] and after(edit prompt, []) == "ssh|"
  expect after(edit prompt, [:up]) == "ssh new|"
}

test "forgetting takes a dropped entry off the screen, and the browse goes on to the next" {
  var prompt = limited(3, ["a", "b", "c"])
  expect after(edit prompt, [:up, :up]) == "b|"
  prompt.receive("d")
  prompt.receive("e")
  expect prompt.forget_shown() == ["b"] and after(edit prompt, []) == "a|"
  expect after(edit prompt, [:down]) == "c|" and prompt.entries() == ["c", "d", "e"]
}

test "a suggestion that forgetting chooses again never comes from a dropped entry" {
  var prompt = limited(4, ["git log", "git diff", "git push", "ls"])
  expect after(edit prompt, [:insert("git")]) == "git|[ push]"
  if each(true, false) { prompt.press(:up) }
  prompt.receive("pwd")
  expect prompt.forget("git push") == ["git push"] and prompt.draft().suggestion == " diff"
  expect prompt.forget("git diff") == ["git diff"] and prompt.draft().suggestion == ""
}

test "forgetting lands on the first line of an older entry's scratch edit" {
  var prompt = Prompt.new(["a", "b"])
  expect after(edit prompt, [:up, :up, :insert("\n"), :insert("2"), :down]) == "b|"
  expect prompt.forget_shown() == ["b"]
  expect after(edit prompt, []) == "a|\n2" and prompt.view().mode == :edited_entry
}
