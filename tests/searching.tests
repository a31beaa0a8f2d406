import recall { Key, Prompt, SearchStatus, Span }
import ./helpers { after }

fn found(prompt: Prompt) -> Text? {
  view = prompt.view()
  :search(status) = view.mode else panic("a search is open")
  status.found.map(span => Text() + view.text[span.start..span.end])
}

test "a search finds the newest entry that contains the query" {
  var prompt = Prompt.new(["make test", "ls", "go test ./a"])
  expect after(edit prompt, [:search]) == "|" and found(prompt) is none
  expect after(edit prompt, [:insert("te")]) == "go |test ./a"
  expect prompt.view().mode
    == :search(SearchStatus { query: "te", found: Span { start: 3, end: 5 } })
}

test "a search steps through its matches, skips repeats and stops at both ends" {
  var prompt = Prompt.new(["a1", "a2", "b", "a3", "a2"])
  older = each(Key.search, Key.up)
  expect after(edit prompt, [:search, :insert("a"), :down]) == "|a2"
  expect after(edit prompt, [older]) == "|a3"
  expect after(edit prompt, [older, older]) == "|a1"
  expect after(edit prompt, [:down]) == "|a3"
}

test "a changed query starts again from the newest entry" {
  var prompt = Prompt.new(["ab 1", "ab 2", "ac"])
  expect after(edit prompt, [:search, :insert("a"), :up, :up, :insert("b")]) == "|ab 2"
  expect after(edit prompt, [:insert("x")]) == "|" and found(prompt) is none
  expect after(edit prompt, [:backspace, :backspace]) == "|ac"
  expect after(edit prompt, [:delete_word]) == "|" and found(prompt) is none
}

test "an empty paste leaves a search on the match that it had reached" {
  var prompt = Prompt.new(["rm a.log", "rm b.log"])
  expect after(edit prompt, [:search, :insert("rm"), :up, :insert("")]) == "|rm a.log"
  expect prompt.submit() == "rm a.log"
}

test "a search ignores case, even where the two cases differ in size" {
  var prompt = Prompt.new(["5\u{212a} Ⱥ GRÜN!"])
  expect after(edit prompt, [:search, :insert("ⱥ grün")]) == "5\u{212a} |Ⱥ GRÜN!"
  expect found(prompt) == "Ⱥ GRÜN"
}

test "a match that begins inside a grapheme has the caret before that grapheme" {
  (before, query) = each(("\r", "\n"), ("e", "\u{301}"), ("👩\u{200d}", "🚀"))
  var prompt = Prompt.new(["a{before}{query}b"])
  expect after(edit prompt, [:search, :insert(query)]) == "a|{before}{query}b"
  expect found(prompt) == query
  expect after(edit prompt, [:delete]) == "a|b"
}

test "canceling a search goes back to where it began" {
  var prompt = Prompt.new(["other", "one"])
  expect after(edit prompt, [:insert("on"), :search, :insert("th"), :cancel]) == "on|[e]"
  expect after(edit prompt, [:up, :insert("!"), :left, :search, :insert("th"), :cancel]) == "one|!"
  expect after(edit prompt, [:down]) == "on|[e]"
}

test "browsing goes on from a match, unfiltered, and down to the draft" {
  var prompt = Prompt.new(["one", "two", "three"])
  expect after(edit prompt, [:insert("x"), :search, :insert("w"), :accept]) == "t|wo"
  expect prompt.view().mode == :entry
  expect after(edit prompt, [:up]) == "one|"
  expect after(edit prompt, [:down, :down]) == "three|"
  expect after(edit prompt, [:down]) == "x|"
}

test "another key takes the match, and then acts on it" {
  var prompt = Prompt.new(["one two"])
  expect after(edit prompt, [:search, :insert("tw"), :end, :insert("!")]) == "one two!|"
  expect prompt.entries() == ["one two"]
}

test "a search that found nothing can't edit or send the draft" {
  var prompt = Prompt.new(["one"])
  _ = after(edit prompt, [:insert("draft"), :home])
  expect after(edit prompt, [:search, :insert("z"), :up, :down, :delete]) == "|draft"
  expect prompt.view().mode == :draft
  _ = after(edit prompt, [:search, :insert("z")])
  expect prompt.submit() is none and prompt.entries() == ["one"]
  expect after(edit prompt, []) == "|draft" and prompt.view().mode == :draft
}

test "sending a match gives the draft back" {
  var prompt = Prompt.new(["one"])
  _ = after(edit prompt, [:insert("draft"), :search, :insert("n")])
  expect prompt.submit() == "one" and after(edit prompt, []) == "draft|"
}

test "a search sees scratch edits" {
  var prompt = Prompt.new(["cat", "dog"])
  expect after(edit prompt, [:up, :delete_word, :insert("fox"), :cancel]) == "|"
  expect after(edit prompt, [:search, :insert("o")]) == "f|ox"
  expect after(edit prompt, [:revert]) == "dog|"
}

test "an arrival doesn't shift a search" {
  var prompt = Prompt.new(["ab old"])
  _ = after(edit prompt, [:search, :insert("a")])
  prompt.receive("ab new")
  expect after(edit prompt, [:insert("b"), :down]) == "|ab old"
  expect after(edit prompt, [:cancel, :search, :insert("ab")]) == "|ab new"
}

test "set_text takes the match, unless it changes nothing" {
  var prompt = Prompt.new(["one"])
  _ = after(edit prompt, [:insert("draft"), :search, :insert("n")])
  prompt.set_text("one", 1)
  expect found(prompt) == "n"
  prompt.set_text("ones", 4)
  expect prompt.view().mode == :edited_entry and after(edit prompt, [:down]) == "draft|"
}

test "a search from the draft shows a recalled entry only once it has found one" {
  var prompt = Prompt.new(["one"])
  prompt.press(:search)
  expect not prompt.view().is_recalled()
  prompt.press(:insert("n"))
  expect prompt.view().is_recalled()
}

test "an entry that's still shown under a search counts as recalled" {
  var prompt = Prompt.new(["one"])
  expect after(edit prompt, [:up, :search, :insert(each("", "z"))]) == "one|"
  expect prompt.view().is_recalled()
}

test "a search doesn't take I for the capital of a dotless ı" {
  var prompt = Prompt.new(["kapı"])
  _ = after(edit prompt, [:search, :insert("KAP")])
  expect prompt.view().mode
    == :search(SearchStatus { query: "KAP", found: Span { start: 0, end: 3 } })
  prompt.press(:insert("I"))
  expect prompt.view().mode == :search(SearchStatus { query: "KAPI", found: none })
  _ = after(edit prompt, [:backspace, :insert("ı")])
  expect prompt.view().mode
    == :search(SearchStatus { query: "KAPı", found: Span { start: 0, end: 5 } })
}
