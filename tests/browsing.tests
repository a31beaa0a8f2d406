import recall { Options, Prompt, View }
import ./helpers { after }

test "the arrows walk the history, and stop at both ends" {
  var prompt = Prompt.new(["one", "two"])
  expect after(edit prompt, [:down]) == "|" and prompt.view().mode == :draft
  expect after(edit prompt, [:up]) == "two|" and prompt.view().mode == :entry
  expect after(edit prompt, [:up]) == "one|"
  expect after(edit prompt, [:left, :up]) == "on|e"
  expect after(edit prompt, [:down]) == "two|"
  expect after(edit prompt, [:down]) == "|" and prompt.view().mode == :draft
}

test "with no history, up leaves the draft alone" {
  var prompt = Prompt.new([])
  expect after(edit prompt, [:insert("hi"), :left, :up]) == "h|i" and prompt.view().mode == :draft
}

test "repeats and blank entries are skipped" {
  var prompt = Prompt.new(["a", "b", "", "a", " \n", "c", "c"])
  expect after(edit prompt, [:up]) == "c|"
  expect after(edit prompt, [:up]) == "a|"
  expect after(edit prompt, [:up, :up]) == "b|"
  expect prompt.entries() == ["a", "b", "a", "c", "c"]
}

test "an entry that equals the draft is skipped" {
  var prompt = Prompt.new(["ls -l", "ls"])
  expect after(edit prompt, [:insert("ls"), :up]) == "ls -l|"
  expect after(edit prompt, [:down]) == "ls|[ -l]" and prompt.view().mode == :draft
}

test "the text before the caret filters the history" {
  var prompt = Prompt.new(["git log", "go test", "git push", "ls"])
  expect after(edit prompt, [:insert("git"), :up]) == "git push|"
  expect after(edit prompt, [:up, :up]) == "git log|"
  expect after(edit prompt, [:cancel, :left, :left, :up, :up]) == "go test|"
  expect after(edit prompt, [:cancel, :home, :up]) == "ls|"
}

test "the filter can be turned off" {
  var prompt = Prompt.new(["hello"], Options { filters_by_prefix: false })
  expect after(edit prompt, [:insert("bye"), :up]) == "hello|"
}

test "up enters the history only from the first line" {
  var prompt = Prompt.new(["select 1"])
  expect after(edit prompt, [:insert("select *\n\nfrom"), :up]) == "select *\n|\nfrom"
  expect after(edit prompt, [:up]) == "sele|ct *\n\nfrom"
  expect after(edit prompt, [:up]) == "select 1|"
}

test "a draft that begins with a line break has an empty first line" {
  var prompt = Prompt.new(["old"])
  expect after(edit prompt, [:insert("\n"), :up]) == "|\n"
  expect after(edit prompt, [:up]) == "old|"
}

test "the draft comes back with its caret, and even the column that the caret was aiming for" {
  var prompt = Prompt.new(["ab 1", "ab 2"])
  expect after(edit prompt, [:insert("ab\nlonger"), :left, :up]) == "ab|\nlonger"
  expect after(edit prompt, [:up, :up, :down]) == "ab 2|"
  expect after(edit prompt, [each(:down, :cancel)]) == "ab|\nlonger"
  expect after(edit prompt, [:down]) == "ab\nlonge|r"
}

test "one arrow runs through multiline entries, and the other moves inside them" {
  var prompt = Prompt.new(["a1\na2", "b1\nb2"])
  expect after(edit prompt, [:up]) == "b1|\nb2"
  expect after(edit prompt, [:up]) == "a1|\na2"
  expect after(edit prompt, [:down]) == "a1\na2|"
  expect after(edit prompt, [:down]) == "b1\nb2|"
  expect after(edit prompt, [:up]) == "b1|\nb2"
}

test "the editing keys work in the draft" {
  var prompt = Prompt.new([])
  expect after(edit prompt, [:insert("one two three"), :delete_word, :backspace]) == "one two|"
  expect after(edit prompt, [:word_left, :delete, :right]) == "one w|o"
  expect after(edit prompt, [:home, :word_right]) == "one| wo"
  expect after(edit prompt, [:end]) == "one wo|"
}

test "the draft can be read during a browse" {
  var prompt = Prompt.new(["hello"])
  expect after(edit prompt, [:insert("he"), :up]) == "hello|"
  expect prompt.draft() == View { text: "he", caret: 2, suggestion: "llo" }
}
