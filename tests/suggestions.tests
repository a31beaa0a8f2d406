import recall { Options, Prompt }
import ./helpers { after }

test "the newest entry that goes on from the draft is suggested" {
  var prompt = Prompt.new(["git log", "go test", "git push", "git", "git "])
  expect after(edit prompt, [:insert("g")]) == "g|[it ]"
  expect after(edit prompt, [:insert("it")]) == "git|[ push]"
  expect after(edit prompt, [:insert(" l")]) == "git l|[og]"
  expect after(edit prompt, [:insert("x")]) == "git lx|"
  expect after(edit prompt, [:backspace]) == "git l|[og]"
}

test "a blank draft gets no suggestion" {
  var prompt = Prompt.new([" indented"])
  expect after(edit prompt, []) == "|"
  expect after(edit prompt, [:insert(" ")]) == " |"
}

test "a suggestion is accepted word by word, across lines" {
  var prompt = Prompt.new(["see you  über\nmorgen"])
  expect after(edit prompt, [:insert("s"), :word_right]) == "see|[ you  über\nmorgen]"
  expect after(edit prompt, [:word_right, :word_right]) == "see you  über|[\nmorgen]"
  expect after(edit prompt, [:word_right]) == "see you  über\nmorgen|"
}

test "accepting all of a suggestion may bring up a longer one" {
  var prompt = Prompt.new(["make test", "make"])
  expect after(edit prompt, [:insert("m"), each(:right, :accept, :word_right)]) == "make|[ test]"
}

test "away from the end there's no suggestion, and the keys only move the caret" {
  var prompt = Prompt.new(["hello"])
  expect after(edit prompt, [:insert("he"), :left, :accept]) == "h|e"
  expect after(edit prompt, [each(:right, :word_right, :end), :end]) == "he|[llo]"
}

test "a suggestion that wasn't accepted isn't sent" {
  var prompt = Prompt.new(["rm -r build"])
  expect after(edit prompt, [:insert("rm")]) == "rm|[ -r build]"
  expect prompt.submit() == "rm" and after(edit prompt, []) == "|"
}

test "a dismissed suggestion stays away until the text changes" {
  var prompt = Prompt.new(["hello"])
  expect after(edit prompt, [:insert("h"), :cancel, :right, :up, :down]) == "h|"
  expect after(edit prompt, [:insert("e")]) == "he|[llo]"
}

test "an arrival doesn't swap the suggestion, even between its words" {
  var prompt = Prompt.new(["git push origin"])
  expect after(edit prompt, [:insert("git")]) == "git|[ push origin]"
  prompt.receive("git push --force")
  expect after(edit prompt, [:word_right]) == "git push|[ origin]"
  expect after(edit prompt, [:insert(" ")]) == "git push |[--force]"
}

test "an entry gets no suggestion, and the draft's comes back with it" {
  var prompt = Prompt.new(["abc"])
  expect after(edit prompt, [:insert("a"), :up, :backspace, :right, :accept]) == "ab|"
  expect after(edit prompt, [:down]) == "a|[bc]"
}

test "text that's set is offered entries that have just arrived" {
  var prompt = Prompt.new([])
  prompt.receive("hello")
  prompt.set_text("he", 2)
  expect after(edit prompt, []) == "he|[llo]"
}

test "text that's set in a search that found nothing is offered entries that arrived during it" {
  var prompt = Prompt.new(["hello old"])
  prompt.press(:search)
  prompt.receive("hello new")
  prompt.set_text("he", 2)
  expect after(edit prompt, []) == "he|[llo new]" and prompt.view().mode == :draft
}

test "suggestions can be turned off" {
  var prompt = Prompt.new(["hello"], Options { suggests: false })
  expect after(edit prompt, [:insert("he"), :right]) == "he|"
}
