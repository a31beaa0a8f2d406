import recall { BadCaret, Prompt }
import ./helpers { after }

test "set_text changes the draft or the entry, whichever is shown" {
  var prompt = Prompt.new(["añb"])
  prompt.set_text("añ draft", 3)
  expect after(edit prompt, [:up]) == "añb|"
  prompt.set_text("other", 1)
  expect after(edit prompt, [:down]) == "añ| draft"
  expect after(edit prompt, [:up]) == "other|" and prompt.entries() == ["añb"]
}

test "set_text refuses a caret that's outside the text or inside a character" {
  var prompt = Prompt.new([])
  caret = each(-1, 2, 4, Int.max_value())
  expect prompt.set_text("añ", caret) fails BadCaret { .. }
  expect after(edit prompt, []) == "|"
}

test "a refused caret is named in its failure's message" {
  expect "{BadCaret { caret: 2 }}" == "byte 2 isn't a place in the text where a caret can be"
}

test "setting the text that's already shown keeps the caret's column" {
  var prompt = Prompt.new([])
  _ = after(edit prompt, [:insert("abc\n\nde"), :up])
  prompt.set_text("abc\n\nde", 4)
  expect after(edit prompt, [:up]) == "ab|c\n\nde"
}

test "setting only the caret keeps the suggestion, and doesn't bring back a dismissed one" {
  var prompt = Prompt.new(["make"])
  prompt.press(:insert("m"))
  for caret in [0, 1] { prompt.set_text("m", caret) }
  expect after(edit prompt, []) == "m|[ake]"
  prompt.press(:cancel)
  for caret in [0, 1] { prompt.set_text("m", caret) }
  expect after(edit prompt, []) == "m|"
}
