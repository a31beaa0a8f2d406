// What forgetting tells the program, which has to erase those texts from what it has saved.

import recall { Prompt }
import ./helpers { after, limited, send }

test "the report has each text once, newest first by its newest copy, counting arrivals" {
  var prompt = Prompt.new(["x1", "x2", "x3", "x2", "y"])
  prompt.press(:up)
  for entry in ["x4", "x1", "x4"] { prompt.receive(entry) }
  expect prompt.forget_containing("x") == ["x4", "x1", "x2", "x3"] and prompt.entries() == ["y"]
}

test "forgetting makes room, and reports only what's still stored" {
  var prompt = limited(3, ["a", "b", "c", "d"])
  expect prompt.forget("a") == []
  expect prompt.forget("c") == ["c"] and prompt.entries() == ["b", "d"]
  expect send(edit prompt, "e") == "e" and prompt.entries() == ["b", "d", "e"]
}

test "forgetting what's shown reports a dropped entry's stored text, without its scratch edit" {
  var prompt = limited(2, ["login TOKEN", "make"])
  _ = after(edit prompt, [:up, :up])
  if each(true, false) { prompt.press(:insert("!")) }
  prompt.receive("pwd")
  expect prompt.forget_shown() == ["login TOKEN"] and after(edit prompt, []) == "make|"
  expect prompt.entries() == ["make", "pwd"]
}

test "forgetting what's shown reports a search's dropped match, and then nothing" {
  var prompt = limited(2, ["login TOKEN", "make"])
  prompt.press(:up)
  prompt.receive("pwd")
  expect after(edit prompt, [:search, :insert("token")]) == "login |TOKEN"
  expect prompt.forget_shown() == ["login TOKEN"]
  expect prompt.view().mode is :search(status) and status.found is none
  expect prompt.forget_shown() == []
}

test "forgetting what's shown reports the suggestion's dropped entry" {
  var prompt = limited(2, ["login TOKEN", "make"])
  expect after(edit prompt, [:insert("l")]) == "l|[ogin TOKEN]"
  prompt.receive("pwd")
  if each(true, false) { expect after(edit prompt, [:left, :end]) == "l|[ogin TOKEN]" }
  expect prompt.forget_shown() == ["login TOKEN"] and after(edit prompt, []) == "l|"
}

test "forgetting what's shown reports a dropped entry just once, if it has arrived again" {
  var prompt = limited(2, ["login TOKEN", "make"])
  _ = after(edit prompt, [:up, :up])
  prompt.receive("pwd")
  prompt.receive("login TOKEN")
  expect prompt.forget_shown() == ["login TOKEN"] and after(edit prompt, []) == "make|"
  expect prompt.entries() == ["pwd"]
}

test "the other two ways to forget take a dropped entry off the screen, and don't report it" {
  var prompt = limited(2, ["login TOKEN", "make"])
  _ = after(edit prompt, [:up, :up])
  prompt.receive("pwd")
  report = if each(true, false) {
    prompt.forget("login TOKEN")
  } else {
    prompt.forget_containing("TOKEN")
  }

  expect report == [] and after(edit prompt, []) == "make|"
}

test "of a dropped entry and a stored one, both are forgotten and the stored one is reported" {
  var prompt = limited(3, ["x1", "y", "x2"])
  prompt.press(:up)
  prompt.receive("z")
  expect prompt.forget_containing("x") == ["x2"]
  expect after(edit prompt, []) == "y|" and prompt.entries() == ["y", "z"]
  expect after(edit prompt, [:up]) == "y|"
  expect after(edit prompt, [:down]) == "|" and prompt.view().mode == :draft
  expect after(edit prompt, [:up]) == "z|"
}
