fn history_of(entries: [Str]) -> History {
  var history = History.new()
  for entry in entries { history.add(entry) }
  history
}

test "a walk stops only at the newest copy of each text" {
  history = history_of(["a", "b", "a", "c", "c"])
  expect [5, 4, 2, 1].map(end => history.find_older(end, _ => true)) == [4, 2, 1, none]
  expect [1, 2, 4].map(start => history.find_newer(start, _ => true)) == [2, 4, none]
}

test "a walk passes the entries that don't match" {
  history = history_of(["git log", "ls", "git push", "pwd"])
  expect history.find_older(4, text => text.starts_with("git")) == 2
  expect history.find_newer(0, text => text.starts_with("git")) == 2
  expect history.find_older(4, text => text.starts_with("cd")) is none
}

test "an empty history has nothing to find" {
  expect History.new().find_older(0, _ => true) is none
}

test "removing takes every copy, and a walk still stops at the newest copies of the rest" {
  var history = history_of(["x1", "a", "x2", "b", "x1", "a"])
  expect history.remove(:containing("x")) == ["x1", "x2", "x1"]
  expect history.entries_from(0) == ["a", "b", "a"]
  expect [3, 2, 1].map(end => history.find_older(end, _ => true)) == [2, 1, none]
}

test "a pattern tells upper from lower case, and a blank part matches nothing" {
  var history = history_of(["a b", "a\u{200b}b", "ab", "A"])
  expect history.remove(:containing(each("", " ", "\u{200b}", "B"))) == []
  expect history.remove(:exactly("a")) == [] and history.remove(:exactly("ab")) == ["ab"]
}

// The second start makes the serial numbers wrap around. A few entries are removed one at a time,
// and many in one pass.
test "removing the oldest leaves their newer copies, and the rest are still found" {
  texts = List.filled_by(24, n => if n % 2 == 0 { "again {n % 10}" } else { "once {n}" })
  var history = History { first_serial: each(0, u64.max_value() - 1) }
  for text in texts { history.add(text) }

  count = each(0..=24)
  var spares = Spares.new()
  history.remove_oldest(count, edit spares)
  history.add("new")
  var kept = texts[count..] + ["new"]
  if each(true, false) {
    expect history.remove(:exactly("once 7")).size == kept.count(text => text == "once 7")
    kept.retain(text => text != "once 7")
  }

  expect history.entries_from(0) == kept
  for text in texts {
    expect history.has(text) == kept.has(text)
    expect history.find_older(kept.size, entry => entry == text) == kept.find_last(text)
    if kept.has(text) { expect history.position_of(text) == kept.find_last(text) }
  }
}
