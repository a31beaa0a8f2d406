fn history_of(entries: [Str]) -> History {
  var history = History.new()
  for entry in entries { history.add(entry) }
  history
}

test "a walk stops only at the newest copy of each text" {
  history = history_of(["a", "b", "a", "c", "c"])
  expect [5, 4, 2, 1].map(end => history.find_older(end, _ => true)) == [4, 2, 1, none]
  expect [1, 2, 4].map(start => history.find_newer(start, _ => true)) == [2, 4, none]
}

test "a walk passes the entries that don't match" {
  history = history_of(["git log", "ls", "git push", "pwd"])
  expect history.find_older(4, text => text.starts_with("git")) == 2
  expect history.find_newer(0, text => text.starts_with("git")) == 2
  expect history.find_older(4, text => text.starts_with("cd")) is none
}

test "an empty history has nothing to find" {
  expect History.new().find_older(0, _ => true) is none
}
