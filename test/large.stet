// Runs each kind of call on a history of a million entries, and on a draft of a megabyte, and
// prints how long it took. A call that was quadratic in either would never finish.

import recall { Key, Prompt }
import ./timing { check_answer, timed }

const entry_count = 1_000_000

fn check(edit prompt: Prompt, step: Str, keys: [Key], expected: Str) {
  _ = timed(step, () => {
    for key in keys { prompt.press(key) }
  })

  view = prompt.view()
  check_answer(step, view.text + view.suggestion == expected)
}

// Every other entry is a repeat.
fn numbered(n: Int) -> Text {
  if n % 2 == 0 { "git commit -m 'Fix ticket {n}.'" } else { "git status" }
}

fn main() {
  past = List.filled_by(entry_count, n => numbered(n))
  var prompt = Prompt.new([])
  _ = timed("load", () => { prompt = Prompt.new(past) })
  check(edit prompt, "suggest the newest", [:insert("git")], "git status")
  check(edit prompt, "suggest nothing", [:insert("!")], "git!")
  check(edit prompt, "up past every repeat", [:backspace, :insert(" s"), :up, :up], "git status")
  check(edit prompt, "start a search", [:cancel, :home, :search], "git s")
  check(edit prompt, "search for the oldest", [:insert("TICKET 0.")], numbered(0))
  check(edit prompt, "edit it", [:end, :insert("!")], numbered(0) + "!")
  check(edit prompt, "search for nothing", [:search, :insert("zebra")], numbered(0) + "!")
  _ = timed("receive a million", () => {
    for entry in past { prompt.receive(entry) }
  })

  check(
    edit prompt,
    "down through all",
    [:cancel] + List.filled(entry_count / 2 + 1, Key.down),
    "git s",
  )
  check(edit prompt, "admit the arrivals", [:up], "git status")
  check(edit prompt, "up through all", List.filled(entry_count / 2, Key.up), numbered(0) + "!")

  line = "é🇳🇴".repeat(50_000)
  draft = "{line}\n{line}"
  prompt = Prompt.new([])
  check(edit prompt, "paste a megabyte", [:insert(draft)], draft)
  check(edit prompt, "move through it", [:up, :up, :left, :down, :word_left, :right], draft)

  // Finding where a grapheme begins scans back over all of such a run.
  for run in ["🇳🇴".repeat(125_000), "e" + "\u{301}".repeat(500_000)] {
    prompt = Prompt.new(["{run}!"])
    keys: List<Key> = [:search, :insert("!"), :left, :right, :word_left, :word_right]
    check(edit prompt, "move through a megabyte of flags or accents", keys, "{run}!")
  }
}
