// Forgets from a million entries, in each state that makes for more work, and prints how long it
// took. In a native build, with entries of up to 20 bytes, each should be under half a second,
// apart from looking for a search's next match. Only forgetting nearly half is held to that here,
// since the slowest leave too little room for a slow or busy machine.

import recall { Key, Prompt }
import ./timing { check_answer, check_speed, passes_in_five_tries, timed }

const entry_count = 1_000_000

data Outcome { prompt: Prompt, forgotten: List<Text>, took: Duration }

fn forget_in_a_copy(step: Str, start: Prompt, forget: fn(edit Prompt) -> List<Text>) -> Outcome {
  var prompt = copy start, forgotten = List<Text>()
  took = timed(step, () => { forgotten = forget(edit prompt) })
  Outcome { prompt, forgotten, took }
}

fn check(step: Str, start: Prompt, part: Str, count: Int, expected: Str) {
  outcome = forget_in_a_copy(step, start, (edit prompt) => prompt.forget_containing(part))
  view = outcome.prompt.view()
  check_answer(step, outcome.forgotten.size == count and view.text + view.suggestion == expected)
}

fn numbered(n: Int, min_size: Int) -> Text { "echo {n}".pad_end(min_size, 'x') }

fn check_nearly_half(size: Int) {
  step = "nearly half, padded to {size} bytes"
  start = prompt_after(List.filled_by(entry_count, n => numbered(n, size)), [:up])
  is_quick_enough = passes_in_five_tries(() => {
    outcome = forget_in_a_copy(step, start, (edit prompt) => prompt.forget_containing("9"))
    is_right = outcome.forgotten.size == 468_559
      and outcome.forgotten.first() == numbered(999_999, size)
      and outcome.forgotten.last() == numbered(9, size)
      and outcome.prompt.view().text == numbered(888_888, size)
      and outcome.prompt.entries().size == 531_441
    check_answer(step, is_right)
    outcome.took < 500ms
  })

  check_speed(step, is_quick_enough)
}

fn best_time_for_all(size: Int) -> Duration {
  start = Prompt.new(List.filled_by(entry_count / 50, n => numbered(n, size)))
  step = "all of a fiftieth as many, at {size} bytes"
  times = List.filled_by(
    3,
    _ => forget_in_a_copy(step, start, (edit prompt) => prompt.forget_containing("echo")).took,
  )
  times.sorted()[0]
}

// With longer entries, the time grows no faster than their total size.
fn check_growth() {
  short = best_time_for_all(20)
  for factor in [25, 250] {
    check_speed("entries {factor} times as long", best_time_for_all(20 * factor) <= short * factor)
  }
}

fn check_one_entry(start: Prompt) {
  shown = forget_in_a_copy("what's shown", start, (edit prompt) => prompt.forget_shown()).forgotten
  oldest = forget_in_a_copy("the oldest", start, (edit prompt) => prompt.forget("echo 0")).forgotten
  check_answer("one entry", shown == ["echo 999999"] and oldest == ["echo 0"])
}

fn prompt_after(past: [Text], keys: [Key]) -> Prompt {
  var prompt = Prompt.new(past)
  for key in keys { prompt.press(key) }
  prompt
}

fn main() {
  check_nearly_half(0)
  check_nearly_half(20)
  check_growth()

  past = List.filled_by(entry_count, n => "echo {n}")
  browsing = prompt_after(past, [:up])
  check_one_entry(browsing)
  check("none", browsing, "zebra", 0, "echo 999999")
  check("all", browsing, "echo", entry_count, "")

  searching = prompt_after(past, [:search, :insert("O 555555")])
  check("a search's only match", searching, "555555", 1, "")

  var edited = Prompt.new(past)
  for _ in past {
    edited.press(:up)
    edited.press(:insert("!"))
  }

  check("all, each with a scratch edit", edited, "echo", entry_count, "")

  var waiting = prompt_after(["echo!"], [:insert("e")])
  for entry in past { waiting.receive(entry) }
  check("a million arrivals", waiting, "echo", entry_count + 1, "e")
  check("a suggestion, with a million arrivals to choose from", waiting, "!", 1, "echo 999999")
}
