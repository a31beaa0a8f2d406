// Runs a full history with a limit of a million, and prints how long each step took. A drop that
// moved or renumbered the other entries would never finish.

import recall { Options, Prompt }
import ./timing { check_answer, check_speed, passes_in_five_tries, timed }

const limit = 1_000_000

fn check_entries(prompt: Prompt, oldest: Str, newest: Str) {
  entries = prompt.entries()
  is_right = entries.size == limit and entries.first() == oldest and entries.last() == newest
  check_answer("the entries up to {newest}", is_right)
}

fn receive_and_recall(edit prompt: Prompt) {
  for n in 0..100_000 {
    prompt.receive("new {n}")
    prompt.press(:up)
    check_answer("recall an arrival", prompt.view().text == "new {n}")
    prompt.press(:down)
  }
}

fn check_receiving(full: Prompt) {
  step = "receive and recall 100,000"
  is_quick_enough = passes_in_five_tries(() => {
    var prompt = copy full
    took = timed(step, () => receive_and_recall(edit prompt))
    check_entries(prompt, "echo 100000", "new 99999")
    took < 2s
  })

  check_speed(step, is_quick_enough)
}

fn check_sending(take prompt: Prompt) {
  _ = timed("send 100,000", () => {
    for n in 0..100_000 {
      prompt.press(:up)
      prompt.set_text("sent {n}", 0)
      check_answer("send an entry", prompt.submit() == "sent {n}")
    }
  })

  check_entries(prompt, "echo 100000", "sent 99999")
}

// Every entry of the browse is dropped, and so are as many arrivals.
fn check_a_long_browse(take prompt: Prompt) {
  prompt.press(:up)
  _ = timed("receive two million in a browse", () => {
    for n in 0..2 * limit { prompt.receive("new {n}") }
    check_answer("stay in the browse", prompt.view().text == "echo 999999")
  })

  check_entries(prompt, "new 1000000", "new 1999999")
  var forgetful = copy prompt
  _ = timed("forget them and the dropped", () => {
    check_answer("report the stored ones", forgetful.forget_containing("e").size == limit)
  })

  _ = timed("the first key after that browse", () => {
    prompt.press(:cancel)
    prompt.press(:up)
    check_answer("recall the last arrival", prompt.view().text == "new 1999999")
  })

  check_entries(prompt, "new 1000000", "new 1999999")
}

fn main() {
  past = List.filled_by(2 * limit, n => "echo {n - limit}")
  var full = Prompt.new([])
  _ = timed("load the newer half of two million", () => {
    full = Prompt.new(past, Options { max_entries: limit })
  })

  check_entries(full, "echo 0", "echo 999999")
  check_receiving(full)
  check_sending(full)
  check_a_long_browse(full)
}
