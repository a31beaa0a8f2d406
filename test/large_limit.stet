// Runs a full history with a limit of a million, and prints how long each step took. A drop that
// moved or renumbered the other entries would never finish.

import recall { Options, Prompt }

const limit = 1_000_000

data WrongAnswer { step: Text }
data TooSlow {}

fn timed(step: Str, work: fn() -> Bool) -> Duration {
  began = Clock.monotonic()
  is_right = work()
  took = Clock.monotonic() - began
  Console.print("{step}: {took.micros()} µs")
  if not is_right { fail WrongAnswer { step } }
  took
}

fn check_entries(prompt: Prompt, oldest: Str, newest: Str) {
  entries = prompt.entries()
  is_right = entries.size == limit and entries.first() == oldest and entries.last() == newest
  if not is_right { fail WrongAnswer { step: "the entries up to {newest}" } }
}

fn receive_and_recall(edit prompt: Prompt) -> Bool {
  for n in 0..100_000 {
    prompt.receive("new {n}")
    prompt.press(:up)
    if prompt.view().text != "new {n}" { return false }
    prompt.press(:down)
  }

  true
}

// A busy machine can stall any one try, so there are up to five.
fn check_receiving(full: Prompt) {
  for _ in 0..5 {
    var prompt = copy full
    took = timed("receive and recall 100,000", () => receive_and_recall(edit prompt))
    check_entries(prompt, "echo 100000", "new 99999")
    if took < 2s { return }
  }

  fail TooSlow {}
}

fn check_sending(take prompt: Prompt) {
  _ = timed("send 100,000", () => {
    for n in 0..100_000 {
      prompt.press(:up)
      prompt.set_text("sent {n}", 0) catch _ { return false }
      if prompt.submit() != "sent {n}" { return false }
    }

    true
  })

  check_entries(prompt, "echo 100000", "sent 99999")
}

// Every entry of the browse is dropped, and so are as many arrivals.
fn check_a_long_browse(take prompt: Prompt) {
  prompt.press(:up)
  _ = timed("receive two million in a browse", () => {
    for n in 0..2 * limit { prompt.receive("new {n}") }
    prompt.view().text == "echo 999999"
  })

  check_entries(prompt, "new 1000000", "new 1999999")
  var forgetful = copy prompt
  _ = timed("forget them and the dropped", () => forgetful.forget_containing("e").size == limit)
  _ = timed("the first key after that browse", () => {
    prompt.press(:cancel)
    prompt.press(:up)
    prompt.view().text == "new 1999999"
  })

  check_entries(prompt, "new 1000000", "new 1999999")
}

fn main() {
  past = List.filled_by(2 * limit, n => "echo {n - limit}")
  var full = Prompt.new([])
  _ = timed("load the newer half of two million", () => {
    full = Prompt.new(past, Options { max_entries: limit })
    true
  })

  check_entries(full, "echo 0", "echo 999999")
  check_receiving(full)
  check_sending(full)
  check_a_long_browse(full)
}
