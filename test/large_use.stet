// Times keys in a full history of a million after long use, and with the same entries freshly
// loaded. Each should take less than twice as long after use.

import recall { Options, Prompt }

const limit = 1_000_000

data TooSlow { step: Text }

// Every third entry takes an earlier number, which mostly makes it a repeat.
fn numbered(n: Int) -> Text { "echo {if n % 3 == 0 { n - n * 7919 % limit } else { n }}" }

fn time_to_type(edit prompt: Prompt) -> Duration {
  began = Clock.monotonic()
  prompt.press(:insert("z"))
  took = Clock.monotonic() - began
  prompt.press(:backspace)
  took
}

// The two take turns, so that a busy machine slows both. It can still spoil any one try, so there
// are up to five.
fn compare(step: Str, edit used: Prompt, edit fresh: Prompt) {
  for _ in 0..5 {
    times = List.filled_by(9, _ => (time_to_type(edit used), time_to_type(edit fresh)))
    after_use = times.map(pair => pair.0).sorted()[4]
    after_loading = times.map(pair => pair.1).sorted()[4]
    Console.print("{step}: {after_use.micros()} µs, and {after_loading.micros()} µs when fresh")
    if after_use < after_loading * 2 { return }
  }

  fail TooSlow { step }
}

fn main() {
  past = List.filled_by(limit, n => numbered(n))
  var used = Prompt.new(past, Options { max_entries: limit })
  for arrivals in 1..=20 * limit {
    used.receive(numbered(limit - 1 + arrivals))
    if arrivals != 5 * limit and arrivals != 20 * limit { continue }

    used.press(:left)
    var fresh = Prompt.new(used.entries())
    compare("typing after {arrivals} arrivals", edit used, edit fresh)
    used.press(:search)
    fresh.press(:search)
    compare("searching after {arrivals} arrivals", edit used, edit fresh)
    used.press(:cancel)
  }
}
