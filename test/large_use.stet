// Times keys in a full history of a million after long use, and with the same entries freshly
// loaded. Each should take less than twice as long after use.

import recall { Options, Prompt }
import ./timing { check_speed, keeps_up, time_of }

const limit = 1_000_000

// Every third entry takes an earlier number, which mostly makes it a repeat.
fn numbered(n: Int) -> Text { "echo {if n % 3 == 0 { n - n * 7919 % limit } else { n }}" }

fn time_to_type(edit prompt: Prompt) -> Duration {
  took = time_of(() => prompt.press(:insert("z")))
  prompt.press(:backspace)
  took
}

fn check_typing(step: Str, edit used: Prompt, edit fresh: Prompt) {
  check_speed(step, keeps_up(step, edit used, edit fresh, time_to_type))
}

fn main() {
  past = List.filled_by(limit, n => numbered(n))
  var used = Prompt.new(past, Options { max_entries: limit })
  for arrivals in 1..=20 * limit {
    used.receive(numbered(limit - 1 + arrivals))
    if arrivals != 5 * limit and arrivals != 20 * limit { continue }

    used.press(:left)
    var fresh = Prompt.new(used.entries())
    check_typing("typing after {arrivals} arrivals", edit used, edit fresh)
    used.press(:search)
    fresh.press(:search)
    check_typing("searching after {arrivals} arrivals", edit used, edit fresh)
    used.press(:cancel)
  }
}
