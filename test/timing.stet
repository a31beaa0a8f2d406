// What the timing scripts here and in slow/ share. It has no main, so it isn't run as a script.

import recall { Prompt }

pub data WrongAnswer { step: Text }
pub data TooSlow { step: Text }

pub fn check_answer(step: Str, is_right: Bool) {
  if not is_right { fail WrongAnswer { step } }
}

pub fn check_speed(step: Str, is_quick_enough: Bool) {
  if not is_quick_enough { fail TooSlow { step } }
}

pub fn time_of<E>(work: fn() fails E) -> Duration fails E {
  began = Clock.monotonic()
  work()
  Clock.monotonic() - began
}

// Does the work, and prints and returns how long it took.
pub fn timed<E>(step: Str, work: fn() fails E) -> Duration fails E {
  took = time_of(work)
  Console.print("{step}: {took.micros()} µs")
  took
}

// A busy machine can spoil any one try, so there are up to five.
pub fn passes_in_five_tries<E>(attempt: fn() -> Bool fails E) -> Bool fails E {
  for _ in 0..5 {
    if attempt() { return true }
  }

  false
}

// Whether a key takes less than twice as long after use as with the same entries freshly loaded, by
// the median of nine presses. The two take turns, so that a busy machine slows both.
pub fn keeps_up(
  step: Str,
  edit used: Prompt,
  edit fresh: Prompt,
  time_a_key: fn(edit Prompt) -> Duration,
) -> Bool {
  passes_in_five_tries(() => {
    times = List.filled_by(9, _ => (time_a_key(edit used), time_a_key(edit fresh)))
    after_use = times.map(pair => pair.0).sorted()[4]
    after_loading = times.map(pair => pair.1).sorted()[4]
    Console.print("{step}: {after_use.micros()} µs, and {after_loading.micros()} µs when fresh")
    after_use < after_loading * 2
  })
}
