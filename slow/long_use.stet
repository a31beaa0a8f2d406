// Whatever a full history has been through, each key that scans it should take less than twice as
// long as with the same entries freshly loaded. This tries random entries of several shapes, which
// arrive at the draft or during browses. It takes over a minute, so it's run by hand.

import random
import recall { Key, Options, Prompt }

const limit = 1_000_000

data TooSlow { steps: List<Text> }

// A stem is what every entry begins with.
table Shape | stem: Str        | max_padding: Int | repeat_percent: Int {
  short     | "ls "            | 0                | 30
  alike     | "git log "       | 0                | 10
  mixed     | "git commit -m " | 60               | 50
  long      | "echo "          | 300              | 30
}

fn drawn(shape: Shape, n: Int, edit rng: random.Rng) -> Text {
  number = if rng.below(100) < shape.repeat_percent { n - rng.below(limit) } else { n }
  "{shape.stem}{number}" + "x".repeat((number * 7919).floor_mod(shape.max_padding + 1))
}

fn after_long_use(shape: Shape, browses: Bool) -> Prompt {
  var rng = random.new(1)
  past = List.filled_by(limit, n => drawn(shape, n, edit rng))
  var prompt = Prompt.new(past, Options { max_entries: limit })
  for n in limit..8 * limit {
    if browses and rng.below(1000) == 0 {
      for key in [Key.cancel, :up] { prompt.press(key) }
    }

    prompt.receive(drawn(shape, n, edit rng))
  }

  for key in [Key.cancel, :left] { prompt.press(key) }
  prompt
}

// Times the last of the keys, and then goes back to an empty draft.
fn time_of_last(edit prompt: Prompt, keys: [Key]) -> Duration {
  for key in keys[..keys.size - 1] { prompt.press(key) }
  began = Clock.monotonic()
  prompt.press(keys[keys.size - 1])
  took = Clock.monotonic() - began
  prompt.press(:cancel)
  prompt.set_text("", 0) catch _ { panic("an empty text has room for a caret") }
  took
}

// The two take turns, so that a busy machine slows both, and there are up to five tries.
fn keeps_up(step: Str, edit used: Prompt, edit fresh: Prompt, keys: [Key]) -> Bool {
  for _ in 0..5 {
    times = List.filled_by(9, _ => (time_of_last(edit used, keys), time_of_last(edit fresh, keys)))
    after_use = times.map(pair => pair.0).sorted()[4]
    after_loading = times.map(pair => pair.1).sorted()[4]
    Console.print("{step}: {after_use.micros()} µs, and {after_loading.micros()} µs when fresh")
    if after_use < after_loading * 2 { return true }
  }

  false
}

fn main() {
  var steps = List<Text>()
  for shape in Shape.all {
    unlike = Key.insert("z")
    alike = Key.insert("{shape.stem}z")
    scans: List<(Text, List<Key>)> = [
      ("typing", [unlike]),
      ("typing after the stem", [alike]),
      ("up", [unlike, :up]),
      ("up after the stem", [alike, :up]),
      ("searching", [:search, unlike]),
    ]

    for browses in [false, true] {
      var used = after_long_use(shape, browses)
      var fresh = Prompt.new(used.entries())
      for (name, keys) in scans {
        step = "{shape.name}, {if browses { "in browses" } else { "at the draft" }}, {name}"
        if not keeps_up(step, edit used, edit fresh, keys) { steps.push(step) }
      }
    }
  }

  if not steps.is_empty() { fail TooSlow { steps } }
}
