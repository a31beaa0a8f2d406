// Whatever a full history has been through, each key that scans it should take less than twice as
// long as with the same entries freshly loaded. This tries random entries of several shapes, which
// arrive at the draft or during browses. It takes over a minute, so it's run by hand.

import random
import recall { Key, Options, Prompt }
import /test/timing { check_speed, keeps_up, time_of }

const limit = 1_000_000

// A stem is what every entry begins with.
table Shape | stem: Str        | max_padding: Int | repeat_percent: Int {
  short     | "ls "            | 0                | 30
  alike     | "git log "       | 0                | 10
  mixed     | "git commit -m " | 60               | 50
  long      | "echo "          | 300              | 30
}

fn drawn(shape: Shape, n: Int, edit rng: random.Rng) -> Text {
  number = if rng.below(100) < shape.repeat_percent { n - rng.below(limit) } else { n }
  "{shape.stem}{number}" + "x".repeat((number * 7919).floor_mod(shape.max_padding + 1))
}

fn after_long_use(shape: Shape, browses: Bool) -> Prompt {
  var rng = random.new(1)
  past = List.filled_by(limit, n => drawn(shape, n, edit rng))
  var prompt = Prompt.new(past, Options { max_entries: limit })
  for n in limit..8 * limit {
    if browses and rng.below(1000) == 0 {
      for key in [Key.cancel, :up] { prompt.press(key) }
    }

    prompt.receive(drawn(shape, n, edit rng))
  }

  for key in [Key.cancel, :left] { prompt.press(key) }
  prompt
}

// Times the last of the keys, and then goes back to an empty draft.
fn time_of_last(edit prompt: Prompt, keys: [Key]) -> Duration {
  for key in keys[..keys.size - 1] { prompt.press(key) }
  took = time_of(() => prompt.press(keys[keys.size - 1]))
  prompt.press(:cancel)
  prompt.set_text("", 0) catch _ { panic("an empty text has room for a caret") }
  took
}

fn main() {
  var slow_steps = List<Text>()
  for shape in Shape.all {
    unlike = Key.insert("z")
    alike = Key.insert("{shape.stem}z")
    scans: List<(Text, List<Key>)> = [
      ("typing", [unlike]),
      ("typing after the stem", [alike]),
      ("up", [unlike, :up]),
      ("up after the stem", [alike, :up]),
      ("searching", [:search, unlike]),
    ]

    for browses in [false, true] {
      var used = after_long_use(shape, browses)
      var fresh = Prompt.new(used.entries())
      for (name, keys) in scans {
        step = "{shape.name}, {if browses { "in browses" } else { "at the draft" }}, {name}"
        if not keeps_up(step, edit used, edit fresh, (edit p) => time_of_last(edit p, keys)) {
          slow_steps.push(step)
        }
      }
    }
  }

  check_speed(slow_steps.join("; "), slow_steps.is_empty())
}
