// Keeps the memory of dropped entries, for the entries that take their places.
//
// A key that scans the history is several times quicker if the texts lie in memory in their order,
// as they do after loading. Memory that's freed comes back in any order, which would slowly shuffle
// a full history. Spares come back in the order that they were dropped.

// Room is given in whole steps of this many bytes, so that texts of about one size can share it.
const step = 16

// A longer text is about as quick to scan wherever it lies, so it isn't kept.
const max_steps = 32

// Spares of one size pile up when a browse ends, or when entries of that size get rarer.
const max_bytes_of_a_size = 1_000_000

type Spare = Text where it.is_empty()

pub type Spares { by_steps: List<Deque<Spare>> = [] }

pub fn Spares.new() -> Spares { Spares {} }

pub fn Spares.keep(edit self, take text: Text) {
  steps = text.size.ceil_div(step)
  if steps > max_steps { return }
  if steps >= @by_steps.size { @by_steps.grow_to(steps + 1, Deque()) }
  if @by_steps[steps].size * steps * step >= max_bytes_of_a_size { return }

  text.clear()
  @by_steps[steps].push_back(text)
}

// Copies the text into the oldest spare of its size, or else into new memory.
pub fn Spares.copy_of(edit self, text: Str) -> Text {
  claim result == text

  steps = text.size.ceil_div(step)
  var spare: Text = @take_oldest(steps) else Text()
  spare.reserve(steps * step)
  spare.add(text)
  spare
}

fn Spares.take_oldest(edit self, steps: Int) -> Spare? {
  edit alike = @by_steps.get(steps) else return none
  alike.pop_front()
}
