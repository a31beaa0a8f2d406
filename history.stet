// The stored entries, and the steps between them. The list grows at its end, so an entry's position
// only changes when older ones are removed.

import ./pattern { Pattern }

pub type History {
  pub readonly entries: List<Text> = [],
  // Each text's last position, so that a repeat is recognized without a scan.
  last_positions: Map<Text, Size> = Map(),
}
  claim every text, position in @last_positions {
    position < @entries.size and @entries[position] == text
  }

  claim every position, text in @entries {
    @last_positions.get(text) is some(last) and position <= last
  }

pub fn History.new() -> History { History {} }

pub fn History.add(edit self, take text: Text) {
  claim @entries == old @entries + [old text]

  @last_positions[text] = @entries.size
  @entries.push(text)
}

// Removes the entries that match, and returns them from oldest to newest. The index is renumbered
// in place, since building it again would take as long as loading.
pub fn History.remove(edit self, pattern: Pattern) -> List<Text> {
  claim @entries == (old @entries).filter(entry => not pattern.matches(entry))
  claim result == (old @entries).filter(entry => pattern.matches(entry))

  var removed = List<Text>(), new_positions = List<Size>()
  for at, entry in @entries.take() {
    invariant new_positions.size == at
    invariant @entries == (old @entries)[..at].filter(text => not pattern.matches(text))
    invariant every position, moved in new_positions {
      pattern.matches((old @entries)[position]) or @entries.get(moved) == (old @entries)[position]
    }

    // No copy that's been kept is past the new position of its text's last one.
    invariant every position, text in @entries {
      @last_positions.get(text) is some(last) and (last >= at or position <= new_positions[last])
    }

    new_positions.push(@entries.size)
    if pattern.matches(entry) { removed.push(entry) } else { @entries.push(entry) }
  }

  @last_positions.retain((text, _) => not pattern.matches(text))
  renumber(edit @last_positions, new_positions)
  removed
}

fn renumber(edit positions: Map<Text, Size>, new_positions: [Size]) {
  proved require every _, position in positions { position < new_positions.size }
  claim every text, position in old positions { positions.get(text) == new_positions[position] }
  claim every text, _ in positions { (old positions).has(text) }

  for _, edit position in positions { position = new_positions[position] }
}

// Returns the position of this entry's newest copy.
pub fn History.position_of(self, entry: Str) -> Size {
  proved require @entries.has(entry)
  claim @entries.get(result) == entry and not @is_repeated(result)

  @last_positions.get(entry) else panic("the entry is stored")
}

// Whether the same text was entered again later. A walk stops only at a text's newest copy.
pub spec fn History.is_repeated(self, position: Int) -> Bool {
  any later in position + 1..@entries.size { @entries[later] == @entries[position] }
}

pub proof fn History.has_a_newest_copy_of_each(self) {
  claim every entry in @entries {
    any position, text in @entries { text == entry and not @is_repeated(position) }
  }
}

fn History.is_newest_copy(self, position: Size) -> Bool {
  proved require position < @entries.size
  claim result == not @is_repeated(position)

  @last_positions.get(@entries[position]) == position
}

// Returns the nearest position below `end` whose entry matches and isn't repeated.
pub fn History.find_older(self, end: Size, matches: pure fn(Str) -> Bool) -> Size? {
  require end <= @entries.size
  claim if result is some(found) {
    found < end and matches(@entries[found]) and not @is_repeated(found)
  }

  claim every passed in (result else -1) + 1..end {
    not matches(@entries[passed]) or @is_repeated(passed)
  }

  // A repeat is only passed once its newest copy has been, so a walk from the end passes no match.
  claim if end == @entries.size {
    every passed in (result else -1) + 1..end { not matches(@entries[passed]) }
  }

  for position in reverse 0..end {
    if matches(@entries[position]) and @is_newest_copy(position) { return position }
  }

  none
}

// Returns the nearest position above `start` whose entry matches and isn't repeated.
pub fn History.find_newer(self, start: Size, matches: pure fn(Str) -> Bool) -> Size? {
  claim if result is some(found) {
    start < found < @entries.size and matches(@entries[found]) and not @is_repeated(found)
  }

  claim every passed in start + 1..(result else @entries.size) {
    not matches(@entries[passed]) or @is_repeated(passed)
  }

  for position in start + 1..@entries.size {
    if matches(@entries[position]) and @is_newest_copy(position) { return position }
  }

  none
}

// Returns the next older position whose entry matches and isn't repeated, or else the next newer.
pub fn History.find_beside(self, from: Size, matches: pure fn(Str) -> Bool) -> Size? {
  require from <= @entries.size

  @find_older(from, matches) else @find_newer(from, matches)
}

// Whether `next` is reached no later than `other`, when the older positions are tried before the
// newer ones, and each from the nearest.
pub spec fn comes_first(from: Int, next: Int, other: Int) -> Bool {
  if other < from { other <= next < from } else { next <= other }
}
