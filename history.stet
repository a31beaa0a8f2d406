// The stored entries, and the steps between them. They're added at the end, so an entry's position
// only changes when older ones are removed.

import ./pattern { Pattern }
import ./spares { Spares }

pub type History {
  queue: Deque<Text> = Deque(),
  // The serial number of each text's last copy, so that a repeat is recognized without a scan.
  last_serials: Map<Text, u64> = Map(),
  // The oldest entry's serial number. The others count on from it, and may wrap around, so removing
  // it renumbers nothing.
  first_serial: u64 = 0,
}
  claim every text, serial in @last_serials {
    @queue.items().get(Int(serial -% @first_serial)) == text
  }

  claim every position, text in @queue.items() {
    @last_serials.get(text) is some(last) and position <= last -% @first_serial
  }

pub fn History.new() -> History { History {} }

pub spec fn History.entries(self) -> [Text] { @queue.items() }

pub fn History.size(self) -> Size { @queue.size }

pub fn History.entry_at(self, position: Size) -> read Text {
  proved require position < @size()

  @queue[position]
}

pub fn History.has(self, entry: Str) -> Bool {
  claim result == @entries().has(entry)

  @last_serials.has(entry)
}

pub fn History.entries_from(self, start: Size) -> List<Text> {
  proved require start <= @size()
  claim result == @entries()[start..]

  List.filled_by(@size() - start, at => @queue[start + at])
}

pub fn History.add(edit self, take text: Text) {
  claim @entries() == (old self).entries() + [old text]

  @last_serials[text] = @first_serial +% u64(@queue.size)
  @queue.push_back(text)
}

// Removes this many entries from the start, in time that's in proportion to their number. Their
// memory goes to the spares.
pub fn History.remove_oldest(edit self, count: Size, edit spares: Spares) {
  proved require count <= @size()
  claim @entries() == (old self).entries()[count..]

  // From about here, one pass over the index is quicker than looking up each text.
  if count <= @size() / 8 {
    for _ in 0..count { spares.keep(@remove_first()) }
    return
  }

  first = @first_serial
  @last_serials.retain((_, serial) => serial -% first >= count)
  for _ in 0..count {
    spares.keep(@queue.pop_front() else panic("there are that many"))
  }

  @first_serial = first +% u64(count)
}

fn History.remove_first(edit self) -> Text {
  proved require @size() > 0
  claim @entries() == (old self).entries()[1..]

  if @is_newest_copy(0) { @last_serials.swap_remove(@queue[0]) }
  @first_serial = @first_serial +% 1
  @queue.pop_front() else panic("there's an entry")
}

// Removes the entries that match, and returns them from oldest to newest. The index is renumbered
// in place, since building it again would take as long as loading.
pub fn History.remove(edit self, pattern: Pattern) -> List<Text> {
  spec before = (old self).entries()

  claim @entries() == before.filter(entry => not pattern.matches(entry))
  claim result == before.filter(entry => pattern.matches(entry))

  entries = replace(edit @queue, Deque())
  @queue.reserve(entries.size)
  var removed = List<Text>(), new_positions = List<Size>()
  new_positions.reserve(entries.size)
  for at, entry in take entries {
    invariant new_positions.size == at
    invariant @queue.items() == before[..at].filter(text => not pattern.matches(text))
    invariant every position, moved in new_positions {
      pattern.matches(before[position]) or @queue.items().get(moved) == before[position]
    }

    // No copy that's been kept is past the new position of its text's last one.
    invariant every position, text in @queue.items() {
      @last_serials.get(text) is some(serial)
        and (serial -% @first_serial >= at
          or position <= new_positions[Int(serial -% @first_serial)])
    }

    new_positions.push(@queue.size)
    if pattern.matches(entry) { removed.push(entry) } else { @queue.push_back(entry) }
  }

  @last_serials.retain((text, _) => not pattern.matches(text))
  renumber_serials(edit @last_serials, @first_serial, new_positions)
  @first_serial = 0
  removed
}

// The new serial numbers count from 0.
fn renumber_serials(edit serials: Map<Text, u64>, first: u64, new_positions: [Size]) {
  proved require every _, serial in serials { serial -% first < new_positions.size }
  claim every text, serial in old serials {
    serials.get(text) == u64(new_positions[Int(serial -% first)])
  }

  claim every text, _ in serials { (old serials).has(text) }

  for _, edit serial in serials { serial = u64(new_positions[Int(serial -% first)]) }
}

// Returns the position of this entry's newest copy.
pub fn History.position_of(self, entry: Str) -> Size {
  proved require @entries().has(entry)
  claim @entries().get(result) == entry and not @is_repeated(result)

  Int((@last_serials.get(entry) else panic("the entry is stored")) -% @first_serial)
}

// Whether the same text was entered again later. A walk stops only at a text's newest copy.
pub spec fn History.is_repeated(self, position: Int) -> Bool {
  any later in position + 1..@size() { @entries()[later] == @entries()[position] }
}

pub proof fn History.has_a_newest_copy_of_each(self) {
  claim every entry in @entries() {
    any position, text in @entries() { text == entry and not @is_repeated(position) }
  }
}

fn History.is_newest_copy(self, position: Size) -> Bool {
  proved require position < @size()
  claim result == not @is_repeated(position)

  @last_serials.get(@queue[position]) == @first_serial +% u64(position)
}

// Returns the nearest position below `end` whose entry matches and isn't repeated.
pub fn History.find_older(self, end: Size, matches: pure fn(Str) -> Bool) -> Size? {
  require end <= @size()
  claim if result is some(found) {
    found < end and matches(@entries()[found]) and not @is_repeated(found)
  }

  claim every passed in (result else -1) + 1..end {
    not matches(@entries()[passed]) or @is_repeated(passed)
  }

  // A repeat is only passed once its newest copy has been, so a walk from the end passes no match.
  claim if end == @size() {
    every passed in (result else -1) + 1..end { not matches(@entries()[passed]) }
  }

  for position in reverse 0..end {
    if matches(@queue[position]) and @is_newest_copy(position) { return position }
  }

  none
}

// Returns the nearest position above `start` whose entry matches and isn't repeated.
pub fn History.find_newer(self, start: Size, matches: pure fn(Str) -> Bool) -> Size? {
  claim if result is some(found) {
    start < found < @size() and matches(@entries()[found]) and not @is_repeated(found)
  }

  claim every passed in start + 1..(result else @size()) {
    not matches(@entries()[passed]) or @is_repeated(passed)
  }

  for position in start + 1..@size() {
    if matches(@queue[position]) and @is_newest_copy(position) { return position }
  }

  none
}

// Returns how many of the entries below `end` match, including repeats.
pub fn History.count_older(self, end: Size, matches: pure fn(Str) -> Bool) -> Size {
  proved require end <= @size()
  claim result == @entries()[..end].filter(entry => matches(entry)).size

  var count = 0
  for position in 0..end {
    if matches(@queue[position]) { count += 1 }
  }

  count
}

// Returns the next older position whose entry matches and isn't repeated, or else the next newer.
pub fn History.find_beside(self, from: Size, matches: pure fn(Str) -> Bool) -> Size? {
  require from <= @size()

  @find_older(from, matches) else @find_newer(from, matches)
}

// Whether `next` is reached no later than `other`, when the older positions are tried before the
// newer ones, and each from the nearest.
pub spec fn comes_first(from: Int, next: Int, other: Int) -> Bool {
  if other < from { other <= next < from } else { next <= other }
}
