// The stored entries, kept so that storing one never shifts a browse.
//
// A browse or a search reads `history` by position, so that has to hold still. A new entry waits in
// `arrivals`, and an old one that's dropped to make room stays at the history's start, where
// `dropped` counts it. With a limit of 3, after "d" has arrived:
//
//     history   a b c      what a browse reads, of which "a" is dropped
//     arrivals        d
//     entries     b c d    what's stored
//
// `catch_up` ends the wait, and makes the history the stored entries again. Only forgetting changes
// the history before that.

import ./history { History }
import ./pattern { Pattern }
import ./recall { EntryCount }
import ./spares { Spares }

pub type Store {
  pub readonly limit: EntryCount?,
  pub readonly history: History = History.new(),
  pub readonly arrivals: Deque<Text> = Deque(),
  pub readonly dropped: Size = 0,
  // Every entry is copied in by way of these, so that a full history stays quick to scan.
  spares: Spares = Spares.new(),
}
  claim @dropped <= @history.size()

  // The history has its dropped entries too, so all that's held is at most twice the limit.
  claim if @limit is some(limit) {
    @history.size() - @dropped + @arrivals.size <= limit and @history.size() <= limit
  } else {
    @dropped == 0
  }

// The newest of these entries, as many as the limit allows.
pub spec fn newest(entries: [Text], limit: EntryCount?) -> [Text] {
  entries[max(entries.size - (limit else entries.size), 0)..]
}

fn is_within(count: Int, limit: EntryCount?) -> Bool { count <= (limit else return true) }

pub fn Store.new(past: [Text], limit: EntryCount?) -> Store {
  claim result.stored() == newest(past.filter(entry => not entry.is_blank()), limit)

  var history = History.new(), spares = Spares.new()
  for at, entry in past {
    invariant history.entries() == newest(past[..at].filter(text => not text.is_blank()), limit)

    if not entry.is_blank() { history.add(spares.copy_of(entry)) }
    if not is_within(history.size(), limit) { history.remove_oldest(1, edit spares) }
  }

  Store { limit, history, spares }
}

pub spec fn Store.stored(self) -> [Text] { @history.entries()[@dropped..] + @arrivals.items() }

pub spec fn Store.dropped_entries(self) -> [Text] { @history.entries()[..@dropped] }

pub fn Store.entries(self) -> List<Text> {
  claim result == @stored()

  @history.entries_from(@dropped) + @arrivals.into_list()
}

pub fn Store.has_dropped_entries(self) -> Bool { @dropped > 0 }

// Whether the history has this entry, and all of its copies there were dropped.
pub fn Store.is_dropped(self, entry: Str) -> Bool {
  @history.has(entry) and @history.position_of(entry) < @dropped
}

// Stores the entry, and drops the oldest if that's one too many.
pub fn Store.add(edit self, entry: Str) {
  claim @stored() == newest((old self).stored() + [entry], @limit)

  is_full = not is_within(@history.size() - @dropped + @arrivals.size + 1, @limit)
  @arrivals.push_back(@spares.copy_of(entry))
  if not is_full { return }

  if @dropped < @history.size() {
    @dropped += 1
  } else {
    // The oldest entry is an arrival, which no browse can see, so it's freed at once. It doesn't go
    // to the spares, which are for the memory that the history's index frees out of order. Arrivals
    // aren't indexed yet, and are freed in the order that they came.
    @arrivals.pop_front()
  }
}

// Removes the entries that match, even dropped ones, and returns those that were stored, from
// oldest to newest.
pub fn Store.remove(edit self, pattern: Pattern) -> List<Text> {
  spec before = (old @history).entries()
  spec unstored = before[..old @dropped]
  spec stored = before[old @dropped..]

  claim @stored() == (old self).stored().filter(entry => not pattern.matches(entry))
  claim result == (old self).stored().filter(entry => pattern.matches(entry))
  claim @history.entries() == before.filter(entry => not pattern.matches(entry))
  claim @dropped == unstored.filter(entry => not pattern.matches(entry)).size
  claim @history.entries()[@dropped..] == stored.filter(entry => not pattern.matches(entry))

  prove before == unstored + stored
  prove before.filter(entry => pattern.matches(entry))
    == unstored.filter(entry => pattern.matches(entry))
      + stored.filter(entry => pattern.matches(entry))
  prove before.filter(entry => not pattern.matches(entry))
    == unstored.filter(entry => not pattern.matches(entry))
      + stored.filter(entry => not pattern.matches(entry))
  dropped_matches = @history.count_older(@dropped, entry => pattern.matches(entry))
  var removed = @history.remove(pattern)
  removed.remove_range(0, dropped_matches)
  @dropped -= dropped_matches
  removed.append(pattern.remove_from(edit @arrivals))
  removed
}

// Returns the dropped entries that match.
pub fn Store.dropped_where(self, matches: pure fn(Str) -> Bool) -> List<Text> {
  claim result == @dropped_entries().filter(entry => matches(entry))

  var found = List<Text>()
  for position in 0..@dropped {
    entry = @history.entry_at(position)
    if matches(entry) { found.push(entry) }
  }

  found
}

// Brings the history up to date with what has arrived and what has been dropped.
pub fn Store.catch_up(edit self) {
  claim @history.entries() == (old self).stored() and @arrivals.is_empty() and @dropped == 0

  @history.remove_oldest(replace(edit @dropped, 0), edit @spares)
  arrivals = replace(edit @arrivals, Deque()).into_list()
  for at, entry in take arrivals {
    invariant @history.entries()
      == (old @history).entries()[old @dropped..] + (old @arrivals).items()[..at]

    @history.add(entry)
  }
}
