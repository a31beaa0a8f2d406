// Says which entries to forget, by their stored text.

pub type Pattern = exactly(Text) | containing(Text)

// Case matters. A blank text isn't looked for, since nearly every entry would have it.
pub fn Pattern.matches(self, entry: Str) -> Bool {
  match self {
    :exactly(text) => entry == text
    :containing(part) => entry.contains(part) and not part.is_blank()
  }
}

// Removes the entries that match, and returns them in their order.
pub fn Pattern.remove_from(self, edit entries: Deque<Text>) -> List<Text> {
  claim entries.items() == (old entries).items().filter(entry => not @matches(entry))
  claim result == (old entries).items().filter(entry => @matches(entry))

  var removed = List<Text>()
  for entry in replace(edit entries, Deque()) {
    if @matches(entry) { removed.push(entry) } else { entries.push_back(entry) }
  }

  removed
}
