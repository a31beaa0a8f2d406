// What a search looks for: any part of an entry, in either case.

part proofs/folding

import unicode
import unicode/forms
import ./recall { Span }

pub type Query { pub readonly text: Text, folded: Text }
  claim @folded == unicode.folded(@text)

// Whether the text contains the query, in either case. No text has an empty query.
pub spec fn has_query(text: [u8], query: [u8]) -> Bool {
  opaque
  query.size > 0 and unicode.folded(text).contains(unicode.folded(query))
}

// Whether just this part of the text is the query, in either case.
pub spec fn marks_query(text: [u8], span: Span, query: [u8]) -> Bool {
  opaque
  span.start <= span.end
    and text.is_boundary(span.start)
    and text.is_boundary(span.end)
    and unicode.folded(text[span.start..span.end]) == unicode.folded(query)
}

pub fn Query.new(text: Str) -> Query { Query { text, folded: unicode.fold_simple(text) } }

// An empty query matches nothing, so that opening a search doesn't yet recall an entry.
pub fn Query.matches(self, entry: Str) -> Bool {
  claim result == has_query(entry, @text)

  not @text.is_empty() and unicode.fold_simple(entry).contains(@folded)
}

// Returns the first part of the entry that matches.
pub fn Query.locate(self, entry: Str) -> Span {
  proved require has_query(entry, @text)
  claim marks_query(entry, result, @text)

  folded = unicode.fold_simple(entry)
  at = folded.find_bytes(@folded) else panic("the entry was found by this query")

  // Folding keeps the number of characters, but not the number of bytes.
  start = entry.first_chars(folded[..at].char_count()).size
  size = entry[start..].first_chars(@text.char_count()).size
  proof folding_keeps_places(entry, start, at)
  proof folding_keeps_count(@text)
  proof folding_keeps_places(entry[start..], size, @folded.size)
  Span { start, end: start + size }
}
