// Why a place in a folded text can be carried back to the text by counting characters.

part of query

// Cutting a text and its folded form after the same number of characters gives matching parts.
proof fn folding_keeps_places(text: [u8], at: Int, folded_at: Int) {
  spec folded = unicode.folded(text)

  require is_utf8(text), text.is_boundary(at), folded.is_boundary(folded_at)
  require text[..at].char_count() == min(folded[..folded_at].char_count(), text.char_count())

  claim unicode.folded(text[..at]) == folded[..folded_at]
  claim unicode.folded(text[at..]) == folded[folded_at..]

  folding_splits(text, at)

  // The folded first part has as many characters as `folded[..folded_at]`, so they end together.
  folding_keeps_count(text[..at])
  folding_keeps_count(text[at..])
  spec cut = unicode.folded(text[..at]).size
  count_rises(folded, cut, folded_at)
  count_rises(folded, folded_at, cut)
}

proof fn folding_splits(text: [u8], at: Int) {
  require is_utf8(text), text.is_boundary(at)
  claim unicode.folded(text) == unicode.folded(text[..at]) + unicode.folded(text[at..])

  utf8_chars_cut(text, at)
}

proof fn folding_keeps_count(text: [u8]) {
  require is_utf8(text)
  claim is_utf8(unicode.folded(text)) and unicode.folded(text).char_count() == text.char_count()

  forms.mapping_matches_utf8(:fold, text)
  each_char_folds_to_one(utf8_chars(text))

  // The steps above count decoded characters, and this ties that count to char_count.
  utf8_chars_size(unicode.folded(text))
}

proof fn each_char_folds_to_one(chars: [Int]) {
  claim forms.apply_mapping(:fold, chars).size == chars.size

  if chars.size > 0 { each_char_folds_to_one(chars[1..]) }
}

// A longer prefix has more characters, if the shorter one ends where a character begins.
proof fn count_rises(text: [u8], shorter: Int, longer: Int) {
  require text.is_boundary(shorter), 0 <= longer <= text.size
  decreases longer
  claim if shorter < longer { text[..shorter].char_count() < text[..longer].char_count() }

  if shorter < longer { count_rises(text, shorter, longer - 1) }
}
