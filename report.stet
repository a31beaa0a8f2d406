// What forgetting reports: each text once, and the newest first.

// Whether these are just the entries' texts, once each, in order of their last copies from the end.
pub spec fn is_report_of(texts: [Text], entries: [Text]) -> Bool {
  (every text in texts { entries.has(text) })
    and (every entry in entries { texts.has(entry) })
    and every at in 1..texts.size {
      (entries.find_last(texts[at]) else 0) < (entries.find_last(texts[at - 1]) else 0)
    }
}

// The texts are moved and not copied, since there may be a million.
pub fn distinct_newest_first(take entries: List<Text>) -> List<Text> {
  claim is_report_of(result, old entries)

  var texts = Set<Text>()
  while entries.pop() is some(entry) {
    spec seen = texts.keys()

    invariant entries.is_prefix_of(old entries)
    invariant every text in seen {
      (old entries).find_last(text) is some(last) and last >= entries.size
    }

    invariant every at in entries.size..(old entries).size { texts.has((old entries)[at]) }
    invariant every at in 1..seen.size {
      ((old entries).find_last(seen[at]) else 0) < ((old entries).find_last(seen[at - 1]) else 0)
    }

    texts.put(entry)
  }

  texts.into_list()
}
