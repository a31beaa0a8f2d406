# Notes

## Open questions about the spec
- **What is "the first line" in a box that wraps its text?** Here a line ends at a line break, since the package can't see how text is laid out. So `up` leaves the caret on the last row of an entry that wraps, and takes more presses to go on.
- **What happens to the draft when a recalled entry is sent?** Here it comes back, unless the text that was sent begins with the whole draft, as when the draft was only typed as a filter. That holds even if it wasn't a filter: with the draft "no", sending "no, thanks" from a search clears it. The alternative is to clear it only after a filtered browse.
- **Which text is the prefix that filters?** Here it's the draft up to the caret, so a draft of several lines can still filter.
- **What is a word in Chinese, Japanese or Thai?** Here only whitespace ends one, so `word_right` accepts a whole sentence of them. The alternative is to break words by Unicode's rules, which would also split paths and flags such as `--amend`.
- **Should a search ignore more than case?** Here "école" doesn't find the same word with a separate accent, "STRASSE" doesn't find "Straße", and "istanbul" doesn't find "İstanbul". The alternative is to normalize and fully fold both sides.
- **May a suggestion begin inside a grapheme?** Here it may, since Hindi and Thai need that for their vowel signs. But a draft of 👍 can then be drawn with a skin tone that's only suggested, and isn't sent.

## Rules that must always hold
1. When I come back to the bottom, my draft is exactly as I left it.
2. Editing an entry that I recalled never changes the stored one.
3. The up arrow only takes me into the history from the first line.
4. Entries from other sessions never shift what I'm browsing.
5. Browsing shows me every entry that matches, newest first, and none of them twice. One that's just my draft again counts as shown, unless I edited it.
6. A suggestion is the rest of a real entry, and it's never sent unless I accept it.
7. An entry that I edited and left is as I left it when I come back, until I send something, even a blank line.
8. What a search finds has my query in it, and a search misses no entry that does.

## Other rules
- Blank entries are dropped, wherever they come from, and zero-width spaces and joiners count as blank. Others are stored exactly, including repeats.
- A repeated entry is shown at its newest place, and its scratch edit goes with it.
- `up` leaves the caret at the end of an entry's first line, and `down` at the end of its last, so that the same arrow goes straight on.
- A line ends at LF or CR LF. The caret moves by graphemes, and keeps its column through short lines, where a wide character counts as two, and a tab or an invisible character as one.
- A key that moves the caret never leaves it inside a grapheme. An edit that joins two graphemes may, so that typing goes on in order, and so may `set_text`.
- Only whitespace ends a word, and a word takes in the whole of its first and last graphemes.
- The filter and suggestions read the stored text, and tell upper from lower case. A search reads the text with its scratch edit, and ignores case.
- A search starts again from the newest entry when its query changes, and an empty query finds nothing.
- A search puts the caret before the grapheme in which its first match begins.
- While a search has found nothing, the text from before it is shown, and a key that would take the match only closes the search.
- Browsing on from a search's match isn't filtered.
- The suggestion comes from the newest entry that adds more than whitespace to the draft. It's shown only with the caret at the end of a draft that isn't blank.
- A suggestion is chosen when the draft's text is edited, or the last one has been used up. Accepting a word keeps the rest, and one that's dismissed stays away until the text changes.
- An entry that arrives during a browse or a search can be recalled once the prompt is back at the draft.
