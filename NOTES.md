# Notes

## Open questions about the spec
None.

## Rules that must always hold
1. When I come back to the bottom, my draft is exactly as I left it. Only its suggestion can differ, if that entry was forgotten.
2. Editing an entry that I recalled never changes the stored one.
3. The up arrow only takes me into the history from the first line.
4. Entries from other sessions never shift what I'm browsing.
5. Browsing shows me every entry that matches, newest first, and none of them twice. One that's just my draft again counts as shown, unless I edited it.
6. A suggestion is the rest of an entry that was stored when it was chosen, and it's never sent unless I accept it. If that entry is dropped, the suggestion stays until I edit the draft.
7. An entry that I edited and left is as I left it when I come back, until it's forgotten, or I send something, even privately or a blank line, or the prompt is at the draft with no copy of it stored.
8. What a search finds has my query in it, and a search misses no entry that does.
9. Once an entry is forgotten, no arrow, search, suggestion, revert or cancel brings it back, and it isn't among the entries to save, unless it's sent or received again.
10. Forgetting leaves every other entry in its order, with its scratch edit, and leaves my draft's text and caret exactly as they were.
11. What I send privately is never added to the entries.
12. The entries that I get to save are never more than the limit.
13. An entry is dropped only to make room, it's always the oldest, and the others keep their order.
14. When I forget what's shown and an entry goes, my program is told that entry's text.

## Other rules
- A blank text is never stored, wherever it comes from, so it drops nothing. Zero-width spaces and joiners count as blank. Any other text is stored exactly, even if it's a repeat.
- A repeated entry is shown at its newest place, and its scratch edit goes with it, even to the repeat that it was dropped for. Once an edit has gone, the same text arrives as a new entry.
- `up` leaves the caret at the end of an entry's first line, and `down` at the end of its last, so that the same arrow goes straight on. Forgetting does the same when it moves a browse to an older or a newer entry. A line ends at LF or CR LF, and not where a box wraps it.
- The caret keeps its column through short lines, where a wide character counts as two, and a tab or an invisible character as one.
- The caret moves by graphemes, and a word takes in the whole of its first and last ones. Only `set_text`, or an edit that joins two graphemes, can leave the caret inside one, so that typing goes on in order.
- The filter and suggestions read an entry's stored text, and tell upper from lower case. A search reads the text with its scratch edit, and browsing on from its match isn't filtered.
- A search starts again from the newest entry when its query changes, and puts the caret before the grapheme in which an entry's first match begins. An empty query finds nothing.
- While a search has found nothing, the text from before it is shown, and a key that would take the match only closes the search. If the entry at which a search began is forgotten, it counts as having begun at the draft.
- A suggestion is chosen when the draft's text is edited, or the last one has been used up or forgotten, even out of sight. Accepting a word keeps the rest, even of a dropped entry, and a dismissed suggestion stays away until the text changes.
- No new suggestion comes from a dropped entry. One that's chosen by forgetting in a browse or a search leaves out what has arrived since the prompt left the draft, even if the forgetting ends the browse.
- A suggestion may begin inside a grapheme, as Hindi and Thai need for their vowel signs. So 👍 can be drawn with a skin tone that's only suggested, and isn't sent.
- When a recalled entry is sent, the draft comes back, unless what was sent begins with all of it. That holds even if it wasn't a filter: with the draft "no", sending "no, thanks" from a search clears it.
- In a native build, with a million entries of up to 20 bytes, forgetting takes under half a second, however many go. With longer entries, the time grows no faster than their total size. Neither includes looking for a search's next match.
- A full history stays quick, even with a limit of a million. After any number of arrivals, typing or a key in a search takes less than twice as long as with the same entries freshly loaded, and no key or arrival pauses to make that so. Forgetting a large share of the entries along the way can slow typing by more. Memory doesn't keep growing as entries are dropped, even during a browse.
- The demo draws one caret wherever it is in the text, even where a line wraps. After a word that fills its row, the word or the caret moves to the next row.
