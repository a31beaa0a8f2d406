# Notes

## Open questions about the spec
None.

## Rules that must always hold
1. When I come back to the bottom, my draft is exactly as I left it. Only its suggestion can differ, if that entry was forgotten.
2. Editing an entry that I recalled never changes the stored one.
3. The up arrow only takes me into the history from the first line.
4. Entries from other sessions never shift what I'm browsing.
5. Browsing shows me every entry that matches, newest first, and none of them twice. One that's just my draft again counts as shown, unless I edited it.
6. A suggestion is the rest of an entry that was stored when it was chosen, and it's never sent unless I accept it. If that entry is dropped, the suggestion stays until I edit the draft.
7. An entry that I edited and left is as I left it when I come back, until it's forgotten, or I send something, even privately or a blank line, or the prompt is at the draft with no copy of it stored.
8. What a search finds has my query in it, and a search misses no entry that does.
9. Once an entry is forgotten, no arrow, search, suggestion, revert or cancel brings it back, and it isn't among the entries to save, unless it's sent or received again.
10. Forgetting leaves every other entry in its order, with its scratch edit, and leaves my draft's text and caret exactly as they were.
11. What I send privately is never added to the entries.
12. The entries that I get to save are never more than the limit.
13. An entry is dropped only to make room, it's always the oldest, and the others keep their order.
14. When I forget what's shown and an entry goes, my program is told that entry's text.

## Other rules
- Blank entries aren't stored, wherever they come from, and zero-width spaces and joiners count as blank. Others are stored exactly, including repeats.
- A repeated entry is shown at its newest place, and its scratch edit goes with it.
- `up` leaves the caret at the end of an entry's first line, and `down` at the end of its last, so that the same arrow goes straight on.
- A line ends at LF or CR LF, and not where a box wraps it, so `up` leaves the caret on the last row of a first line that wraps.
- The caret moves by graphemes, and keeps its column through short lines, where a wide character counts as two, and a tab or an invisible character as one.
- A key that moves the caret never leaves it inside a grapheme. An edit that joins two graphemes may, so that typing goes on in order, and so may `set_text`.
- Only whitespace ends a word, even in Chinese, Japanese or Thai, and a word takes in the whole of its first and last graphemes.
- The prefix that filters is the draft up to the caret, so a draft of several lines can still filter.
- The filter and suggestions read the stored text, and tell upper from lower case. A search reads the text with its scratch edit, and ignores only case: it doesn't equate the two forms of é, ß with SS, or İ with i.
- A search starts again from the newest entry when its query changes, and an empty query finds nothing.
- A search puts the caret before the grapheme in which its first match begins.
- While a search has found nothing, the text from before it is shown, and a key that would take the match only closes the search.
- Browsing on from a search's match isn't filtered.
- The suggestion comes from the newest entry that adds more than whitespace to the draft. It's shown only with the caret at the end of a draft that isn't blank.
- A suggestion may begin inside a grapheme, as Hindi and Thai need for their vowel signs. So 👍 can be drawn with a skin tone that's only suggested, and isn't sent.
- A suggestion is chosen when the draft's text is edited, or the last one has been used up or forgotten. Accepting a word keeps the rest, and one that's dismissed stays away until the text changes.
- An entry that arrives during a browse or a search can be recalled once the prompt is back at the draft.
- When a recalled entry is sent, the draft comes back, unless what was sent begins with all of it. That holds even if it wasn't a filter: with the draft "no", sending "no, thanks" from a search clears it.
- Sending privately returns the same text as sending, and does the same to the draft, a search and the scratch edits. An older copy of the text stays where it is.
- Forgetting what's shown takes the recalled entry, edited or not, a search's match, or the entry that the draft's visible suggestion comes from. It does nothing at a draft with no visible suggestion, or in a search that has found nothing, even one that shows an entry.
- Forgetting a given text matches it exactly. Forgetting all that contain a text tells upper from lower case, and a blank text forgets nothing.
- Forgetting goes by the stored text, and removes every copy, including any that arrived during a browse, and its scratch edit. The draft and other scratch edits stay, even if they hold that text. A text that's sent or received again is stored afresh.
- Forgetting reports each text once, newest first by its newest copy. If nothing is forgotten, nothing changes.
- An entry or a match that isn't forgotten stays on screen, with its caret, and the keys go on from there.
- If the recalled entry is forgotten, the browse goes to the next older entry that it would show, as `up` does, or else the next newer, as `down` does, or else the draft.
- If a search's match is forgotten, the search keeps its query, and shows the next older match, or else the next newer, or else has found nothing. If the entry at which it began is forgotten, it counts as having begun at the draft.
- A suggestion whose entry is forgotten is chosen again at once, even out of sight. At the draft, every entry counts. In a browse or a search, those that arrived since the prompt left the draft don't, even if the forgetting ends the browse. Any other suggestion stays, and a dismissed one stays away.
- In a native build, with a million entries of up to 20 bytes, forgetting takes under half a second, however many go. With longer entries, the time grows no faster than their total size. Neither includes looking for a search's next match.
- The limit is a whole number, 0 or more, that's set when the prompt is made, and by default there's none. It counts each copy of a repeat. Of too many past entries, the newest are kept.
- Sending or receiving into a full history drops the oldest entry, and only that copy. With a limit of 0 nothing is stored, and sending still returns the text. A blank text or a private one drops nothing.
- A dropped entry leaves the entries to save at once. A browse or a search that's in progress, and a search that's opened from that browse, still have it until the prompt is back at the draft.
- A suggestion that has outlasted its dropped entry can still be accepted, whole or word by word. No new one comes from a dropped entry, even when forgetting chooses it during a browse.
- A scratch edit follows a repeat that takes its dropped entry's place. Once the edit has gone, the same text arrives as a new entry.
- Forgetting makes room, and brings no dropped entry back. It also takes a dropped entry out of a browse, a search or a suggestion that still has it. Forgetting what's shown reports that entry's stored text, dropped or not, and the other two ways report only texts that were still stored.
- A full history doesn't make the prompt feel slower, even with a limit of a million, and memory doesn't keep growing as entries are dropped, even during a browse.
- After any number of arrivals, typing or a key in a search takes less than twice as long as with the same entries freshly loaded, and no key or arrival pauses to make that so. Forgetting a large share of the entries along the way can slow typing by more.
- The demo draws one caret wherever it is in the text, even where a line wraps. After a word that fills its row, the word or the caret moves to the next row.
