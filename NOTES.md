# Notes

## Open questions about the spec
- **What is "the first line" in a box that wraps its text?** Here a line ends at a line break, since the package can't see how text is laid out.
- **What happens to the draft when a recalled entry is sent?** Here it comes back, unless the text that was sent begins with the whole draft, as when the draft was only typed as a filter.
- **Which text is the prefix that filters?** Here it's the draft up to the caret, so a draft of several lines can still filter.

## Rules that must always hold
1. When I come back to the bottom, my draft is exactly as I left it.
2. Editing an entry that I recalled never changes the stored one.
3. The up arrow only takes me into the history from the first line.
4. Entries from other sessions never shift what I'm browsing.
5. Browsing shows me every entry that matches, newest first, and none of them twice.
6. A suggestion is the rest of a real entry, and it's never sent unless I accept it.
