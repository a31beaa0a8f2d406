# Reviews

## 2027-01-07, at f41526c

One bug, which is a missed time limit. No wrong answer and no panic was found.

### What was tried
- A separate program imported the package, and was compared with a second model, written for this review, over 6,000 random sessions of 200 calls. They agreed on every view, draft, result and list of entries. The sessions used every key and call, both options, no limit and limits from 0 to 30, many repeats, CR LF, accents, flags and case folding.
- Four million rounds of receiving, recalling and editing, at eight limits from 1 to 2^20. The slowest round took 1 ms. With a limit of 1,000, peak memory was 14 MB after both 1 million and 20 million arrivals, mixed with edits and forgetting.
- Entries of 1 to 8 MB that repeat one letter, accent, flag, joined emoji or line break, with queries that nearly match. Time grew in proportion to size.
- Forgetting from a million entries of four lengths, the README's example, and the demo in a terminal.

### Bug: forgetting takes over half a second when the entries are long
**Input.** Take the million entries `"echo {n} " + "x".repeat(500)`, for n from 0 to 999,999, which are each the size of a paragraph in a chat. Pass them to `Prompt.new`, and time `forget_containing("echo")` in a program made by `stet build`.

**Right answer.** Under half a second. NOTES.md says "With a million entries, forgetting takes under half a second, however many go", and sets no length for an entry. Its one exception is for a search, and none was open.

**What it did.** It took 0.63 to 0.69 s in five runs. The table has the median of five runs, in seconds, by the number of x's. The first column is close to the README's figures, so the machine wasn't unusually slow.

| Call | 0 | 70 | 200 | 500 |
|-|-|-|-|-|
| `forget` of one entry | 0.12 | 0.17 | 0.19 | 0.23 |
| `forget_containing("9")`, which takes nearly half | 0.14 | 0.27 | 0.37 | **0.56** |
| `forget_containing("echo")`, which takes all | 0.25 | 0.37 | 0.47 | **0.64** |
| The same, after `up` and typing "!" on each entry | 0.29 | **0.53** | **0.74** | **0.99** |
| `forget_shown()`, with the past "echo!", the draft "e", and the million then received | 0.30 | 0.48 | **0.57** | **0.88** |

### For the owner to decide
README.md or NOTES.md names each of these, so they aren't counted as bugs. Each was tried, and could hurt a user.

1. **A forgotten secret can be found in another entry's scratch edit.** The past is "login TOKEN", "curl". Press up, type " TOKEN" and cancel. `forget_containing("TOKEN")` reports only "login TOKEN". A search for "token" then shows "curl TOKEN", and sending stores it.
2. **A dropped entry that's forgotten on screen isn't reported.** The limit is 2, and the past is "ls -la", "make". Press up, receive "pwd", and search for "ls". `forget_shown()` takes "ls -la" off the screen and returns nothing. The ticket asks for that report, but with this call the program has no text of its own to erase from a saved history, or to pass to other sessions. The README's advice to pass the call on can't be followed for `forget_shown()`.
3. **A new search can find a dropped entry.** In that same case, the search was opened after "ls -la" was dropped. The ticket says that it isn't offered "the next time that I browse, search or type". NOTES.md counts the search as part of the browse.
4. **A dropped entry can still be suggested, even after sending.** With that limit and past, type "l", search for "make" and send it, which drops "ls -la". The draft comes back suggesting "s -la", and `right` accepts it. This is the first open question in NOTES.md.
5. **Typing can be lost without warning, in three ways.**
   - Another session can cost me a scratch edit. The limit is 2, and the past is "a", "b". Edit "a" and cancel. Once "c" arrives, the edit is gone, even if "a" arrives again. This is the second open question.
   - Enter at an empty draft drops every scratch edit, though it stores nothing.
   - With the draft "no", sending "no, thanks" from a search for "thanks" clears the draft.
6. **Sending privately leaves an older copy.** With "hunter2" in the past, type it and send it privately. Up still shows it.
7. **Some languages get less.** `delete_word` erases all of "你好世界", and a search for "istanbul" misses "İstanbul".
