# Reviews

## 2027-01-07, at f41526c

One bug, which is a missed time limit. No wrong answer and no panic was found.

### What was tried
- A separate program imported the package, and was compared with a second model, written for this review, over 6,000 random sessions of 200 calls. They agreed on every view, draft, result and list of entries. The sessions used every key and call, both options, no limit and limits from 0 to 30, many repeats, CR LF, accents, flags and case folding.
- Four million rounds of receiving, recalling and editing, at eight limits from 1 to 2^20. The slowest round took 1 ms. With a limit of 1,000, peak memory was 14 MB after both 1 million and 20 million arrivals, mixed with edits and forgetting.
- Entries of 1 to 8 MB that repeat one letter, accent, flag, joined emoji or line break, with queries that nearly match. Time grew in proportion to size.
- Forgetting from a million entries of four lengths, the README's example, and the demo in a terminal.

### Bug: forgetting takes over half a second when the entries are long
**Input.** Take the million entries `"echo {n} " + "x".repeat(500)`, for n from 0 to 999,999, which are each the size of a paragraph in a chat. Pass them to `Prompt.new`, and time `forget_containing("echo")` in a program made by `stet build`.

**Right answer.** Under half a second. NOTES.md says "With a million entries, forgetting takes under half a second, however many go", and sets no length for an entry. Its one exception is for a search, and none was open.

**What it did.** It took 0.63 to 0.69 s in five runs. The table has the median of five runs, in seconds, by the number of x's. The first column is close to the README's figures, so the machine wasn't unusually slow.

| Call | 0 | 70 | 200 | 500 |
|-|-|-|-|-|
| `forget` of one entry | 0.12 | 0.17 | 0.19 | 0.23 |
| `forget_containing("9")`, which takes nearly half | 0.14 | 0.27 | 0.37 | **0.56** |
| `forget_containing("echo")`, which takes all | 0.25 | 0.37 | 0.47 | **0.64** |
| The same, after `up` and typing "!" on each entry | 0.29 | **0.53** | **0.74** | **0.99** |
| `forget_shown()`, with the past "echo!", the draft "e", and the million then received | 0.30 | 0.48 | **0.57** | **0.88** |

### For the owner to decide
README.md or NOTES.md names each of these, so they aren't counted as bugs. Each was tried, and could hurt a user.

1. **A forgotten secret can be found in another entry's scratch edit.** The past is "login TOKEN", "curl". Press up, type " TOKEN" and cancel. `forget_containing("TOKEN")` reports only "login TOKEN". A search for "token" then shows "curl TOKEN", and sending stores it.
2. **A dropped entry that's forgotten on screen isn't reported.** The limit is 2, and the past is "ls -la", "make". Press up, receive "pwd", and search for "ls". `forget_shown()` takes "ls -la" off the screen and returns nothing. The ticket asks for that report, but with this call the program has no text of its own to erase from a saved history, or to pass to other sessions. The README's advice to pass the call on can't be followed for `forget_shown()`.
3. **A new search can find a dropped entry.** In that same case, the search was opened after "ls -la" was dropped. The ticket says that it isn't offered "the next time that I browse, search or type". NOTES.md counts the search as part of the browse.
4. **A dropped entry can still be suggested, even after sending.** With that limit and past, type "l", search for "make" and send it, which drops "ls -la". The draft comes back suggesting "s -la", and `right` accepts it. This is the first open question in NOTES.md.
5. **Typing can be lost without warning, in three ways.**
   - Another session can cost me a scratch edit. The limit is 2, and the past is "a", "b". Edit "a" and cancel. Once "c" arrives, the edit is gone, even if "a" arrives again. This is the second open question.
   - Enter at an empty draft drops every scratch edit, though it stores nothing.
   - With the draft "no", sending "no, thanks" from a search for "thanks" clears the draft.
6. **Sending privately leaves an older copy.** With "hunter2" in the past, type it and send it privately. Up still shows it.
7. **Some languages get less.** `delete_word` erases all of "你好世界", and a search for "istanbul" misses "İstanbul".

## 2027-01-07, a second review, at a8a14ce

Two small bugs: a full history slows down with use, and the demo can hide its caret. No wrong answer, lost data or panic was found. The first review's bug is still open.

### What was tried
- Every Unicode character as an entry, to see which are blank, and searches for 3,016 changes of case, compared with Python's.
- 1.65 million motions and erasures in random mixes of Hindi, Thai, Khmer, Hangul, emoji, flags and control characters, some from inside a grapheme. Every stop agreed with the graphemes of Python's `regex`.
- A full history of a million after up to 20 million arrivals, with and without repeats, timed against the same entries freshly loaded.
- Memory over 1 to 3 million rounds each of sending, searching, random keys, forgetting and entries of mixed sizes, with limits from 0 to 1,000. It grew only when the entries themselves did.
- The tests and the large scripts as JavaScript, the README's example released as a separate program, the largest limit, and carets far out of range.
- The demo in a terminal, with pasted tabs and escape codes, wrapped lines and typing ahead.

### Bug: a full history gets slower the longer it's used, if entries repeat
**Input.** Let entry n be `"echo {n}"`, except that every third takes an earlier number, which mostly makes it a repeat: for `n % 3 == 0` it's `"echo {n - n * 7919 % 1_000_000}"`. Load entries 0 to 999,999 with `max_entries: 1_000_000`, and `receive` the ones after them in order. Press `left`, so that no arrival is still waiting. Then time typing "z" at the empty draft, and in a new search, in a program made by `stet build`.

**Right answer.** About as quick as the same entries just after loading. The ticket says "A full history mustn't make the prompt feel slower, even with a limit of a million", and NOTES.md has that rule.

**What it did.** Typing became five times slower, and each key of a search four times, which is enough to feel. The table has the median of nine presses, in ms. The row for 5 million held in five runs, and the others were run once. With plain `"echo {n}"` nothing slowed. Entries of mixed lengths, or "git status" as every third, slowed by less than twice.

| Arrivals | Typing | A key in a search | The same two, with those `entries()` freshly loaded and no limit |
|-|-|-|-|
| none | 5 | 30 | |
| 1 million | 14 | 47 | 5 and 30 |
| 5 million | 24 | 63 | 5 and 28 |
| 20 million | 27 | **115** | 5 and 31 |

### Bug: the demo shows no caret on the space where a line wraps
**Input.** In a terminal of 80 columns, type 70 a's, a space and 10 b's, and press Left 11 times.

**Right answer.** A caret after the last "a", since that's where typing goes. It's drawn after 10 presses and after 12.

**What it did.** It drew no caret, and the terminal's own was hidden. The package isn't affected, but the README offers the demo as a whole prompt.

### For the owner to decide
These are in addition to the first review's seven. Each was seen.

1. **A secret can seem to be gone when it isn't.** Both ways follow from rules in NOTES.md.
   - The past is "login TOKEN". Press up, `delete_word` and cancel. A search for "TOKEN" now finds nothing, but the entry is still stored, and typing "l" suggests "ogin TOKEN".
   - The past is "hunter2 ", "hunter2", where the first has a space at its end. Type "h" and call `forget_shown()`. It reports "hunter2", and the password stays on screen as the next suggestion.
2. **A user of the package can't check its proofs.** After `stet add`, which suggests the command, `stet prove deps` failed in two separate programs, once timed at 4.5 minutes. It found no proof of the claim at laws/forgetting.stet:124. `stet add` says that it leaves out proofs/found/. In a copy of the package's own folder all 248 claims are proved, and the README's example can still be released.
3. **As JavaScript, forgetting misses its half second even with short entries.** Built with `--js` and run in node, test/large_forgetting.stet fails with `TooSlow`, after five tries of 0.62 to 0.87 s. Neither NOTES.md nor README.md says that the times are for native builds, and a chat box may well be on a web page. The 127 tests pass as JavaScript, and so does the limit's case 8.
4. **A search for "KAPI" misses "kapı",** its lower case in Turkish. The documents name only İ and i. It was the one miss among the changes of case that keep to one character.
