# recall

This Stet package gives a history to any prompt, such as a chat box, a console or a search field. Its user can browse earlier entries with the arrows, search them, and accept a suggested ending word by word. What they were typing, the *draft*, waits for them meanwhile. A change to a recalled entry is a *scratch edit*, which leaves the stored entry alone.

Your program passes it keys, and draws what it returns. The package does no input or output of its own.

## Try it

With this package in a folder named recall, run these commands beside that folder:

```sh
stet new hello tool empty
cd hello
stet add ../recall you/recall
```

Replace src/main.stet with this:

```stet
import you/recall { Prompt }

fn main() {
  var prompt = Prompt.new(["git status", "git push origin main"])

  prompt.press(:insert("git"))
  prompt.press(:word_right)  // Accepts one word of the suggestion.
  view = prompt.view()
  Console.print("{view.text}[{view.suggestion}]")

  prompt.press(:delete_word)
  prompt.press(:up)           // Recalls the newest entry that begins with "git ".
  prompt.receive("git pull")  // This came from another session, and doesn't shift the browse.
  prompt.press(:up)
  prompt.press(:insert(" -s"))

  if prompt.submit() is some(sent) { Console.print(sent) }
}
```

`stet run` then prints:

```text
git push[ origin main]
git status -s
```

[demo/main.stet](demo/main.stet) is a whole prompt for the terminal. To try it, run `stet build demo/main.stet -o tmp/demo` in this folder, and then `tmp/demo`.

## Calls

| Call | What it does |
|-|-|
| `Prompt.new(past, options)` | Starts with the past entries, oldest first. The options can turn off `filters_by_prefix` and `suggests`, and set `max_entries`. |
| `press(key)` | Handles a key. |
| `view()` | Returns the `text`, the `caret` as a byte offset, the `suggestion` and the `mode`. In a search, the mode has the query and the part that was found. `is_recalled()` says whether the text is an entry's. |
| `submit()` | Returns the text that's shown, and stores it unless it's blank. In a search that has found nothing, it closes the search and returns none. |
| `submit_privately()` | Does the same, but stores nothing. An older copy of the text stays where it is. |
| `receive(entry)` | Stores an entry from another session. One that comes during a browse or a search can be recalled once the prompt is back at the draft. |
| `forget_shown()` | Forgets the recalled entry, a search's match, or the entry that the visible suggestion comes from. It does nothing at a draft with no visible suggestion, or in a search that has found nothing. |
| `forget(entry)` | Forgets the entry with exactly this text. |
| `forget_containing(part)` | Forgets every entry that contains this text. Case matters, and a blank text forgets nothing. |
| `set_text(text, caret)` | Replaces what's shown. It fails if the caret is outside the text or inside a character. |
| `draft()`, `entries()` | Return the draft and the stored entries, for you to save. |

## Keys

| Key | In the draft or an entry | In a search |
|-|-|-|
| `up`, `down` | Move a line. Past the first or last line, go to an older or newer entry, and finally back to the draft. | Go to an older or newer match. |
| `insert(text)`, `backspace`, `delete_word` | Edit the text. | Edit the query. |
| `right`, `word_right` | Move the caret. At the end of the draft, accept all of the suggestion, or one word. | Take the match, and then act on it. |
| `left`, `word_left`, `home`, `end`, `delete` | Move the caret, or erase what's after it. | Take the match, and then act on it. |
| `search` | Starts a search. | Goes to an older match. |
| `accept` | Accepts all of the suggestion. | Takes the match. |
| `cancel` | Goes back to the draft, or from there dismisses the suggestion. | Goes back to where the search began. |
| `revert` | Drops the entry's scratch edit. | Takes the match, without its scratch edit. |

Browsing shows the entries that begin with the draft's text before the caret. The suggestion comes from the newest entry that adds more than whitespace to the draft, and is shown while the caret is at the end of a draft that isn't blank.

If your text box wraps lines or edits its own text, call `set_text` after each change, and pass on `up` and `down` only from its top and bottom rows. In a search, pass on every key.

## Forgetting

Each of the three calls goes by an entry's stored text, and removes every copy of it and its scratch edit. It returns the texts that it forgot, once each and newest first. Erase those from your saved history, and tell your other sessions. Each call reads the whole history, so pass on one `forget_containing` and not a `forget` for each text. The draft and other scratch edits stay, even if they hold the forgotten text.

If nothing is forgotten, nothing changes, and an entry that isn't forgotten stays on screen with its caret. From one that is, a browse or a search goes to the next older entry that it would show, or else the next newer. If there's neither, a browse returns to the draft, and a search keeps its query and has found nothing.

## Keeping the history to a set size

`Prompt.new(past, Options { max_entries: 10_000 })` keeps only the newest 10,000 entries, counting each copy of a repeat. By default there's no limit, and with 0 nothing is stored. Sending or receiving into a full history drops just the oldest entry.

A dropped entry leaves `entries()` at once. A browse or a search keeps it until the prompt is back at the draft, and a suggestion keeps it until the draft is edited. Forgetting takes it from those too, and makes room without bringing a dropped entry back.

`forget_shown` reports the entry that it forgot, dropped or not. **But `forget` and `forget_containing` report only entries that are still stored, so a history that you saved earlier may still have a dropped one.** To be sure that a secret is gone, replace what you saved with `entries()`, or search it yourself, even if the report is empty. Pass those two calls on to your other sessions too, since they may still have it.

## Limits

- Only whitespace ends a word. So in Chinese, Japanese or Thai, `word_right` accepts a whole sentence, and `delete_word` erases one.
- A search ignores only case, and by the same rules in every language. "école" doesn't find the same word with a separate accent, "STRASSE" doesn't find "Straße", "istanbul" doesn't find "İstanbul", and "KAPI" doesn't find "kapı".
- The demo doesn't scroll a text that's taller than the screen.

[NOTES.md](NOTES.md) has the finer rules, and [TIMES.md](TIMES.md) has the measured times.

## What's proved

These hold for every history and every call. [proved.stet](proved.stet) lists the laws, which have the exact terms, and which take Stet's `unicode` package as right. To check them from your own program, run `stet prove deps`, which takes a few minutes.

A browse or a search covers the entries that were stored when the prompt left the draft, apart from any that are forgotten.

- **The draft.** Coming back from a browse or a search shows the draft's text, caret and suggestion as they were left, apart from a suggestion whose entry was forgotten. Sending clears it only if what was sent begins with all of it.
- **The stored entries.** No key, edit or private sending changes them. Sending or receiving adds one unless it's blank or the limit is 0, and drops the oldest only if the history is full. They never pass the limit.
- **Other sessions.** An entry that arrives never changes the view, and never shifts a browse or a search.
- **The arrows.** Outside a search, `up` enters the history only from the first line. The arrows visit each entry that passes the filter, in order, and skip only an older repeat or an unedited copy of the draft.
- **Scratch edits.** An entry keeps the text that was left in it. The edit is lost only by `revert`, by sending something, by forgetting the entry, or by showing the draft after the entry's last copy is dropped.
- **Suggestions.** A suggestion is the rest of an entry that was stored when it was chosen, and isn't sent unless it's accepted. Typing or erasing that changes the draft, and leaves the caret at its end, chooses it as described above.
- **Searching.** A match contains the query where it's marked, ignoring case. Unless its query is empty, a search misses no entry that does, apart from older repeats. It reads entries with their scratch edits. Canceling it shows what was there before, if nothing was forgotten meanwhile.
- **Forgetting.** Each call removes just the entries that it names, and reports them and moves on as described above. A forgotten entry isn't recalled, found or suggested until it's sent or received again. The other entries keep their order, and the draft keeps its text and caret.
- **Panics.** The caret is never inside a character, and no call panics, short of running out of memory. One thing is checked at run time instead, which is that a line's width fits in an Int.

## What's only tested

- Tests check where in a line the caret lands, that it moves by graphemes and keeps its column, how much a key erases, and that `down` moves a line in the draft.
- They check that `word_right` accepts exactly one word, that a dismissed suggestion stays away, that a suggestion waits while the caret is away from the end, and which one follows an edit in the middle of the draft.
- They check that a search opens with an empty query and marks an entry's first match, that one `cancel` leaves an entry, and that a dropped entry's scratch edit does go.
- Nothing is proved about speed or the demo. A prompt is proved to hold at most twice the limit of entries, but that its memory stops growing was only measured.

Besides the examples, long random sessions are compared with a plain model after every step ([tests/model.tests](tests/model.tests)). They run with and without a limit, on text with CR LF, wide characters, accents and emoji.
