# recall

A browsable history for any prompt, such as a chat box, a console or a search field. It has prefix filtering, reverse search, faint suggestions that are accepted word by word, and scratch edits that leave the draft and the stored entries alone. Users can forget an entry, or send something without storing it, and you can keep the history to a set size.

You pass it keys, and draw the text, the caret and the suggestion that it returns. It does no input or output of its own.

Add it to a Stet program with `stet add PATH_TO_THIS_FOLDER you/recall`, and then:

```stet
import you/recall { Prompt }

fn main() {
  var prompt = Prompt.new(["git status", "git push origin main"])

  prompt.press(:insert("git"))
  prompt.press(:word_right)  // Accepts one word of the suggestion.
  view = prompt.view()
  Console.print("{view.text}[{view.suggestion}]")  // git push[ origin main]

  prompt.press(:delete_word)
  prompt.press(:up)           // Recalls the newest entry that begins with "git ".
  prompt.receive("git pull")  // This came from another session, and doesn't shift the browse.
  prompt.press(:up)
  prompt.press(:insert(" -s"))

  if prompt.submit() is some(sent) { Console.print(sent) }  // git status -s
}
```

[demo/main.stet](demo/main.stet) is a whole prompt for the terminal. Build it with `stet build demo/main.stet -o tmp/demo`, and run `tmp/demo`.

## Calls

| Call | What it does |
|-|-|
| `Prompt.new(past, options)` | Starts with the past entries, oldest first. The options can turn off `filters_by_prefix` and `suggests`, and set `max_entries`. |
| `press(key)` | Handles a key. |
| `view()` | Returns the `text`, the `caret` as a byte offset, the `suggestion` and the `mode`. In a search, the mode has the query and the part that was found. `is_recalled()` says whether the text is an entry's, and not the draft's. |
| `submit()` | Returns the text that's shown, and stores it unless it's blank. In a search that has found nothing, it closes the search and returns none. |
| `submit_privately()` | Does the same, but stores nothing. An older copy of the text stays where it is. |
| `receive(entry)` | Stores an entry from another session. |
| `forget_shown()` | Forgets the recalled entry, a search's match, or the entry that the visible suggestion comes from, and returns its stored text. Bind it to a key. It does nothing at a draft with no visible suggestion, or in a search that has found nothing. |
| `forget(entry)` | Forgets the entry with exactly this text, as when another session has forgotten it. |
| `forget_containing(part)` | Forgets every entry that contains this text, such as a leaked token. Case matters, and a blank text forgets nothing. |
| `set_text(text, caret)` | Replaces what's shown, for a saved draft, a click or a text box that does its own editing. It fails if the caret is outside the text or inside a character. |
| `draft()`, `entries()` | Return the draft, even during a browse, and the stored entries, for you to save. |

## Keys

| Key | In the draft or an entry | In a search |
|-|-|-|
| `up`, `down` | Move a line. Past the first or last line, go to an older or newer entry, and finally back to the draft. | Go to an older or newer match. |
| `insert(text)`, `backspace`, `delete_word` | Edit the text. | Edit the query. |
| `right`, `word_right` | Move the caret. At the end of the draft, accept all of the suggestion, or one word. | Take the match, and then act on it. |
| `left`, `word_left`, `home`, `end`, `delete` | Move the caret, or erase what's after it. | Take the match, and then act on it. |
| `search` | Starts a search. | Goes to an older match. |
| `accept` | Accepts all of the suggestion. | Takes the match. |
| `cancel` | Goes back to the draft, or from there dismisses the suggestion. | Goes back to where the search began. |
| `revert` | Drops the entry's scratch edit. | Takes the match, without its scratch edit. |

Browsing shows the entries that begin with the draft's text before the caret, so `home` on the first line and then `up` browses all of them. A scratch edit lasts until something is sent, or its entry is forgotten or dropped.

If your text box wraps lines or edits its own text, call `set_text` after each change, and pass on `up` and `down` only from its top and bottom rows. In a search, pass on every key.

## Forgetting

Each of the three calls goes by an entry's stored text, and removes every copy of it and its scratch edit. It returns the texts that it forgot, once each and newest first. Erase those from your saved history, and tell your other sessions. Each call reads the whole history, so if `forget_containing` reports many, have the other sessions make that same call, and not one `forget` for each.

An entry that isn't forgotten stays on screen. From one that is, a browse or a search goes to the next older entry that it would show, or else the next newer. If there's neither, a browse returns to the draft, and a search stays open with nothing found. A suggestion whose entry is forgotten is chosen again. The draft and the scratch edits of other entries are the user's own typing, and stay even if they hold the forgotten text.

## Keeping the history to a set size

`Prompt.new(past, Options { max_entries: 10_000 })` keeps only the newest 10,000 entries, counting each copy of a repeat. By default there's no limit, and with 0 nothing is stored. Sending or receiving into a full history drops the oldest entry, and a newer copy of its text stays.

A dropped entry leaves `entries()` at once, but nothing changes under the user's hands. A browse or a search that's in progress keeps it until the prompt is back at the draft, and a suggestion that's already chosen stays until the draft is edited. Forgetting takes it from those too.

`forget_shown` reports the entry that it forgot, dropped or not. **But `forget` and `forget_containing` report only entries that are still stored, so a history that you saved earlier may still have a dropped one.** To be sure that a secret is gone, replace what you saved with `entries()`, or search it yourself, even if the report is empty. Pass those two calls on to your other sessions too, since they may still have it. Forgetting makes room, and brings no dropped entry back.

## Limits

- Only whitespace ends a word. So in Chinese, Japanese or Thai, `word_right` accepts a whole sentence, and `delete_word` erases one.
- A search ignores only case. "école" doesn't find the same word with a separate accent, "STRASSE" doesn't find "Straße", and "istanbul" doesn't find "İstanbul".

## What's proved

These hold for every history and every call. The laws are in [proved.stet](proved.stet) and [laws/](laws/). They take Stet's `unicode` package as right, including what "ignoring case" means. To check them from your own program, run `stet prove deps`, which takes about three minutes on four cores ([slow/prove_as_a_user.sh](slow/prove_as_a_user.sh)).

In all of them, a browse or a search covers the entries that were stored when the prompt left the draft, apart from any that have been forgotten. It leaves out later arrivals, and keeps the entries that were dropped for them.

**The draft and the stored entries**
- Coming back from a browse or a search shows the draft's text, caret and suggestion as they were left, whatever keys were pressed, entries were edited or arrivals came in between. Forgetting can change only the suggestion, and only by forgetting its entry. It takes at most two presses of `cancel` to get back.
- No key, and no `set_text`, changes the stored entries. `submit` and `receive` only add one at the end, and drop the oldest if the history is full.
- `submit_privately` leaves the entries as they are. It returns what `submit` would, and does the same to the draft, a search and the scratch edits.
- The text that's shown is the draft's, unless `is_recalled()` says that it's an entry's.
- Sending clears the draft only if what was sent begins with all of it.
- An arrival never changes the view, and a browse or a search goes on just as it would have without it. Back at the draft, only a newly chosen suggestion can differ, since it may come from an arrival, and can't come from an entry that was dropped for one.

**The limit**
- The entries are never more than the limit, and a new prompt has the newest of the past ones that aren't blank.
- Sending or receiving loses no entry while there's room. In a full history it loses just the oldest, and the others keep their order. The new entry is stored unless it's blank or the limit is 0.
- Once a text's last copy is dropped and the prompt is at the draft, it isn't recalled, found or newly suggested, until it's sent or received again.
- A prompt holds at most twice the limit of entries, counting the dropped ones that a browse still shows. That count leaves out scratch edits, so it doesn't prove that memory stops growing.

**The arrows,** outside a search
- `up` from any line but the first moves the caret to the line above, in the same text. No key but `up` and `search` leaves the draft.
- From the first line, `up` goes to the next older entry that passes the filter, and from an entry's last line, `down` goes to the next newer one or to the draft. They only skip an entry that equals a newer one, or that equals the draft and has no scratch edit.
- A browse from the draft is filtered if the options say so, and one from a search's match isn't.

**Scratch edits**
- An entry keeps the text that was left in it, whether an arrow or a search comes back to it. Apart from `revert`, its edit is lost only by sending something, by forgetting the entry, or by showing the draft after the entry's last copy is dropped.
- If one arrow goes from an edited entry to another entry, the other arrow comes back, after any lines that it has to cross.
- An edit changes only the entry that's shown. An entry that hasn't been edited shows its stored text, and so does one after `revert`, and all of them after sending.

**Suggestions**
- The draft and its suggestion add up to an entry that was stored when the suggestion was chosen, though it may since have been dropped. `submit` returns the text without the suggestion.
- Only `right`, `word_right` and `accept` move a suggestion into the text, and only while it's shown. `right` and `accept` add all of it, and `word_right` adds some of its beginning.
- Outside a search, typing adds just what was typed, at the caret, and the erasing keys only take away text beside the caret.
- An edit that leaves the caret at the end of the draft offers the ending of the newest entry that adds more than whitespace, unless the draft is blank or suggestions are off. Accepting a word goes on with the same entry, while more than whitespace is left of it.

**Searching**
- A match contains the query, ignoring case, and the part that's marked is the query.
- A search finds nothing only if the query is empty, or no entry has it. It reads entries with their scratch edits.
- A changed query shows the newest match, and typing or erasing that changes nothing keeps the match. Stepping either way misses no match, and skips only those that equal a newer entry.
- Canceling a search shows just what was shown before it began, if nothing was forgotten during it.

**Forgetting,** in each of the three ways
- It removes every copy of just the entries that the call names, including arrivals, and drops their scratch edits. `forget` and `forget_containing` report those that were still stored, once each and newest first.
- `forget_shown` reports just the stored text of the entry that was shown, even if it had been dropped. If it reports nothing, it has changed nothing.
- The other entries keep their order and their scratch edits, and the draft keeps its text and caret.
- A forgotten entry isn't among the entries, and isn't recalled, found or suggested, until it's sent or received again. The same text can still be in the draft, or in another entry's scratch edit.
- An entry or a match that isn't forgotten stays on screen with its caret. A search stays open with its query, and remembers the entry at which it began. If that one is forgotten, it counts as having begun at the draft.
- From a forgotten entry or match, the prompt goes to the next older one that the arrows would show, or else the next newer. Only if there's neither does a browse return to the draft, or a search find nothing.
- A suggestion whose entry is forgotten is chosen again, even out of sight. The choice leaves out dropped entries, and during a browse or a search, arrivals too. Any other suggestion stays, and if there was none, none appears.

**Panics**
- The caret is never inside a character, and no call panics, short of running out of memory. One thing is checked at run time instead: that a line's width in columns fits in an Int.

## What's only tested

- Where in a line the caret lands, that a motion never stops inside a grapheme, that `down` moves a line in the draft, and that it leaves the caret on an entry's last line.
- How much the erasing keys erase, in the text or the query, and that `word_right` accepts exactly one word.
- Which entry is suggested after an edit in the middle of the draft, that a suggestion waits while the caret is away from the end, and that a dismissed one stays away.
- That one `cancel` is enough to get from an entry to the draft, and that the draft keeps the column that its caret was aiming for.
- That a search opens with an empty query, and marks the first match in an entry.
- Where the caret lands when forgetting moves to another entry, and how long forgetting takes.
- That a scratch edit does go with its entry's last copy, how long dropping takes, and that a full history stays quick.

There are examples of these, and long random sessions are compared with a plain model after every step ([tests/model.tests](tests/model.tests)). The sessions run with and without a limit, and have CR LF, wide characters, accents, joined emoji, flags, and letters whose cases differ in size. The model shares only the `unicode` package with the code. Nothing is proved about the demo. Its caret is tested on random texts and widths, and it doesn't scroll a text that's taller than the screen.

With a million short entries, loading took about 0.1 s, a key that scans them all took 10 ms, and a search that finds nothing took 40 ms for each key ([test/large.stet](test/large.stet)).

Forgetting from a million entries should take under half a second in a native build, if they're of up to 20 bytes. With longer ones, the time grows no faster than their total size. [test/large_forgetting.stet](test/large_forgetting.stet) checks the first for forgetting nearly half, and the second for forgetting all of 20,000. A web page has no such promise. These times were measured, in seconds, with node standing in for the page:

| Forgetting, of a million | Native, 20 bytes each | Native, 100 bytes | Native, 512 bytes | Web page, 11 bytes |
|-|-|-|-|-|
| One | 0.1 | 0.1 to 0.2 | 0.2 to 0.3 | 0.5 to 0.7 |
| Nearly half | 0.1 to 0.2 | 0.2 | 0.3 to 0.5 | 0.6 to 1.1 |
| All | 0.2 to 0.3 | 0.2 to 0.3 | 0.5 to 0.7 | 0.8 to 1.1 |
| All, with a scratch edit on each | 0.2 to 0.3 | 0.3 to 0.4 | 0.7 to 1 | 0.9 to 1.5 |
| The suggestion's entry, with a million arrivals waiting | 0.2 to 0.3 | 0.4 to 0.6 | 0.9 to 1.1 | 0.8 to 1.1 |

If a search's only match is forgotten, looking for another adds the time of one key in that search, which was 0.3 s for a million lines of Russian.

With a full history of a million, receiving and recalling 100,000 entries took 0.05 s in all. The first key after a browse during which every entry was replaced took 0.1 s ([test/large_limit.stet](test/large_limit.stet)). Memory was measured by hand, and was the same after 12 million arrivals as after 3 million, whether they came at the draft, during one browse or between scratch edits.

After 20 million arrivals, about a third of them repeats, typing and a key in a search were as quick as with the same entries freshly loaded ([test/large_use.stet](test/large_use.stet)). With longer or mixed entries, or arrivals during browses, they took up to 1.3 times as long ([slow/long_use.stet](slow/long_use.stet)). That's because new entries reuse the memory of dropped ones, of which a prompt keeps up to 1 MB for each of 32 sizes. Forgotten entries' memory isn't reused in that way: after 20 calls that each forgot several percent of a million, typing took about 2.5 times as long as when fresh, or 16 to 20 ms.
