# recall

A browsable history for any prompt, such as a chat box, a console or a search field. It has prefix filtering, reverse search, faint suggestions that are accepted word by word, and scratch edits that leave the draft and the stored entries alone.

You pass it keys, and draw the text, the caret and the suggestion that it returns. It does no input or output of its own.

Add it to a Stet program with `stet add PATH_TO_THIS_FOLDER you/recall`, and then:

```stet
import you/recall { Prompt }

fn main() {
  var prompt = Prompt.new(["git status", "git push origin main"])

  prompt.press(:insert("git"))
  prompt.press(:word_right)  // Accepts one word of the suggestion.
  view = prompt.view()
  Console.print("{view.text}[{view.suggestion}]")  // git push[ origin main]

  prompt.press(:delete_word)
  prompt.press(:up)           // Recalls the newest entry that begins with "git ".
  prompt.receive("git pull")  // This came from another session, and doesn't shift the browse.
  prompt.press(:up)
  prompt.press(:insert(" -s"))

  if prompt.submit() is some(sent) { Console.print(sent) }  // git status -s
}
```

[demo/main.stet](demo/main.stet) is a whole prompt for the terminal. Build it with `stet build demo/main.stet -o tmp/demo`, and run `tmp/demo`.

## Calls

| Call | What it does |
|-|-|
| `Prompt.new(past, options)` | Starts with the past entries, oldest first. The options can turn off `filters_by_prefix` and `suggests`. |
| `press(key)` | Handles a key. |
| `view()` | Returns the `text`, the `caret` as a byte offset, the `suggestion` and the `mode`. In a search, the mode has the query and the part that was found. |
| `submit()` | Returns the text that's shown, and stores it unless it's blank. In a search that has found nothing, it closes the search and returns none. |
| `receive(entry)` | Stores an entry from another session. |
| `set_text(text, caret)` | Replaces what's shown, for a saved draft, a click or a text box that does its own editing. It fails if the caret is outside the text or inside a character. |
| `draft()`, `entries()` | Return the draft, even during a browse, and the stored entries, for you to save. |

## Keys

| Key | In the draft or an entry | In a search |
|-|-|-|
| `up`, `down` | Move a line. Past the first or last line, go to an older or newer entry, and finally back to the draft. | Go to an older or newer match. |
| `insert(text)`, `backspace`, `delete_word` | Edit the text. | Edit the query. |
| `right`, `word_right` | Move the caret. At the end of the draft, accept all of the suggestion, or one word. | Take the match, and then act on it. |
| `left`, `word_left`, `home`, `end`, `delete` | Move the caret, or erase what's after it. | Take the match, and then act on it. |
| `search` | Starts a search. | Goes to an older match. |
| `accept` | Accepts all of the suggestion. | Takes the match. |
| `cancel` | Goes back to the draft, or from there dismisses the suggestion. | Goes back to where the search began. |
| `revert` | Drops the entry's scratch edit. | Takes the match, without its scratch edit. |

Browsing shows the entries that begin with the draft's text before the caret, so `home` on the first line and then `up` browses all of them. Scratch edits last until something is sent.

If your text box wraps lines or edits its own text, call `set_text` after each change, and pass on `up` and `down` only from its top and bottom rows. In a search, pass on every key.

## What's proved

These hold for every history and every call that returns. The laws about several calls are in [proved.stet](proved.stet).

- Coming back from a browse or a search shows the draft's text, caret and suggestion as they were left, whatever keys were pressed, entries were edited or arrivals came in between. Two presses of `cancel` always get back.
- No key, and no `set_text`, changes the stored entries. `submit` and `receive` only add one at the end.
- Outside a search, `up` from any line but the first keeps the same text and the same place in the history.
- From the first line, `up` goes to the next older entry that passes the filter, and from an entry's last line, `down` goes to the next newer one or to the draft. They miss none, and skip only those that equal a newer entry or the draft.
- An arrival never changes the view. A browse or a search shows the same thing at each step as it would have with no arrivals during it.
- The draft and its suggestion add up to a stored entry, and `submit` returns the text without the suggestion.
- Sending clears the draft only if what was sent begins with all of it.

## What's only tested

Where the caret moves, what the editing keys erase, that scratch edits are kept, which suggestion is chosen and how much of it is accepted, when the filter is on, and what a search finds. There are examples of each, and long random sessions are compared with a plain model. That the caret is never inside a character is checked at run time, and that no call panics is tested on awkward Unicode.

With a million entries, loading took about 0.1 s, a key that scans them all took 10 ms, and a search that finds nothing took 40 ms for each key ([test/large.stet](test/large.stet)). Entries are never dropped, so to limit the history, pass fewer to `Prompt.new`.
