// A prompt in the terminal. `meaning` turns its keys into the package's, and `draw` shows the view.

import recall { Key, Prompt, Span, View }
import screen_io
import terminal
import unicode
import extra/term_ui as ui
import extra/tui { Run, Style }

const past: List<Text> = [
  "git status",
  "git commit --amend --no-edit",
  "select name\nfrom guests\nwhere seat is null",
  "git status",
  "make test",
]

const help = """
    Up/Down: browse   Ctrl-R: search   Right: accept   Ctrl-Right: accept a word   Esc: back
    Alt-Enter: new line   Alt-R: revert   Ctrl-O: another session sends a line   Ctrl-C: quit
    Ctrl-X: forget what's shown   Alt-P: send privately
    """

const faint = Style { dim: true }

fn meaning(event: tui.Event) -> Key? {
  match event {
    :paste(text) => :insert(text.replace("\r\n", "\n").replace("\r", "\n"))
    :key(:char(c), :plain) => :insert("{c}")
    :key(:enter, :alt) => :insert("\n")
    :key(:backspace, :plain) => :backspace
    :key(:delete, :plain) => :delete
    :key(:char('w'), :ctrl) => :delete_word
    :key(:left, :plain) => :left
    :key(:right, :plain) => :right
    :key(:left, :ctrl | :alt) => :word_left
    :key(:right, :ctrl | :alt) => :word_right
    :key(:home, :plain) => :home
    :key(:end, :plain) => :end
    :key(:up, :plain) => :up
    :key(:down, :plain) => :down
    :key(:char('r'), :ctrl) => :search
    :key(:tab, :plain) => :accept
    :key(:escape, :plain) => :cancel
    :key(:char('r'), :alt) => :revert
    else => none
  }
}

// Returns false for an event that's left to the terminal, such as Ctrl-C.
fn handle(edit prompt: Prompt, event: tui.Event) -> Bool {
  match event {
    :key(:enter, :plain) => if prompt.submit() is some(text) { ui.print("sent: {text}") }
    // These two don't print the text, which may be a password.
    :key(:char('p'), :alt) => if prompt.submit_privately() is not none {
      ui.print("sent privately")
    }
    :key(:char('x'), :ctrl) => if not prompt.forget_shown().is_empty() {
      ui.print("forgot an entry", faint)
    }
    :key(:char('o'), :ctrl) => {
      entry = "git checkout ticket-{prompt.entries().size}"
      prompt.receive(entry)
      ui.print("another session sent: {entry}", faint)
    }
    else => prompt.press(meaning(event) else return false)
  }

  true
}

fn draw(view: View) {
  title = match view.mode {
    :draft => "draft"
    :entry => "history"
    :edited_entry => "history, edited"
    :search(status) if status.found is none and status.query != "" => "no match: {status.query}"
    :search(status) => "search: {status.query}"
  }

  ui.panel(title, () => ui.styled_text(runs(view)))
  ui.styled_text([Run { text: help, style: faint }])
}

// The caret is a block in reverse video. It rests on a no-break space at the end of a line, since
// an ordinary one would be trimmed.
fn runs(view: View) -> List<Run> {
  found: Span? = if view.mode is :search(status) { status.found } else { none }
  var runs = List<Run>(), at = 0
  for grapheme in unicode.graphemes(view.text + view.suggestion + "\u{a0}") {
    style = Style {
      reverse: at <= view.caret < at + grapheme.size,
      dim: at >= view.text.size and view.suggestion != "",
      underline: found is some(span) and span.start <= at < span.end,
    }

    if style.reverse {
      (block, rest) = under_the_caret(grapheme)
      runs.push(Run { text: block, style })
      runs.push(Run { text: rest, style: Style { ..style, reverse: false } })
    } else {
      runs.push(Run { text: grapheme.replace("\n", "\u{a0}\n"), style })
    }

    at += grapheme.size
  }

  runs
}

// Returns the caret's block, and what's drawn after it. Any space is trimmed where a line wraps, so
// no-break ones take its place, and a zero-width one lets the line still wrap there. A line break,
// a tab or an invisible character may get no cell, so the caret has its own in front of it.
fn under_the_caret(grapheme: Str) -> (Text, Text) {
  width = unicode.display_width(grapheme)
  if width == 0 or grapheme is "\u{2028}" | "\u{2029}" { return ("\u{a0}", grapheme) }
  if grapheme.is_blank() { return ("\u{a0}", "\u{a0}".repeat(width - 1) + "\u{200b}") }
  (grapheme.replace(" ", "\u{a0}"), "")
}

fn screen(edit prompt: Prompt) {
  ui.intercept_keys(event => handle(edit prompt, event))
  draw(prompt.view())
}

fn main() {
  var prompt = Prompt.new(past)
  _ = terminal.in_place(2s, window => with screen_io.ScreenIo = window.io() {
    ui.run(edit prompt, (edit current, edit provider) => with ui.View = edit provider {
      screen(edit current)
    })
  })
}
