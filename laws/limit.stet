// What the limit may cost. That the entries never pass it is a claim of `Prompt.entries`, and that
// a dropped one isn't offered again is `stay_out_of_reach`.

part of proved

// Sending or receiving loses no entry while there's room. In a full history it loses just the
// oldest, and the new one is stored unless the limit is 0.
pub fn store_an_entry(edit prompt: Prompt, arrival: Text?) -> Text? {
  spec before = (old prompt).entries()
  spec is_full = (old prompt).editor.options.max_entries == before.size

  claim if result is some(text) and not text.is_blank() {
    if not is_full {
      prompt.entries() == before + [text]
    } else if before.size > 0 {
      prompt.entries() == before[1..] + [text]
    } else {
      prompt.entries().size == 0
    }
  } else {
    prompt.entries() == before
  }

  text = arrival else return prompt.submit()
  prompt.receive(text)
  text
}
