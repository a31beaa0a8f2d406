// What forgetting takes away, and what's shown afterward.

part of proved

pub type Way = shown | entry(Text) | containing(Text)

fn forget(edit prompt: Prompt, way: Way) -> List<Text> {
  match way {
    :shown => prompt.forget_shown()
    :entry(entry) => prompt.forget(entry)
    :containing(part) => prompt.forget_containing(part)
  }
}

// Whether an entry with this stored text is to go.
spec fn goes(prompt: Prompt, way: Way, stored: Text) -> Bool {
  view = prompt.view()
  match way {
    :shown => match view.mode {
      :draft => view.suggestion != "" and stored == view.text + view.suggestion
      :entry | :edited_entry => shown_entry(prompt) == stored
      :search(status) => status.found is not none and shown_entry(prompt) == stored
    }
    :entry(entry) => stored == entry
    :containing(part) => not part.is_blank() and stored.contains(part)
  }
}

// Every copy of those entries goes and is reported, and the others stay in their order.
pub fn forget_and_report(edit prompt: Prompt, way: Way) -> List<Text> {
  spec before = old prompt

  claim prompt.entries() == before.entries().filter(entry => not goes(before, way, entry))
  claim is_report_of(result, before.entries().filter(entry => goes(before, way, entry)))

  forget(edit prompt, way)
}

// Their scratch edits go with them. The draft and every other scratch edit stay.
pub fn forget_and_keep_my_typing(edit prompt: Prompt, way: Way) {
  spec before = old prompt

  claim prompt.draft().text == before.draft().text and prompt.draft().caret == before.draft().caret
  claim every entry: Text {
    prompt.editor.text_for(entry)
      == if goes(before, way, entry) { entry } else { before.editor.text_for(entry) }
  }

  _ = forget(edit prompt, way)
}
