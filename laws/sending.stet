// Sending privately. Its own claim says that it leaves the entries alone.

part of proved

// Apart from the entries, it does just what sending does. The editor has the draft, the search and
// the scratch edits.
pub fn send_both_ways(edit openly: Prompt, edit privately: Prompt) -> Bool {
  proved require identical(openly, privately)
  claim result and identical(openly.editor, privately.editor)

  openly.submit() == privately.submit_privately()
}
