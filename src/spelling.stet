// Pasted text often has no-break spaces, or accents that are stored apart from their letters. A
// Name refuses both, but each has only one meaning, so the command respells them.

import unicode

pub fn respelled(text: Str) -> Text { unicode.nfc(text.replace("\u{a0}", " ")) }

// The same, for a sheet's many cells. Most are ASCII, which needs no work and no new memory.
pub fn respell_into(edit out: Text, text: Str) {
  out.clear()
  if text.is_ascii() { out.add(text) } else { out = respelled(text) }
}
