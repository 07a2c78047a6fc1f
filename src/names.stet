// The names of charts, sides, counters, states, messages and pairs.

// Returns whether `text` is a name. Names are plain, so that one can't pass for part of a report.
pub fn is_name(text: Str) -> Bool {
  not text.is_empty()
    and text.bytes.all(byte => byte is 'a'..='z' | 'A'..='Z' | '0'..='9' | '_' | '-')
}

expect is_name("line-1") and is_name("PICK_OK")
expect not is_name("") and not is_name("a:b") and not is_name("é")
