// The rule for line breaks, which the book and the rain share.

// Returns the message for a line that has another kind of break within it. An editor may start a
// new line at any of these, so no comment or cell may run past one.
pub fn mistake_in(line: Str) -> Text? {
  has_break = line.trim().chars
    .any(char => char is '\r' | '\x0b' | '\x0c' | '\u{85}' | '\u{2028}' | '\u{2029}')
  if has_break { "a line has to end in LF or CR LF" } else { none }
}
