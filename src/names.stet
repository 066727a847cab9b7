// The names of columns and segments come from outside, so they may hold anything.

// It stays on one line, and can't steer a terminal or turn the text after it around.
pub fn printable(name: Str) -> Text {
  var text = ""
  for char in name.chars {
    text.push_char(if char.is_unsafe_to_print() { '\u{fffd}' } else { char })
  }

  text
}

expect printable("zoë & <co>") == "zoë & <co>"

expect printable("a\nb\tc\u{1b}d\u{202e}e\u{2028}")
  == "a\u{fffd}b\u{fffd}c\u{fffd}d\u{fffd}e\u{fffd}"
