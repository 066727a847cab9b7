// The names of columns and segments come from outside, so they may hold anything.

// It stays on one line, and can't steer a terminal or turn the text after it around.
pub fn printable(name: Str) -> Text {
  var text = ""
  for char in name.chars {
    text.push_char(if char.is_unsafe_to_print() { '\u{fffd}' } else { char })
  }

  text
}

// A picture can't measure its text, so this errs on the wide side. It's in hundredths of the font's
// size.
table char_width(char: Char) -> Int {
  ' ' or '.' or ',' or ':' or 'f' or 'i' or 'j' or 'l' or 'r' or 't' => 35
  'M' or 'W' or 'm' or 'w' or '@' or '%' => 102
  'A'..='Z' or '&'                       => 80
  '!'..='~'                              => 60
  '\u{2e3a}'..='\u{2e3b}' or '\u{12000}'..='\u{1254f}' => 500  // dashes, cuneiform
  '\u{fdfd}'                             => 1200               // a whole phrase
  else                                   => 140
}

// The most pixels that a line takes.
pub fn width(line: Str, font_size: Int) -> Int {
  (line.char_list().sum(char_width) * font_size).ceil_div(100)
}

// How many of these characters fit in a width.
fn fitting(chars: [Char], room: Int) -> Int {
  var left = room
  for at, char in chars {
    left -= char_width(char)
    if left < 0 { return at }
  }

  chars.size
}

// A printable name that's at most so many times as wide as its font's size. It keeps both ends,
// since campaigns' names often differ in just one.
pub fn shortened(name: Str, ems: Int) -> Text {
  whole = printable(name)
  chars = whole.char_list()
  if fitting(chars, 100 * ems) == chars.size { return whole }

  room = (100 * ems - char_width('…')) / 2
  head = chars.first_items(fitting(chars, room))
  tail = chars.last_items(fitting(chars.reversed(), room))
  (head + ['…'] + tail).map(char => "{char}").join("")
}

test "a shortened name fits" (name: Text) { expect width(shortened(name, 5), 10) <= 50 }

expect shortened("summer-sale-2026-b", 8) == "summ…026-b"
expect shortened("summer", 8) == "summer"
expect printable("zoë & <co>") == "zoë & <co>"

expect printable("a\nb\tc\u{1b}d\u{202e}e\u{2028}")
  == "a\u{fffd}b\u{fffd}c\u{fffd}d\u{fffd}e\u{fffd}"
