// Says when two receipts, or two buyers' names, are the same.
import unicode

// The first and last code point of each range. Unicode's dashes include hyphens and minus signs.
const dash_ranges: List<Int> = unicode.property_ranges("Dash") else panic("Unicode defines it")

const dot_above = '\u{307}'

// Returns a key to compare names by. Like `unicode.name_key`, it ignores case and outer spaces. It
// also ignores invisible characters, and has just one dash, one space and one letter i.
pub fn name_key(typed: Str) -> Text {
  // Invisible characters go first, since one may split a run of spaces or an accented letter.
  var visible = ""
  for char in typed.chars {
    if char.is_space() {
      if not visible.ends_with(" ") { visible.push(' ') }
    } else if not is_invisible(char) {
      visible.push_char(if is_dash(char) { '-' } else { char })
    }
  }

  key = unicode.name_key(visible)
  if key.is_ascii() { key } else { with_one_i(key) }
}

fn is_invisible(char: Char) -> Bool {
  unicode.is_default_ignorable(char) or unicode.category(char) is :control
}

fn is_dash(char: Char) -> Bool {
  if Int(char) < 128 { return char == '-' }
  dash_ranges.chunks(2).any(range => range[0] <= Int(char) <= range[1])
}

// In lower case, İ is an i with a dot above, which may come after other accents.
fn with_one_i(lower_case: Str) -> Text {
  decomposed = unicode.nfd(lower_case)
  var key = "", is_on_i = false
  for char in decomposed.chars {
    if unicode.category(char) is not :nonspacing_mark { is_on_i = char is 'i' | 'ı' }
    if not (is_on_i and char == dot_above) {
      key.push_char(if char == 'ı' { 'i' } else { char })
    }
  }

  key
}
