// What a reader can see of a text.
import unicode

// The blank Braille pattern is a symbol to Unicode, but is drawn as a space.
fn is_gap(c: Char) -> Bool { c.is_space() or c == '\u{2800}' }

fn leaves_a_mark(c: Char) -> Bool {
  not (is_gap(c) or unicode.is_default_ignorable(c) or unicode.category(c) is :control)
}

pub fn shows_something(text: Str) -> Bool { text.chars.any(c => leaves_a_mark(c)) }

expect not shows_something(
  each("", " \t\n", "\u{a0}", "\u{200b}", "\u{feff}", "\u{ad}", "\u{200f}", "\u{3164}", "\u{2800}")
)

expect not shows_something(each("\u{0}", "\u{1f}", "\u{7f}", "\u{fe0f} \u{e0041}"))
expect shows_something(each("a", ".", "\u{200b}7", "鷺", "🗿", "می\u{200c}خواهم", "👩\u{200d}🎨"))

// Two names have the same key if they show the same words, apart from case.
pub fn name_key(name: Str) -> Text {
  var seen = ""
  for c in name.chars {
    if is_gap(c) { seen.push(' ') } else if leaves_a_mark(c) { seen.push_char(c) }
  }

  unicode.name_key(seen.words().list().join(" "))
}
