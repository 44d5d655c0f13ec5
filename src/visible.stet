// What a reader can see of a text.
import unicode

// The blank Braille pattern is a symbol to Unicode, but is drawn as a space.
fn is_gap(c: Char) -> Bool { c.is_space() or c == '\u{2800}' }

// The null notehead and the Khitan filler are drawn as nothing, but Unicode doesn't ignore them.
fn is_ignorable(c: Char) -> Bool {
  unicode.is_default_ignorable(c) or c is '\u{1d159}' | '\u{16fe4}'
}

fn leaves_a_mark(c: Char) -> Bool {
  not (is_gap(c) or is_ignorable(c) or unicode.category(c) is :control)
}

pub fn shows_something(text: Str) -> Bool { text.chars.any(c => leaves_a_mark(c)) }

expect not shows_something(
  each("", " \t\n", "\u{a0}", "\u{200b}", "\u{feff}", "\u{ad}", "\u{200f}", "\u{3164}", "\u{2800}")
)

expect not shows_something(each("\u{0}", "\u{1f}", "\u{7f}", "\u{fe0f} \u{e0041}"))
expect shows_something(each("a", ".", "\u{200b}7", "鷺", "🗿", "می\u{200c}خواهم", "👩\u{200d}🎨"))

// How far each full-width character is above its ASCII one.
const full_width_offset = 0xfee0

// The ASCII character that this one counts as, or else itself.
fn plain_form(c: Char) -> Char {
  match c {
    'ı' => 'i'
    '\u{2018}' | '\u{2019}' | '\u{2bc}' => '\''
    '\u{2010}'..='\u{2015}' | '\u{2212}' => '-'
    '\u{ff01}'..='\u{ff5e}' => Char(u8(Int(c) - full_width_offset))
    else => c
  }
}

// Greek capitals drop their accents, and İ folds to an i with a dot above.
fn accent_counts(accent: Char, letter: Char) -> Bool {
  is_greek = unicode.is_letter(letter) and unicode.script(letter) is :greek
  not (is_greek or (letter == 'i' and accent == '\u{307}'))
}

// Two names have the same key if they show the same words, by the rules for spellings in NOTES.md.
pub fn name_key(name: Str) -> Text {
  var seen = ""
  for c in name.chars {
    if is_gap(c) { seen.push(' ') } else if leaves_a_mark(c) { seen.push_char(c) }
  }

  // Fold the case first, since that makes a letter of the mark under ᾳ, whose capitals are ΑΙ.
  folded = unicode.nfd(unicode.name_key(seen.words().list().join(" ")))
  var key = "", letter: Char = ' '
  for c in folded.chars {
    if unicode.category(c) is not :nonspacing_mark {
      letter = plain_form(c)
      key.push_char(letter)
    } else if accent_counts(c, letter) {
      key.push_char(c)
    }
  }

  key
}
