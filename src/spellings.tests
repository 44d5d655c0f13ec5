// Enters two names or two labels. The second has to be refused exactly when both have the same
// words, by the rules for spellings in NOTES.md. A text with nothing to see is always refused.
import unicode
import server/scenarios
import ./helpers {
  add_edition, add_mold, added_id, confirm_report, refusal, report_mold, try_add_mold, try_enroll,
  with_foundry, with_server,
}

// ## Generated spellings, given straight to the edits

// Each row is one letter, with the ways to type it. No two rows count as the same.
table Letter | spellings: Str {
  e          | "e E ｅ Ｅ"
  e_acute    | "é É e\u{301} Ｅ\u{301}"
  e_dot      | "ė Ė e\u{307}"
  i          | "i ı I İ ｉ Ｉ I\u{307} i\u{307} ı\u{307} I\u{200b}\u{307}"
  i_acute    | "í Í ı\u{301} İ\u{301}"
  i_low_dot  | "ị Ị ı\u{323} İ\u{323}"
  alpha      | "α Α ά Ά α\u{301} ἀ Ἆ ᾶ α\u{16fe4}\u{301}"
  upsilon    | "υ Υ ύ ϋ Ϋ ΰ"
  sigma      | "σ ς Σ"
  cyrillic_i | "и И"
  short_i    | "й Й и\u{306}"
  one        | "1 １"
  raised_one | "¹"
  apostrophe | "' \u{2018} \u{2019} \u{2bc} \u{ff07}"
  hyphen     | "- \u{2010} \u{2011} \u{2012} \u{2013} \u{2014} \u{2015} \u{2212} \u{ff0d}"
  heron      | "鷺"
}

table Gap     | text: Str {
  space       | " "
  doubled     | "  "
  tab         | "\t"
  line_break  | "\r\n"
  no_break    | "\u{a0}"
  ideographic | "\u{3000}"
  braille     | "\u{2800}"
  split       | " \u{200b} "
}

table Unseen       | text: Str {
  nothing          | ""
  zero_width_space | "\u{200b}"
  joiner           | "\u{200d}"
  byte_order_mark  | "\u{feff}"
  soft_hyphen      | "\u{ad}"
  direction_mark   | "\u{200e}"
  control          | "\u{1}"
  null_notehead    | "\u{1d159}"
  khitan_filler    | "\u{16fe4}"
}

// What a reader sees, which is three letters in one to three words.
data Seen { letters: [Letter; 3], ends_word: [Bool; 2] }

type Form = Int where 0 <= it <= 9  // This counts round a letter's spellings.
data Typing { forms: [Form; 3], unseen: [Unseen; 3], gaps: [Gap; 2], before: Gap?, after: Gap? }

fn typed(seen: Seen, typing: Typing) -> Text {
  var name = "{typing.before?.text else ""}"
  for i, letter in seen.letters {
    spellings = letter.spellings.words().list()
    name.add(spellings[typing.forms[i] % spellings.size])
    name.add(typing.unseen[i].text)
    if i < 2 and seen.ends_word[i] { name.add(typing.gaps[i].text) }
  }

  name + (typing.after?.text else "")
}

fn can_enroll_both(first: Str, second: Str) -> Bool {
  var state = State {}
  tx = saved_state.fake_tx("registrar", Moment.epoch(), registrar_rank)
  _ = state.enroll(tx, "first", first, [:staff], "one hash")
  _ = state.enroll(
    tx,
    "second",
    second,
    [:witness],
    "another",
  ) catch error.Error { status: 409, .. } {
    return false
  }

  true
}

test "a name is enrolled once, however it's typed" (seen: Seen, one: Typing, other: Typing) {
  expect not can_enroll_both(typed(seen, one), typed(seen, other))
}

test "names that read differently are both enrolled" (a: Seen, b: Seen, typings: [Typing; 2]) {
  expect can_enroll_both(typed(a, typings[0]), typed(b, typings[1])) == (a != b)
}

fn can_label_both(first: Str, second: Str) -> Bool {
  var state = State {}
  state.people.put("ann", Person { name: "Ann", roles: [:artist, :staff], token_hash: none })
  tx = saved_state.fake_tx("ann", Moment.epoch())
  _ = state.add_edition(tx, "heron", "Heron", Caps { cap: 8 })
  expect state.add_mold(tx, "first", "heron", first).label == first
  _ = state.add_mold(tx, "second", "heron", second) catch error.Error { status: 409, .. } {
    return false
  }

  true
}

test "a label is recorded once, however it's typed" (seen: Seen, one: Typing, other: Typing) {
  expect not can_label_both(typed(seen, one), typed(seen, other))
}

test "labels that read differently are both recorded" (a: Seen, b: Seen, typings: [Typing; 2]) {
  expect can_label_both(typed(a, typings[0]), typed(b, typings[1])) == (a != b)
}

// Three generated letters seldom differ in just one place, so this tries every pair.
test "two spellings clash exactly when they're of one letter" {
  (a, b) = (each(Letter.all), each(Letter.all))
  for first in a.spellings.words() {
    for second in b.spellings.words() {
      expect can_enroll_both(first, second) == (a != b)
      expect can_label_both(first, second) == (a != b)
    }
  }
}

// This doesn't rely on the table above, so it covers the scripts that nobody thought of.
test "no character of any script makes a new name by changing its case or its normal form" {
  set_time_limit(2m)
  for code in 0..=0x10ffff {
    c = Char.of(u32(code)) else continue
    if unicode.category(c) is :unassigned | :private_use { continue }

    name = "x{c}"
    for retyped in [unicode.upper(name), unicode.lower(name), unicode.nfd(name)] {
      if retyped != name { expect not can_enroll_both(name, retyped) }
    }
  }
}

test "a full-width character clashes with its own ASCII one, and no other" {
  for wide in u8('!')..=u8('~') {
    name = "{Char.of(u32(wide) + 0xfee0) else panic("it's a character")}"
    for narrow in u8('!')..=u8('~') {
      expect can_enroll_both(name, "{Char(narrow)}") == (wide.lower_ascii() != narrow.lower_ascii())
    }
  }
}

test "no edit takes a text in which nothing can be seen" {
  text = "{each(Unseen.all).text}{each(Gap.all).text}{each(Unseen.all).text}"
  expect VisibleName.of(text) is none and VisibleWords.of(text) is none
}

// ## Examples, sent to the server

test "a name isn't enrolled again when it's pasted with other spaces" with scenarios {
  with_server(() => {
    expect try_enroll("Sam Lee", ["staff"]).status() == 201
    for pasted in ["Sam  Lee", "Sam\u{a0}Lee", "Sam Lee\u{200b}"] {
      expect try_enroll(pasted, ["witness"]).status() == 409
    }
  })
}

test "a retired mold can't be recorded again in Turkish capitals, or in full-width ones"
    with scenarios {
  with_foundry(cap: 8, it => {
    report = added_id(report_mold(it.sam, add_mold(it.sam, it.edition, "Kalıp 1")))
    expect confirm_report(it.wes, report).status() == 200
    for label in ["KALIP 1", "kalip 1", "ＫＡＬＩＰ １"] {
      expect refusal(try_add_mold(it.sam, it.edition, label)) == "409 label_taken"
    }

    second = try_add_mold(it.sam, it.edition, "Kalıp 2")
    expect second.status() == 201 and second.text_at("label") == "Kalıp 2"
    expect try_add_mold(it.sam, add_edition(it.ann, 8), "KALIP 1").status() == 201
  })
}

test "a name or a label is taken in its other spelling, whichever came first" with scenarios {
  (one, other) = each(
    ("Ayşe Yılmaz", "AYŞE YILMAZ"),
    ("Ali", "ALİ"),
    ("Νίκος", "ΝΙΚΟΣ"),
    ("O'Neil", "O’Neil"),
    ("Jo-Ann", "Jo\u{2011}Ann"),
    ("Kim", "Kim\u{1d159}"),
  )

  (first, second) = each((one, other), (other, one))
  with_foundry(cap: 8, it => {
    expect try_enroll(first, ["staff"]).status() == 201
    expect refusal(try_enroll(second, ["witness"])) == "409 name_taken"
    expect try_add_mold(it.sam, it.edition, first).status() == 201
    expect refusal(try_add_mold(it.sam, it.edition, second)) == "409 label_taken"
  })
}

test "an accent on a Latin letter makes another name or label, and so does a hyphen"
    with scenarios {
  with_foundry(cap: 8, it => {
    for text in ["Nga", "Ngà", "A-1", "A1"] {
      expect try_enroll(text, ["staff"]).status() == 201
      expect try_add_mold(it.sam, it.edition, text).status() == 201
    }
  })
}
