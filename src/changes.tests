// Enters two names or two labels that are typed in generated ways. The second has to be refused
// exactly when a reader would see the same words in both, apart from case.

table Letter | lower: Str | upper: Str | decomposed: Str {
  e          | "e"        | "E"        | "e"
  e_acute    | "é"        | "É"        | "e\u{301}"
  heron      | "鷺"       | "鷺"       | "鷺"
}

table Gap     | text: Str {
  space       | " "
  doubled     | "  "
  tab         | "\t"
  line_break  | "\r\n"
  no_break    | "\u{a0}"
  ideographic | "\u{3000}"
  braille     | "\u{2800}"
  split       | " \u{200b} "
}

table Unseen       | text: Str {
  nothing          | ""
  zero_width_space | "\u{200b}"
  joiner           | "\u{200d}"
  byte_order_mark  | "\u{feff}"
  soft_hyphen      | "\u{ad}"
  direction_mark   | "\u{200e}"
  control          | "\u{1}"
}

// What a reader sees, which is three letters in one to three words.
data Seen { letters: [Letter; 3], ends_word: [Bool; 2] }

type Form = lower | upper | decomposed
data Typing { forms: [Form; 3], unseen: [Unseen; 3], gaps: [Gap; 2], before: Gap?, after: Gap? }

fn typed(seen: Seen, typing: Typing) -> Text {
  var name = "{typing.before?.text else ""}"
  for i, letter in seen.letters {
    name.add(match typing.forms[i] {
      :lower => letter.lower
      :upper => letter.upper
      :decomposed => letter.decomposed
    })

    name.add(typing.unseen[i].text)
    if i < 2 and seen.ends_word[i] { name.add(typing.gaps[i].text) }
  }

  name + (typing.after?.text else "")
}

fn can_enroll_both(first: Str, second: Str) -> Bool {
  var state = State {}
  tx = saved_state.fake_tx("registrar", Moment.epoch(), registrar_rank)
  _ = state.enroll(tx, "first", first, [:staff], "one hash")
  _ = state.enroll(
    tx,
    "second",
    second,
    [:witness],
    "another",
  ) catch error.Error { status: 409, .. } {
    return false
  }

  true
}

test "a name is enrolled once, however it's typed" (seen: Seen, one: Typing, other: Typing) {
  expect not can_enroll_both(typed(seen, one), typed(seen, other))
}

test "names that read differently are both enrolled" (a: Seen, b: Seen, typings: [Typing; 2]) {
  expect can_enroll_both(typed(a, typings[0]), typed(b, typings[1])) == (a != b)
}

fn can_label_both(first: Str, second: Str) -> Bool {
  var state = State {}
  state.people.put("ann", Person { name: "Ann", roles: [:artist, :staff], token_hash: none })
  tx = saved_state.fake_tx("ann", Moment.epoch())
  _ = state.add_edition(tx, "heron", "Heron", Caps { cap: 8 })
  expect state.add_mold(tx, "first", "heron", first).label == first
  _ = state.add_mold(tx, "second", "heron", second) catch error.Error { status: 409, .. } {
    return false
  }

  true
}

test "a label is recorded once, however it's typed" (seen: Seen, one: Typing, other: Typing) {
  expect not can_label_both(typed(seen, one), typed(seen, other))
}

test "labels that read differently are both recorded" (a: Seen, b: Seen, typings: [Typing; 2]) {
  expect can_label_both(typed(a, typings[0]), typed(b, typings[1])) == (a != b)
}
