// These tests break each rule in rules.stet on purpose. The routes never do, so nothing else would
// notice if a rule were weakened or removed. They start from the sample in state.tests.
import ./rows { Outcome }

// Returns the name of the first rule that this edit of the sample breaks, or "none".
fn broken_rule(user_id: Str, make_edit: fn(edit State)) -> Text {
  before = sample()
  rank = if user_id == "registrar" { registrar_rank } else { 0 }
  var after = copy before, tx = saved_state.fake_tx(user_id, Moment.epoch(), rank)
  make_edit(edit after)
  saved_state.run_rules(before, after, edit tx)
  if tx.broken_rule is some(rule) { "{rule.text()}" } else { "none" }
}

test "only the registrar changes people" {
  expect broken_rule("registrar", state => state.add_person("cy", [:witness])) == "none"
  expect broken_rule("sam", state => state.add_person(each("cy", "sam"), [:witness]))
    == "only the registrar changes people"
}

test "nobody is removed or renamed" {
  renamed = Person { name: "someone else", roles: [], token_hash: none }
  expect broken_rule("registrar", state => state.add_person("sam", [])) == "none"
  expect broken_rule("registrar", state => state.people.remove("sam"))
    == "nobody is removed or renamed"
  expect broken_rule("registrar", state => state.people.put("sam", renamed))
    == "nobody is removed or renamed"
}

test "nobody is enrolled under another's name" {
  rule = "nobody is enrolled under another's name"
  expect broken_rule("registrar", state => state.add_person("Sam\u{200b}", [:witness])) == rule
  expect broken_rule("registrar", state => {
    for name in ["cy", "Cy"] { state.add_person(name, []) }
  }) == rule
}

test "two people who already share a name can still be dismissed" {
  var before = sample(), tx = saved_state.fake_tx("registrar", Moment.epoch(), registrar_rank)
  before.add_person("Sam\u{200b}", [:witness])
  var after = copy before
  _ = after.set_roles(tx, "Sam\u{200b}", [])
  saved_state.run_rules(before, after, edit tx)
  expect tx.broken_rule is none
}

test "only its artist enters an edition" {
  expect broken_rule("bo", state => state.editions.put("new", edition_by("bo"))) == "none"
  (user, artist) = each(("bo", "ann"), ("sam", "sam"))
  expect broken_rule(user, state => state.editions.put("new", edition_by(artist)))
    == "only its artist enters an edition"
}

test "only an edition's cap and split change" {
  raised = Edition { ..edition_by("ann"), cap: 3 }
  expect broken_rule("ann", state => state.editions.put("uncast", raised)) == "none"
  expect broken_rule("bo", state => state.editions.put(each("heron", "uncast"), edition_by("bo")))
    == "only an edition's cap and split change"
}

test "an edition is never removed, retitled or redated, even before casting" {
  rule = "only an edition's cap and split change"
  retitled = Edition { ..edition_by("ann"), title: "Egret" }
  redated = Edition { ..edition_by("ann"), entered_at: Moment.epoch() - 1h }
  expect broken_rule("ann", state => state.editions.put("uncast", each(retitled, redated))) == rule
  expect broken_rule("ann", state => state.editions.remove("uncast"))
    == "only its artist enters an edition"
}

test "after casting, a cap never rises or goes below its total" {
  rule = "after casting, a cap never rises or goes below its total"
  (egret, raised) = (lowered_edition(), Edition { ..edition_by("ann"), cap: 3 })
  expect broken_rule("ann", state => state.editions.put("egret", egret.moved_to(2))) == "none"
  expect broken_rule("ann", state => state.editions.put("egret", egret.moved_to(each(1, 5, 8))))
    == rule
  expect broken_rule("ann", state => state.editions.put("heron", raised)) == rule
}

test "an edition lists just the changes to its cap since casting" {
  (egret, lowered) = (lowered_edition(), lowered_edition().moved_to(3))
  (first, second) = (lowered.cap_lowerings[0], lowered.cap_lowerings[1])
  backdated = Signature { by: "ann", at: Moment.epoch() - 1h }
  (id, wrong) = each(
    ("egret", Edition { ..egret, cap: 3 }),
    ("egret", Edition { ..egret, cap_lowerings: [] }),
    ("egret", egret.moved_to(4)),
    ("egret", Edition { ..lowered, cap: 2 }),
    ("egret", Edition { ..lowered, cap_lowerings: [second] }),
    ("egret", Edition { ..lowered, cap_lowerings: [second, first] }),
    ("egret", Edition { ..lowered, cap_lowerings: [first, Lowering { ..second, from: 8 }] }),
    (
      "egret",
      Edition { ..lowered, cap_lowerings: [first, Lowering { ..second, recorded: signed("bo") }] },
    ),
    (
      "egret",
      Edition { ..lowered, cap_lowerings: [first, Lowering { ..second, recorded: backdated }] },
    ),
    ("uncast", edition_by("ann").moved_to(1)),
    ("new", egret),
  )

  expect broken_rule("ann", state => state.editions.put(id, wrong))
    == "an edition lists just the changes to its cap since casting"
}

test "after casting, a split stays, and no part grows or goes below its total" {
  (crane, egret) = (split_edition(), lowered_edition())
  expect broken_rule("ann", state => state.editions.put("crane", crane.moved_to(2, 1))) == "none"
  expect broken_rule("ann", state => state.editions.put("egret", egret.moved_to(4, 2))) == "none"
  (id, wrong) = each(
    ("crane", crane.moved_to(5)),
    ("crane", crane.moved_to(5, 1)),
    ("crane", crane.moved_to(4, 3)),
    ("crane", crane.moved_to(2, 2)),
    ("crane", crane.moved_to(3, 0)),
    ("egret", egret.moved_to(4, 1)),
  )

  expect broken_rule("ann", state => state.editions.put(id, wrong))
    == "after casting, a split stays, and no part grows or goes below its total"
}

test "an edition lists each change to its split since casting" {
  lowered = split_edition().moved_to(4, 1)
  listed = lowered.cap_lowerings[0]
  (id, wrong) = each(
    ("egret", Edition { ..lowered_edition(), proof_cap: 2 }),
    ("crane", Edition { ..lowered, cap_lowerings: [Lowering { ..listed, proof_cap_from: none }] }),
    ("crane", Edition { ..lowered, cap_lowerings: [Lowering { ..listed, proof_cap_to: 2 }] }),
  )

  expect broken_rule("ann", state => state.editions.put(id, wrong))
    == "an edition lists just the changes to its cap since casting"
}

test "staff add a mold to an edition, and it's never rewritten" {
  rule = "staff add a mold to an edition, and it's never rewritten"
  stray = Mold { ..mold_by("sam"), edition: "nothing" }
  backdated = Mold { ..mold_by("sam"), recorded: Signature { by: "sam", at: Moment.epoch() - 1h } }
  expect broken_rule("sam", state => state.molds.put("new", mold_by("sam"))) == "none"
  expect broken_rule("sam", state => state.molds.put("new", each(mold_by("dee"), stray, backdated)))
    == rule
  expect broken_rule("ann", state => state.molds.put("new", mold_by("ann"))) == rule
  expect broken_rule("dee", state => state.molds.put("rubber", mold_by("dee"))) == rule
  expect broken_rule("sam", state => state.molds.remove("rubber")) == rule
}

test "no label is recorded twice in an edition" {
  rule = "no label is recorded twice in an edition"
  again = mold_by("sam", each("Rubber", " RUBBER\u{200b}", "torn", "cut"))
  elsewhere = Mold { ..again, edition: "uncast" }
  expect broken_rule("sam", state => state.molds.put("new", elsewhere)) == "none"
  expect broken_rule("sam", state => state.molds.put("new", again)) == rule
  expect broken_rule("sam", state => {
    for label in ["wax", "Wax"] { state.molds.put(label, mold_by("sam", label)) }
  }) == rule
}

test "staff record a piece, in the edition of its mold" {
  rule = "staff record a piece, in the edition of its mold"
  proof = piece_by("sam", :proof)
  expect broken_rule("sam", state => state.pieces.put("new", proof)) == "none"
  expect broken_rule("dee", state => state.pieces.put("new", proof)) == rule
  expect broken_rule("ann", state => state.pieces.put("new", piece_by("ann", :proof))) == rule
  stray = each(Piece { ..proof, mold: "nothing" }, Piece { ..proof, edition: "another" })
  expect broken_rule("sam", state => state.pieces.put("new", stray)) == rule
}

test "a piece stays as it was recorded, unless it fails or is reinstated" {
  rule = "a piece stays as it was recorded, unless it fails or is reinstated"
  (first, fifth) = (piece_by("sam", :numbered(1)), piece_by("sam", :numbered(5)))
  second = piece_by("sam", :numbered(2))
  expect broken_rule("dee", state => state.pieces.put("first", first.failed("dee"))) == "none"
  expect broken_rule("sam", state => state.pieces.remove(each("first", "cracked"))) == rule
  expect broken_rule("sam", state => state.pieces.put("first", each(second, second.failed("sam"))))
    == rule
  renumbered = second.failed("sam").reinstated("dee")
  expect broken_rule(
    "dee",
    state => state.pieces.put("cracked", each(renumbered, fifth.failed("dee"))),
  ) == rule
}

test "a piece lists just the failures that were undone" {
  (sound, failed) = (twice_failed_piece().reinstated("dee"), restored_piece().failed("dee"))
  expect broken_rule("dee", state => state.pieces.put("cracked again", sound)) == "none"
  expect broken_rule("dee", state => state.pieces.put("restored", failed)) == "none"

  (first, second) = (sound.reinstatements[0], sound.reinstatements[1])
  backdated = Statement {
    ..second.failure,
    signed: Signature { by: "dee", at: Moment.epoch() - 1h },
  }

  (id, wrong) = each(
    ("cracked", piece_by("sam", :numbered(5))),
    ("cracked again", Piece { ..sound, reinstatements: [first] }),
    ("cracked again", Piece { ..sound, reinstatements: [second] }),
    ("cracked again", Piece { ..sound, reinstatements: [second, first] }),
    ("cracked again", Piece { ..sound, reinstatements: [first, second, second] }),
    (
      "cracked again",
      Piece {
        ..sound,
        reinstatements: [first, Reinstatement { ..second, failure: stated("sam") }],
      },
    ),
    (
      "cracked again",
      Piece { ..sound, reinstatements: [first, Reinstatement { ..second, failure: backdated }] },
    ),
    ("restored", Piece { ..failed, reinstatements: [] }),
    ("restored", Piece { ..failed, reinstatements: [first, second] }),
    ("new", piece_by("dee", :proof).failed("dee").reinstated("dee")),
  )

  expect broken_rule("dee", state => state.pieces.put(id, wrong))
    == "a piece lists just the failures that were undone"
}

test "staff reinstate a piece" {
  (user, signer) = each(("ann", "ann"), ("wes", "wes"), ("registrar", "registrar"), ("dee", "sam"))
  forged = twice_failed_piece().reinstated(signer)
  expect broken_rule(user, state => state.pieces.put("cracked again", forged))
    == "staff reinstate a piece"
}

test "staff record a failure" {
  (user, signer) = each(("ann", "ann"), ("dee", "sam"))
  failed = piece_by("sam", :numbered(1)).failed(signer)
  expect broken_rule(user, state => state.pieces.put("first", failed)) == "staff record a failure"
}

test "no number is issued twice" {
  again = piece_by("sam", each(Mark.numbered(1), :numbered(5)))
  expect broken_rule("sam", state => state.pieces.put("new", again)) == "no number is issued twice"
}

test "no number is issued twice among the proofs, though a cast may have it" {
  first = piece_by("sam", :numbered_proof(1))
  expect broken_rule("sam", state => state.pieces.put("new", first)) == "none"
  expect broken_rule("sam", state => {
    state.pieces.put("destroyed", first.failed("sam"))
    state.pieces.put("new", first)
  }) == "no number is issued twice"
}

test "no edition goes over its cap" {
  broken = broken_rule("sam", state => {
    state.pieces.put("second", piece_by("sam", :numbered(2)))
    state.pieces.put("third", piece_by("sam", :proof))
  })

  expect broken == "no edition goes over its cap"
}

test "a reinstated piece counts against its edition's cap" {
  broken = broken_rule("sam", state => {
    state.pieces.put("second", piece_by("sam", :numbered(2)))
    state.pieces.put("cracked", piece_by("sam", :numbered(5)).failed("sam").reinstated("sam"))
  })

  expect broken == "no edition goes over its cap"
}

fn rule_broken_by_adding(marks: [Mark]) -> Text {
  broken_rule("sam", state => {
    for i, mark in marks { state.pieces.put("new {i}", crane_piece(mark)) }
  })
}

test "no part of a split edition goes over its cap" {
  (fitting, extra): (List<Mark>, Mark) = each(
    ([:numbered(2), :numbered(3)], :numbered(4)),
    ([:proof], :numbered_proof(1)),
    ([:numbered_proof(1)], :proof),
  )

  expect rule_broken_by_adding(fitting) == "none"
  expect rule_broken_by_adding(fitting + [extra]) == "no part of a split edition goes over its cap"
}

test "nothing is cast from a destroyed mold" {
  late = Piece { ..piece_by("sam", :proof), mold: each("torn", "cut") }
  expect broken_rule("sam", state => state.pieces.put("new", late))
    == "nothing is cast from a destroyed mold"
}

test "staff report a mold that's in use" {
  expect broken_rule("sam", state => state.reports.put("new", report_by("sam", "rubber", :pending)))
    == "none"
  (user, signer, mold) = each(
    ("wes", "wes", "rubber"),
    ("dee", "sam", "rubber"),
    ("sam", "sam", "torn"),
    ("sam", "sam", "cut"),
    ("sam", "sam", "nothing"),
  )
  expect broken_rule(user, state => state.reports.put("new", report_by(signer, mold, :pending)))
    == "staff report a mold that's in use"
}

test "a report is in the edition of its mold" {
  stray = Report { ..report_by("sam", "rubber", :pending), edition: "uncast" }
  expect broken_rule("sam", state => state.reports.put("new", stray))
    == "staff report a mold that's in use"
}

test "a report stays as it was made, and is closed once" {
  rule = "a report stays as it was made, and is closed once"
  confirmed: Outcome = :confirmed(stated("dee"))
  expect broken_rule("dee", state => state.reports.remove(each("open", "closed"))) == rule
  expect broken_rule("dee", state => state.reports.put("open", report_by("sam", "torn", confirmed)))
    == rule
  reopened = report_by("sam", "cut", each(Outcome.pending, confirmed, :withdrawn(stated("dee"))))
  expect broken_rule("dee", state => state.reports.put("closed", reopened)) == rule
}

test "a witness other than its reporter confirms a report" {
  witnessed = report_by("dee", "torn", :confirmed(stated("wes")))
  expect broken_rule("wes", state => state.reports.put("open", witnessed)) == "none"
  (user, signer) = each(("dee", "dee"), ("sam", "sam"), ("dee", "wes"))
  unwitnessed = report_by("dee", "torn", :confirmed(stated(signer)))
  expect broken_rule(user, state => state.reports.put("open", unwitnessed))
    == "a witness other than its reporter confirms a report"
}

test "staff withdraw a report" {
  withdrawn = report_by("dee", "torn", :withdrawn(stated("sam")))
  expect broken_rule("sam", state => state.reports.put("open", withdrawn)) == "none"
  (user, signer) = each(("wes", "wes"), ("dee", "sam"))
  forged = report_by("dee", "torn", :withdrawn(stated(signer)))
  expect broken_rule(user, state => state.reports.put("open", forged)) == "staff withdraw a report"
}
