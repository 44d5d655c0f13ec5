import tasks
import server/scenarios { kill, start }
import ./helpers {
  add_edition, add_mold, added_id, cast, confirm_report, enroll, refusal, report_mold, try_add_mold,
  with_foundry,
}

with scenarios

test "staff record an edition's molds, and its artist reviews them" {
  with_foundry(cap: 2, it => {
    _ = add_mold(it.sam, add_edition(it.ann, 5))
    added = try_add_mold(it.sam, it.edition, "Spare")
    expect added.status() == 201 and added.text_at("recorded.by.name") == "Sam"

    molds = it.ann.get("/editions/{it.edition}/molds")
    expect molds.int_at("items.size") == 2 and molds.json_at("items.1") == added.body
    expect enroll("Bo", ["artist"]).get("/editions/{it.edition}/molds").status() == 404
  })
}

test "a mold needs an edition, and only staff record one" {
  with_foundry(cap: 2, it => {
    expect try_add_mold(it.sam, "nothing", "Spare").status() == 404
    for client in [it.ann, it.wes] {
      expect refusal(try_add_mold(client, it.edition, "Spare")) == "403 wrong_role"
    }
  })
}

test "a label is recorded once in an edition, and another edition may use it" {
  with_foundry(cap: 80, it => {
    for label in ["Rubber A", "rubber a", "Rubber  A", "Rubber A\u{200b}"] {
      expect refusal(try_add_mold(it.sam, it.edition, label)) == "409 label_taken"
    }

    expect try_add_mold(it.sam, it.edition, "Rubber B").status() == 201
    expect it.ann.get("/editions/{it.edition}/molds").int_at("items.size") == 2
    beas = add_edition(enroll("Bea", ["artist"]), 80)
    expect try_add_mold(it.sam, beas, "Rubber A").status() == 201
  })
}

test "a destroyed mold can't be recorded again, so its replacement needs a new label" {
  with_foundry(cap: 80, it => {
    report = added_id(report_mold(it.sam, it.mold))
    expect refusal(try_add_mold(it.sam, it.edition, "Rubber A")) == "409 label_taken"

    expect confirm_report(it.wes, report).status() == 200
    kill()
    start([])
    expect refusal(try_add_mold(it.sam, it.edition, "Rubber A")) == "409 label_taken"
    expect cast(it.sam, add_mold(it.sam, it.edition, "Rubber A2"), 1).status() == 201
  })
}

test "when twenty requests record one label at once, only one gets it" {
  with_foundry(cap: 80, it => {
    replies = simulate(
      only: [],
      () => tasks.map_index(20, _ => try_add_mold(it.sam, it.edition, "Plaster")),
    )
    refused = replies.filter(reply => reply.status() != 201)
    expect refused.size == 19 and refused.all(reply => refusal(reply) == "409 label_taken")
    expect it.ann.get("/editions/{it.edition}/molds").int_at("items.size") == 2
  })
}

// This is short enough for the simulation to try many more orders.
test "when two of the staff record one label at once, only one gets it" {
  with_foundry(cap: 80, it => {
    (sams, dees) = simulate(
      only: [],
      () => tasks.all(
        () => try_add_mold(it.sam, it.edition, "Plaster").status(),
        () => try_add_mold(it.dee, it.edition, "PLASTER ").status(),
      ),
    )

    expect [sams, dees].sorted() == [201, 409]
  })
}
