import tasks
import server/scenarios { kill, start }
import ./helpers {
  add_edition, add_mold, added_id, cast, cast_proof, confirm_report, enroll, fail_at_once,
  record_failure, refusal, registrar, report_mold, set_cap, try_add_edition, with_foundry,
  with_server,
}

with scenarios

test "an artist enters an edition with its cap" {
  with_server(() => {
    ann = enroll("Ann", ["artist"])
    added = try_add_edition(ann, 8)
    expect added.status() == 201
    shown = ann.get("/editions/{added.text_at("id")}")
    expect shown.body == added.body
    expect shown.text_at("title") == "Heron" and shown.int_at("cap") == 8
    expect shown.text_at("artist.name") == "Ann"
  })
}

test "two editions with one title are separate, each with its own cap and numbers" {
  with_foundry(cap: 1, it => {
    twin = add_edition(it.ann, 2)
    editions = it.ann.get("/editions")
    expect editions.text_at("items.0.title") == editions.text_at("items.1.title")
    for mold in [it.mold, add_mold(it.sam, twin)] { expect cast(it.sam, mold, 1).status() == 201 }
    expect it.ann.get("/editions/{twin}").int_at("remaining") == 1
  })
}

test "a cap is a whole number from 1 up" {
  with_server(() => {
    ann = enroll("Ann", ["artist"])
    for cap in ["0", "-1", "2.5", "null", "1000000001", "99999999999999999999"] {
      expect ann.post("/editions", `{"title":"Heron","cap":` + cap + "}").status() == 400
    }
  })
}

test "only an artist enters an edition" {
  with_server(() => {
    for client in [enroll("Dee", ["staff", "witness"]), registrar()] {
      expect refusal(try_add_edition(client, 8)) == "403 wrong_role"
    }
  })
}

test "an artist sees their own editions, and staff see them all" {
  with_server(() => {
    (ann, bo) = (enroll("Ann", ["artist"]), enroll("Bo", ["artist"]))
    (sam, wes) = (enroll("Sam", ["staff"]), enroll("Wes", ["witness"]))
    (anns, bos) = (add_edition(ann, 8), add_edition(bo, 3))

    expect bo.get("/editions").int_at("items.size") == 1
    expect bo.get("/editions").text_at("items.0.id") == bos
    expect sam.get("/editions").int_at("items.size") == 2
    expect wes.get("/editions").status() == 403

    expect sam.get("/editions/{anns}").status() == 200
    for outsider in [bo, wes, registrar()] {
      expect outsider.get("/editions/{anns}").status() == 404
    }
  })
}

test "the artist can correct the cap, but can't raise it once something is cast" {
  with_foundry(cap: 80, it => {
    expect set_cap(it.ann, it.edition, 8).int_at("remaining") == 8

    first = added_id(cast(it.sam, it.mold, 1))
    expect refusal(set_cap(it.ann, it.edition, 9)) == "409 cap_fixed"
    expect record_failure(it.sam, first).status() == 200
    expect refusal(set_cap(it.ann, it.edition, 9)) == "409 cap_fixed"
    expect it.ann.get("/editions/{it.edition}").int_at("cap") == 8
  })
}

test "a cap that's lowered after casting is listed, and can't go back up" {
  with_foundry(cap: 80, it => {
    expect set_cap(it.ann, it.edition, 90).json_at("cap_lowerings") == "[]"
    _ = added_id(cast(it.sam, it.mold, 1))

    lowered = set_cap(it.ann, it.edition, 8)
    expect lowered.status() == 200 and lowered.int_at("cap") == 8
    expect lowered.int_at("total") == 1 and lowered.int_at("remaining") == 7
    expect lowered.int_at("cap_lowerings.size") == 1
    expect lowered.int_at("cap_lowerings.0.from") == 90
      and lowered.int_at("cap_lowerings.0.to") == 8
    expect lowered.text_at("cap_lowerings.0.recorded.by.name") == "Ann"

    again = set_cap(it.ann, it.edition, 8)
    expect again.status() == 200 and again.body == lowered.body
    for cap in [9, 90] {
      expect refusal(set_cap(it.ann, it.edition, cap)) == "409 cap_fixed"
    }

    kill()
    start([])
    expect it.sam.get("/editions").json_at("items.0") == lowered.body
    expect it.sam.get("/editions/{it.edition}").body == lowered.body
  })
}

test "a cap comes down as far as the total, and binds at once" {
  with_foundry(cap: 80, it => {
    casts = [1, 2, 40].map(number => added_id(cast(it.sam, it.mold, number)))
    _ = added_id(cast_proof(it.sam, it.mold))
    expect record_failure(it.sam, casts[1]).status() == 200

    expect refusal(set_cap(it.ann, it.edition, 2)) == "409 cap_below_total"
    expect it.ann.get("/editions/{it.edition}").int_at("cap") == 80
    lowered = set_cap(it.ann, it.edition, 3)
    expect lowered.status() == 200 and lowered.int_at("remaining") == 0

    expect refusal(cast(it.sam, it.mold, 3)) == "409 cap_reached"
    expect refusal(cast_proof(it.sam, it.mold)) == "409 cap_reached"
    expect record_failure(it.sam, casts[0]).status() == 200
    expect cast(it.sam, it.mold, 3).status() == 201
  })
}

test "a failure that was destroyed at once counts as casting, but not toward the total" {
  with_foundry(cap: 80, it => {
    _ = added_id(fail_at_once(it.sam, it.mold))
    expect refusal(set_cap(it.ann, it.edition, 81)) == "409 cap_fixed"
    expect set_cap(it.sam, it.edition, 8).status() == 403
    expect set_cap(enroll("Bea", ["artist"]), it.edition, 8).status() == 404
    expect set_cap(it.ann, it.edition, 0).status() == 400

    lowered = set_cap(it.ann, it.edition, 1)
    expect lowered.status() == 200 and lowered.int_at("total") == 0
    expect lowered.int_at("cap_lowerings.size") == 1
    expect lowered.int_at("cap_lowerings.0.from") == 80
      and lowered.int_at("cap_lowerings.0.to") == 1
  })
}

test "a cap can be lowered when every mold is retired, and binds the next mold" {
  with_foundry(cap: 80, it => {
    _ = added_id(cast(it.sam, it.mold, 1))
    expect confirm_report(it.wes, added_id(report_mold(it.sam, it.mold))).status() == 200
    expect set_cap(it.ann, it.edition, 1).status() == 200
    expect refusal(cast(it.sam, add_mold(it.sam, it.edition, "Rubber B"), 2)) == "409 cap_reached"
  })
}

test "nobody else can correct the cap" {
  with_foundry(cap: 8, it => {
    if each(false, true) { _ = added_id(cast(it.sam, it.mold, 1)) }
    expect refusal(set_cap(it.sam, it.edition, 9)) == "403 wrong_role"
    expect refusal(set_cap(enroll("Bo", ["artist"]), it.edition, 9)) == "404 not_found"
    expect refusal(set_cap(enroll("Cy", ["artist", "staff"]), it.edition, 9))
      == "403 not_its_artist"
  })
}

test "a cap that's lowered while staff are casting is never exceeded" {
  with_foundry(cap: 2, it => {
    (corrected, casts) = simulate(
      only: [],
      () => tasks.all(
        () => set_cap(it.ann, it.edition, 1).status(),
        () => tasks.map_index(2, i => cast(it.sam, it.mold, i + 1).status()),
      ),
    )

    expect corrected is 200 | 409
    expect casts.sorted() == if corrected == 200 { [201, 409] } else { [201, 201] }
  })
}

test "lowerings that race each other are listed in the order that they took effect" {
  with_foundry(cap: 80, it => {
    _ = added_id(cast(it.sam, it.mold, 1))
    replies = simulate(only: [], () => tasks.map_index(3, i => set_cap(it.ann, it.edition, 8 + i)))
    expect replies.all(reply => reply.status() == 200 or refusal(reply) == "409 cap_fixed")

    edition = it.ann.get("/editions/{it.edition}")
    var cap = 80
    for at in 0..replies.count(reply => reply.status() == 200) {
      expect edition.int_at("cap_lowerings.{at}.from") == cap
      cap = edition.int_at("cap_lowerings.{at}.to")
    }

    expect cap == 8 and edition.int_at("cap") == 8
  })
}
