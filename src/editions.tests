import tasks
import server/scenarios
import ./helpers {
  add_edition, added_id, cast, enroll, id_of, record_failure, refusal, registrar, with_foundry,
  with_server,
}

with scenarios

test "an artist enters an edition with its cap" {
  with_server(() => {
    ann = enroll("Ann", ["artist"])
    added = ann.post("/editions", `{"title":"Heron","cap":8}`)
    expect added.status() == 201
    shown = ann.get("/editions/{added.text_at("id")}")
    expect shown.body == added.body
    expect shown.text_at("title") == "Heron" and shown.int_at("cap") == 8
    expect shown.text_at("artist.name") == "Ann"
  })
}

test "a cap is a whole number from 1 up" {
  with_server(() => {
    ann = enroll("Ann", ["artist"])
    for cap in ["0", "-1", "2.5", "null", "1000000001", "99999999999999999999"] {
      expect ann.post("/editions", `{"title":"Heron","cap":` + cap + "}").status() == 400
    }
  })
}

test "only an artist enters an edition" {
  with_server(() => {
    for client in [enroll("Dee", ["staff", "witness"]), registrar()] {
      expect refusal(client.post("/editions", `{"title":"Heron","cap":8}`)) == "403 wrong_role"
    }
  })
}

test "an artist sees their own editions, and staff see them all" {
  with_server(() => {
    (ann, bo) = (enroll("Ann", ["artist"]), enroll("Bo", ["artist"]))
    (sam, wes) = (enroll("Sam", ["staff"]), enroll("Wes", ["witness"]))
    (anns, bos) = (add_edition(ann, 8), add_edition(bo, 3))

    expect bo.get("/editions").int_at("items.size") == 1
    expect bo.get("/editions").text_at("items.0.id") == bos
    expect sam.get("/editions").int_at("items.size") == 2
    expect wes.get("/editions").status() == 403

    expect sam.get("/editions/{anns}").status() == 200
    for outsider in [bo, wes, registrar()] {
      expect outsider.get("/editions/{anns}").status() == 404
    }
  })
}

test "someone who loses a role can't see its rows, even by repeating a request" {
  with_server(() => {
    ann = enroll("Ann", ["artist"]).with_header("idempotency-key", "first")
    edition = add_edition(ann, 8)
    expect add_edition(ann, 8) == edition

    expect registrar().put("/people/{id_of(ann)}/roles", `{"roles":[]}`).status() == 200
    expect ann.get("/editions/{edition}").status() == 404
    expect refusal(ann.post("/editions", `{"title":"Heron","cap":8}`)) == "409 already_done"
  })
}

test "an artist who repeats another's idempotency key isn't sent their edition" {
  with_server(() => {
    ann = enroll("Ann", ["artist"]).with_header("idempotency-key", "first")
    bo = enroll("Bo", ["artist"]).with_header("idempotency-key", "first")
    (anns, bos) = (add_edition(ann, 8), add_edition(bo, 8))
    expect anns != bos and bo.get("/editions/{bos}").text_at("artist.name") == "Bo"
  })
}

test "the artist can correct the cap until something is cast" {
  with_foundry(cap: 80, it => {
    path = "/editions/{it.edition}/cap"
    expect it.ann.put(path, `{"cap":8}`).int_at("remaining") == 8

    first = added_id(cast(it.sam, it.mold, 1))
    expect refusal(it.ann.put(path, `{"cap":9}`)) == "409 cap_fixed"
    expect record_failure(it.sam, first).status() == 200
    expect refusal(it.ann.put(path, `{"cap":7}`)) == "409 cap_fixed"
    expect it.ann.get("/editions/{it.edition}").int_at("cap") == 8
  })
}

test "nobody else can correct the cap" {
  with_foundry(cap: 8, it => {
    path = "/editions/{it.edition}/cap"
    expect refusal(it.sam.put(path, `{"cap":9}`)) == "403 wrong_role"
    expect refusal(enroll("Bo", ["artist"]).put(path, `{"cap":9}`)) == "404 not_found"
    expect refusal(enroll("Cy", ["artist", "staff"]).put(path, `{"cap":9}`)) == "403 not_its_artist"
  })
}

test "a cap that's lowered while staff are casting is never exceeded" {
  with_foundry(cap: 2, it => {
    (corrected, casts) = simulate(
      only: [],
      () => tasks.all(
        () => it.ann.put("/editions/{it.edition}/cap", `{"cap":1}`).status(),
        () => tasks.map_index(2, i => cast(it.sam, it.mold, i + 1).status()),
      ),
    )

    expect corrected is 200 | 409
    expect casts.sorted() == if corrected == 200 { [201, 409] } else { [201, 201] }
  })
}
