import tasks
import server/scenarios { anonymous, count_writes_containing, kill, start }
import ./helpers { enroll, id_of, refusal, registrar, try_enroll, with_server }

with scenarios

test "the registrar enrolls a person, whose token is never stored" {
  with_server(() => {
    ann = try_enroll("Ann Ito", ["witness", "artist", "witness"])
    expect ann.status() == 201
    expect ann.json_at("roles") == `["artist","witness"]`
    expect count_writes_containing("Ann Ito") > 0
    expect count_writes_containing(ann.text_at("token")) == 0
  })
}

test "nobody is enrolled twice under one name, even after a crash" {
  with_server(() => {
    expect try_enroll("Ann Ito", ["staff"]).status() == 201
    kill()
    start([])
    expect refusal(try_enroll(" ann ITO", ["witness"])) == "409 name_taken"
  })
}

test "when one name is enrolled twice at once, only one gets it" {
  with_server(() => {
    names = ["Ann Ito", "ANN ITO "]
    replies = simulate(only: [], () => tasks.map_index(2, i => try_enroll(names[i], ["witness"])))
    expect replies.map(reply => reply.status()).sorted() == [201, 409]
  })
}

test "a blank name, an unknown role and a stranger are refused" {
  with_server(() => {
    expect try_enroll(" \u{a0}", ["artist"]).status() == 400
    expect try_enroll("Ann", ["registrar"]).status() == 400
    stranger = anonymous().with_header("authorization", each("", "Bearer [REDACTED]"))
    expect stranger.post("/people", `{"name":"Ann","roles":[]}`).status() == 401
  })
}

test "a new token signs in the same person, and ends the old one" {
  with_server(() => {
    ann = enroll("Ann", ["artist"])
    id = id_of(ann)
    renewed = ann.with_login(registrar().post("/people/{id}/token", ""), token_at: "token")
    expect id_of(renewed) == id
    expect ann.get("/me").status() == 401

    expect registrar().delete("/people/{id}/token").status() == 204
    expect renewed.get("/me").status() == 401
    expect registrar().get("/people").json_at("items.0.has_token") == "false"
  })
}

test "only the registrar gives out roles and tokens" {
  with_server(() => {
    sam = enroll("Sam", ["artist", "staff"])
    id = id_of(sam)
    expect sam.get("/people").status() == 403
    expect sam.post("/people", `{"name":"Sam again","roles":["witness"]}`).status() == 403
    expect sam.put("/people/{id}/roles", `{"roles":["witness"]}`).status() == 403
    expect sam.post("/people/{id}/token", "").status() == 403
    expect sam.delete("/people/{id}/token").status() == 403

    expect registrar().put("/people/nobody/roles", `{"roles":[]}`).status() == 404
    expect registrar().put("/people/{id}/roles", `{"roles":["witness"]}`).status() == 200
    expect sam.get("/me").json_at("roles") == `["witness"]`
  })
}
