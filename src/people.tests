import server/scenarios { anonymous, count_writes_containing, kill, start }
import ./helpers { refusal, try_enroll, with_server }

with scenarios

test "the registrar enrolls a person, whose token is never stored" {
  with_server(() => {
    ann = try_enroll("Ann Ito", ["witness", "artist", "witness"])
    expect ann.status() == 201
    expect ann.json_at("roles") == `["artist","witness"]`
    expect count_writes_containing("Ann Ito") > 0
    expect count_writes_containing(ann.text_at("token")) == 0
  })
}

test "nobody is enrolled twice under one name, even after a crash" {
  with_server(() => {
    expect try_enroll("Ann Ito", ["staff"]).status() == 201
    kill()
    start([])
    expect refusal(try_enroll(" ann ITO", ["witness"])) == "409 name_taken"
  })
}

test "a blank name, an unknown role and a stranger are refused" {
  with_server(() => {
    expect try_enroll(" \u{a0}", ["artist"]).status() == 400
    expect try_enroll("Ann", ["registrar"]).status() == 400
    stranger = anonymous().with_header("authorization", each("", "Bearer [REDACTED]"))
    expect stranger.post("/people", `{"name":"Ann","roles":[]}`).status() == 401
  })
}
