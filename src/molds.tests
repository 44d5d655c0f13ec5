import server/scenarios
import ./helpers { add_edition, add_mold, enroll, refusal, with_foundry }

with scenarios

test "staff record an edition's molds, and its artist reviews them" {
  with_foundry(cap: 2, it => {
    _ = add_mold(it.sam, add_edition(it.ann, 5))
    added = it.sam.post("/editions/{it.edition}/molds", `{"label":"Spare"}`)
    expect added.status() == 201 and added.text_at("recorded.by.name") == "Sam"

    molds = it.ann.get("/editions/{it.edition}/molds")
    expect molds.int_at("items.size") == 2 and molds.json_at("items.1") == added.body
    expect enroll("Bo", ["artist"]).get("/editions/{it.edition}/molds").status() == 404
  })
}

test "a mold needs an edition, and only staff record one" {
  with_foundry(cap: 2, it => {
    expect it.sam.post("/editions/nothing/molds", `{"label":"Spare"}`).status() == 404
    for client in [it.ann, it.wes] {
      expect refusal(client.post("/editions/{it.edition}/molds", `{"label":"Spare"}`))
        == "403 wrong_role"
    }
  })
}
