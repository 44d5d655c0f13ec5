// What survives crashes, power failures, lost replies and a bad disk.
import tasks
import server/scenarios { Reply, move_clock, power_loss, set_disk_fault, start, wait }
import ./helpers {
  Foundry, added_id, cast, cast_proof, confirm_report, id_of, record_failure, refusal, registrar,
  report_mold, with_foundry, with_key,
}

with scenarios

fn Foundry.send_proof(self, i: Int) -> Reply { cast_proof(with_key(@sam, "proof-{i}"), @mold) }

test "whatever fails, an acknowledged proof is kept, and retries neither repeat it nor pass the cap" {
  set_time_limit(2m)
  with_foundry(cap: 2, it => {
    replies = simulate(() => tasks.map_index(3, i => it.send_proof(i)))
    retries = tasks.map_index(3, i => it.send_proof(i))
    expect retries.map(reply => reply.status()).sorted() == [201, 201, 409]

    pieces = it.ann.get("/editions/{it.edition}/pieces")
    expect pieces.int_at("items.size") == 2
    for i, reply in replies {
      if reply.end is :status(201) {
        expect retries[i].body == reply.body and pieces.contains(reply.text_at("id"))
      }
    }
  })
}

test "a used number and a retired mold outlast a power failure" {
  with_foundry(cap: 2, it => {
    expect record_failure(it.sam, added_id(cast(it.sam, it.mold, 1))).status() == 200
    power_loss()
    start([])
    expect refusal(cast(it.sam, it.mold, 1)) == "409 number_taken"

    expect confirm_report(it.wes, added_id(report_mold(it.sam, it.mold))).status() == 200
    power_loss()
    start([])
    expect refusal(cast(it.sam, it.mold, 2)) == "409 mold_retired"
  })
}

test "a cast that a full disk refused doesn't use up its number or its place" {
  with_foundry(cap: 1, it => {
    set_disk_fault(:full)
    expect cast(it.sam, it.mold, 1).status() == 507
    set_disk_fault(:ok)
    wait(1m)
    expect cast(it.sam, it.mold, 1).status() == 201
  })
}

// The disk is slow, so the cast signs in before the revocation is saved, and is made after it.
test "a token that's revoked while its request runs saves nothing" {
  with_foundry(cap: 1, it => {
    path = "/people/{id_of(it.sam)}/token"
    set_disk_fault(:slow(2s))
    (revoked, late) = tasks.all(
      () => registrar().delete(path),
      () => {
        wait(1s)
        cast(it.sam, it.mold, 1)
      },
    )

    expect revoked.status() == 204 and refusal(late) == "401 token_revoked"
    expect it.ann.get("/editions/{it.edition}").int_at("total") == 0
  })
}

test "a role that's taken away while its request runs saves nothing" {
  with_foundry(cap: 1, it => {
    (path, report) = ("/people/{id_of(it.wes)}/roles", added_id(report_mold(it.sam, it.mold)))
    set_disk_fault(:slow(2s))
    (dismissed, late) = tasks.all(
      () => registrar().put(path, `{"roles":[]}`),
      () => {
        wait(1s)
        confirm_report(it.wes, report)
      },
    )

    expect dismissed.status() == 200 and refusal(late) == "403 wrong_role"
    expect it.ann.get("/editions/{it.edition}/reports").text_at("items.0.status") == "pending"
  })
}

test "a register stays in the order of entry when the clock is set back" {
  with_foundry(cap: 2, it => {
    first = added_id(cast(it.sam, it.mold, 2))
    power_loss()
    move_clock(-24h)
    start([])
    second = added_id(cast(it.sam, it.mold, 1))

    pieces = it.ann.get("/editions/{it.edition}/pieces")
    expect pieces.text_at("items.0.id") == first and pieces.text_at("items.1.id") == second
  })
}
