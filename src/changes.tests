// Refusals that are tested on the edits themselves, with no route in between. The sample register
// is in state.tests.

// The routes test the caller's rank first, so no scene gets this far.
test "each edit of people refuses anyone but the registrar" {
  var state = sample()
  tx = saved_state.fake_tx("sam", Moment.epoch())
  expect state.enroll(tx, "cy", "Cy", [], "hash") fails error.Error { status: 403, .. }
  expect state.set_roles(tx, "sam", [:witness]) fails error.Error { status: 403, .. }
  expect state.set_token(tx, "wes", "known") fails error.Error { status: 403, .. }
}

test "an artist has at most 10,000 editions" {
  var state = sample()
  (ann, bo) =
    (saved_state.fake_tx("ann", Moment.epoch()), saved_state.fake_tx("bo", Moment.epoch()))
  caps = Caps { cap: 1 }
  for i in 0..10_000 { _ = state.add_edition(bo, "{i}", "Study", caps) }
  expect state.add_edition(bo, "one more", "Study", caps) fails error.Error { status: 409, .. }
  expect state.add_edition(ann, "one more", "Study", caps).artist == "ann"
}
