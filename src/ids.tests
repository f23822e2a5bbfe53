import server/saved_state

test "an id sorts by its time, among the store's ids too" {
  now = Clock.now()
  var tx = saved_state.fake_tx("ann", now)
  ids = [Maker(now - 1ms).id_for("b"), tx.new_id(), Maker(now + 1ms).id_for("a")]
  expect ids[0] < ids[1] < ids[2] and ids.all(id => id.size == 32)
}

test "an id can't be worked out from its label and its time" {
  now = Clock.now()
  expect Maker(now).id_for("a") != Maker(now).id_for("a")
}
