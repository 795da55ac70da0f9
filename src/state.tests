// These tests break each rule on purpose. The mutations never do, so nothing else would notice if
// one were weakened.

// Ann is a parent in the Alder family, and Bo in the Birch family. Cora is the coordinator.
fn sample_state() -> State {
  var db = State {}
  db.families.insert("alder", Family { name: "Alder" })
  db.families.insert("birch", Family { name: "Birch" })
  db.homes.insert("ann", "alder")
  db.homes.insert("bo", "birch")
  db
}

fn is_allowed(user_id: Str, before: State = sample_state(), make_edit: fn(edit State)) -> Bool {
  role: Role = if user_id == "cora" { :coordinator } else { :parent }
  var after = copy before, tx = saved_state.fake_tx(user_id, Moment.epoch(), role.rank())
  make_edit(edit after)
  saved_state.run_rules(before, after, edit tx)
  tx.broken_rule is none
}

test "only a coordinator can set someone else's name" {
  expect is_allowed(each("ann", "cora"), db => db.names.put("ann", "Ann"))
  expect not is_allowed("bo", db => db.names.put("ann", "Ann"))
}

test "only a coordinator sets up the school" {
  (user_id, may) = each(("ann", false), ("cora", true))
  expect is_allowed(user_id, db => db.families.put("alder", Family { name: "Ash" })) == may
  expect is_allowed(user_id, db => db.homes.put("ann", "birch")) == may
}
