// These tests break each rule in `State.rules` on purpose. The mutations never do, so nothing else
// would notice if a rule were weakened or removed.

const day = time.Date { year: 2027, month: 3, day: 1 }

fn sample_state() -> State {
  var sample = State {}
  sample.mornings.insert("open", Morning { date: day, site: "Maromizaha" })
  sample.posts.insert(("open", "ridge"), post_for("ann"))
  sample
}

fn post_for(listener_id: Str) -> Post {
  Post { name: "Ridge", position: Position { east: 0, north: 0 }, listener_id: Text(listener_id) }
}

// Returns whether the rules let `user_id` make this edit to the sample. Lea is the only leader.
fn is_allowed(user_id: Str, make_edit: fn(edit State)) -> Bool {
  before = sample_state()
  role = if user_id == "lea" { Role.leader } else { Role.listener }
  var after = copy before, tx = saved_state.fake_tx(user_id, Moment.epoch(), role.rank())
  make_edit(edit after)
  saved_state.run_rules(before, after, edit tx)
  tx.broken_rule is none
}

test "only a leader can set someone else's name" {
  expect is_allowed(each("ann", "lea"), db => db.names.put("ann", "Ann"))
  expect not is_allowed("bo", db => db.names.put("ann", "Ann"))
}

test "only a leader can change a morning" {
  (id, morning) = (each("open", "new"), Morning { date: day, site: "Mantadia" })
  expect is_allowed("lea", db => db.mornings.put(id, morning))
  expect not is_allowed("ann", db => db.mornings.put(id, morning))
}

test "only a leader can change a post" {
  key = ("open", each("ridge", "new"))
  expect is_allowed("lea", db => db.posts.put(key, post_for("cy")))
  expect not is_allowed(each("ann", "cy"), db => db.posts.put(key, post_for("cy")))
}
