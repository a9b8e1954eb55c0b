// These tests break each rule in `State.rules` on purpose. The mutations never do, so nothing else
// would notice if a rule were weakened or removed.

fn game_of(host_id: Str) -> Game { Game { title: "Friday", host_id, started: Moment.epoch() } }

// Returns whether the rules let `user_id` make this edit, starting from a State in which Hal hosts
// one game.
fn is_allowed(user_id: Str, role: Int = 0, make_edit: fn(edit State)) -> Bool {
  var before = State {}
  before.games.insert("G", game_of("hal"))
  var after = copy before, tx = saved_state.fake_tx(user_id, Moment.epoch(), role)
  make_edit(edit after)
  saved_state.run_rules(before, after, edit tx)
  tx.broken_rule is none
}

test "only staff can set someone else's name" {
  expect is_allowed("ann", current => current.names.put("ann", "Ann"))
  expect not is_allowed("bo", current => current.names.put("ann", "Ann"))
  expect is_allowed("bo", Role.staff.rank(), current => current.names.put("ann", "Ann"))
}

test "only its host can start, change or delete a game" {
  expect is_allowed("ann", current => current.games.put("H", game_of("ann")))
  expect not is_allowed("ann", current => current.games.put("H", game_of("hal")))
  expect not is_allowed("ann", current => current.games.put("G", game_of("ann")))
  expect not is_allowed("ann", current => current.games.remove("G"))
}
