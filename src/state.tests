// These tests break each rule in `State.rules` on purpose. The mutations never do, so nothing else
// would notice if a rule were weakened or removed.

fn game_of(host_id: Str, phase: Phase = :copying) -> Game {
  Game { title: "Friday", host_id, look_seconds: 30, started: Moment.epoch(), phase }
}

fn write(edit current: State, author_id: Str, text: Text = "Some words") {
  current.versions.put(("G", author_id), Private("G", text))
}

fn set_turn(edit current: State, id: Str, turn: Turn) {
  current.seats.put(("G", id), Seat { joined: Moment.epoch(), turn })
}

fn set_parent(edit current: State, id: Str, parent_id: Text) {
  current.parents.put(("G", id), Private("G", parent_id))
}

fn delete_game(edit current: State) {
  current.games.remove("G")
  _ = current.seats.remove_range(:all)
  _ = current.versions.remove_range(:all)
  _ = current.parents.remove_range(:all)
}

// Hal hosts the game G. Ann has had her look at the original, and Bo hasn't started.
fn sample_state(phase: Phase) -> State {
  var sample = State {}
  sample.games.insert("G", game_of("hal", phase))
  write(edit sample, "hal")
  set_turn(edit sample, "ann", :writing(Moment.epoch()))
  set_parent(edit sample, "ann", "hal")
  set_turn(edit sample, "bo", :not_started)
  sample
}

// Returns whether the rules let `user_id` make this edit to the sample.
fn is_allowed(
  user_id: Str,
  role: Int = 0,
  phase: Phase = :copying,
  make_edit: fn(edit State),
) -> Bool {
  before = sample_state(phase)
  var after = copy before, tx = saved_state.fake_tx(user_id, Moment.epoch(), role)
  make_edit(edit after)
  saved_state.run_rules(before, after, edit tx)
  tx.broken_rule is none
}

test "only staff can set someone else's name" {
  expect is_allowed("ann", current => current.names.put("ann", "Ann"))
  expect not is_allowed("bo", current => current.names.put("ann", "Ann"))
  expect is_allowed("bo", role: Role.staff.rank(), current => current.names.put("ann", "Ann"))
}

test "only its host can start, change or delete a game" {
  expect is_allowed("ann", current => current.games.put("H", game_of("ann")))
  expect not is_allowed("ann", current => current.games.put("H", game_of("hal")))
  expect not is_allowed("ann", current => current.games.put("G", game_of("ann")))
  expect not is_allowed("ann", current => delete_game(edit current))
}

test "a game never goes back or skips a phase, and nothing else about it changes" {
  expect not is_allowed("hal", current => current.games.put("H", game_of("hal", :guessing)))
  expect not is_allowed("hal", current => current.games.put("G", game_of("hal", :revealed)))
  expect not is_allowed("hal", phase: :guessing, current => current.games.put("G", game_of("hal")))

  revealed = game_of("hal", :revealed)
  expect is_allowed("hal", phase: :guessing, current => current.games.put("G", revealed))
  renamed = Game { ..revealed, title: "Monday" }
  expect not is_allowed("hal", phase: :guessing, current => current.games.put("G", renamed))
}

test "only you can take or change your seat, and only before the reveal" {
  seat = Seat { joined: Moment.epoch() }
  expect is_allowed("di", current => current.seats.put(("G", "di"), seat))
  expect not is_allowed("hal", current => current.seats.put(("G", "di"), seat))
  expect not is_allowed("di", current => current.seats.put(("H", "di"), seat))
  expect not is_allowed("di", phase: :revealed, current => current.seats.put(("G", "di"), seat))
}

test "you write only your own version, once, while the copying lasts" {
  expect is_allowed("ann", current => write(edit current, "ann"))
  expect not is_allowed("hal", current => write(edit current, "ann"))
  expect not is_allowed("ann", phase: :guessing, current => write(edit current, "ann"))
  expect not is_allowed("hal", current => write(edit current, "hal", "Other words"))
  expect not is_allowed("hal", current => current.versions.remove(("G", "hal")))
}

test "a player gets one look, of the length that the host chose" {
  look = Turn.reading(Moment.epoch() + 30s)
  expect is_allowed("bo", current => set_turn(edit current, "bo", look))
  expect not is_allowed("bo", phase: :guessing, current => set_turn(edit current, "bo", look))
  expect not is_allowed(
    "bo",
    current => set_turn(edit current, "bo", :reading(Moment.epoch() + 31s)),
  )
  expect not is_allowed("ann", current => set_turn(edit current, "ann", each(look, :not_started)))
  expect not is_allowed("ann", current => current.seats.remove(("G", "ann")))
}

test "each copy has exactly one parent, which is an earlier version and never changes" {
  expect is_allowed("bo", current => set_parent(edit current, "bo", "hal"))
  expect not is_allowed("bo", current => write(edit current, "bo"))
  expect not is_allowed("bo", current => set_parent(edit current, "bo", each("ann", "bo")))
  expect not is_allowed("hal", current => set_parent(edit current, "hal", "hal"))
  expect not is_allowed("ann", current => set_parent(edit current, "ann", "bo"))
  expect not is_allowed("ann", current => current.parents.remove(("G", "ann")))
}

test "the lineup and the true tree are settled when the copying ends, and never change" {
  lineup = Lineup { texts: ["Other words"] }
  answer = Private("G", Answer { tree: Tree.blank(1), author_ids: ["hal"] })
  expect is_allowed("hal", current => {
    current.games.put("G", game_of("hal", :guessing))
    current.lineups.put("G", lineup)
    current.answers.put("G", answer)
  })

  phase = each(Phase.copying, :guessing, :revealed)
  expect not is_allowed("hal", phase: phase, current => current.lineups.put("G", lineup))
  expect not is_allowed("hal", phase: phase, current => current.answers.put("G", answer))
  expect not is_allowed("hal", current => current.lineups.put("H", lineup))
  expect not is_allowed("hal", current => current.answers.put("H", answer))
}

test "only you can change your tree, and nobody can after the reveal" {
  tree = Private("G", Tree.blank(3))
  expect is_allowed("ann", phase: :guessing, current => current.proposals.put(("G", "ann"), tree))
  expect not is_allowed(
    "hal",
    phase: :guessing,
    current => current.proposals.put(("G", "ann"), tree),
  )
  expect not is_allowed(
    "ann",
    phase: :revealed,
    current => current.proposals.put(("G", "ann"), tree),
  )
}

test "deleting a game leaves nothing of it" {
  expect is_allowed("hal", current => delete_game(edit current))
  expect not is_allowed("hal", current => current.games.remove("G"))
}
