// These tests break each rule in `State.rules` on purpose. The mutations never do, so nothing else
// would notice if a rule were weakened or removed. Each names the rule that has to refuse, since a
// later one often would too.

fn game_of(host_id: Str, phase: Phase = :copying) -> Game {
  first = Round { setter_id: host_id, look_seconds: 30, phase }
  Game { title: "Friday", host_id, started: Moment.epoch(), rounds: [first] }
}

fn write(edit current: State, author_id: Str, text: Text = "Some words") {
  current.versions.put(("G", 1, author_id), Private("G", text))
}

fn set_turn(edit current: State, id: Str, turn: Turn) {
  current.seats.put(("G", id), Seat { joined: Moment.epoch() }.with_part(1, Part { turn }))
}

fn set_parent(edit current: State, id: Str, parent_id: Text) {
  current.parents.put(("G", 1, id), Private("G", parent_id))
}

fn delete_game(edit current: State) {
  current.games.remove("G")
  _ = current.seats.remove_range(:all)
  _ = current.versions.remove_range(:all)
  _ = current.parents.remove_range(:all)
}

// The changes are made at this time.
const now = Moment.epoch() + 1h

fn start_game(edit current: State, code: Str, host_id: Str) {
  current.games.put(code, game_of(host_id))
  current.seats.put((code, host_id), Seat { joined: now }.with_part(1, Part {
    turn: :handed_in(now),
  }))

  current.versions.put((code, 1, host_id), Private<Text>(code, "The passage"))
}

fn take_look(edit current: State, id: Str, parent_id: Text) {
  set_turn(edit current, id, :reading(now + 30s))
  set_parent(edit current, id, parent_id)
}

fn hand_in(edit current: State, id: Str) {
  set_turn(edit current, id, :handed_in(now))
  write(edit current, id)
}

fn line_up(edit current: State, texts: List<Text>, author_ids: List<Text>, parents: List<Int?>) {
  current.games.put("G", game_of("hal", :guessing))
  current.lineups.put(("G", 1), Lineup { texts })
  current.answers.put(("G", 1), Private("G", Answer { tree: Tree { parents }, author_ids }))
}

// Hal hosts the game G. Ann has had her look at the original, and Bo hasn't started.
fn sample_state(phase: Phase) -> State {
  var sample = State {}
  start_game(edit sample, "G", "hal")
  if phase is not :copying { line_up(edit sample, ["The passage"], ["hal"], [none]) }
  sample.games.put("G", game_of("hal", phase))
  set_turn(edit sample, "ann", :writing(Moment.epoch()))
  set_parent(edit sample, "ann", "hal")
  set_turn(edit sample, "bo", :not_started)
  sample
}

// Returns the first rule that `user_id` breaks by making this edit to the sample.
fn broken_rule(
  user_id: Str,
  role: Int = 0,
  phase: Phase = :copying,
  make_edit: fn(edit State),
) -> Text? {
  broken_from(sample_state(phase), user_id, role: role, make_edit)
}

fn broken_from(before: State, user_id: Str, role: Int = 0, make_edit: fn(edit State)) -> Text? {
  var after = copy before, tx = saved_state.fake_tx(user_id, now, role)
  make_edit(edit after)
  saved_state.run_rules(before, after, edit tx)
  tx.broken_rule.map(broken => "{broken}")
}

test "only staff can set someone else's name" {
  rule = "only staff can set someone else's name"
  expect broken_rule("ann", current => current.names.put("ann", "Ann")) is none
  expect broken_rule("bo", current => current.names.put("ann", "Ann")) == rule
  expect broken_rule("bo", role: Role.staff.rank(), current => current.names.put("ann", "Ann"))
    is none
}

const who_rule =
  "only its setter starts a round, moves it on or gives it up, and only the host does the rest"

const order_rule =
  "a round starts after the one before, and then nothing changes but its phase, in order"

const seat_rule =
  "only you leave your seat, take it while the game goes on, or play your part from it"

test "only its host can start, take over or delete a game" {
  rule = who_rule
  expect broken_rule("ann", current => start_game(edit current, "H", "ann")) is none
  expect broken_rule("ann", current => current.games.put("H", game_of("hal"))) == rule
  expect broken_rule("ann", current => current.games.put("G", game_of("ann"))) == rule
  expect broken_rule("ann", current => delete_game(edit current)) == rule
}

test "nobody starts more games than there's room for" {
  rule = "nobody starts more games than there's room for"
  var before = sample_state(:guessing)
  for number in 2..=999 { start_game(edit before, "G{number}", "hal") }
  expect broken_from(before, "hal", current => start_game(edit current, "H", "hal")) is none
  start_game(edit before, "H", "hal")
  expect broken_from(before, "hal", current => start_game(edit current, "I", "hal")) == rule
  expect broken_from(before, "ann", current => start_game(edit current, "I", "ann")) is none

  // An earlier release had no limit.
  start_game(edit before, "I", "hal")
  revealed = game_of("hal", :revealed)
  expect broken_from(before, "hal", current => current.games.put("G", revealed)) is none
}

test "a round never goes back or skips a phase, and nothing else about it changes" {
  rule = order_rule
  expect broken_rule("hal", current => current.games.put("H", game_of("hal", :guessing))) == rule
  expect broken_rule("hal", current => current.games.put("G", game_of("hal", :revealed))) == rule
  expect broken_rule("hal", phase: :guessing, current => current.games.put("G", game_of("hal")))
    == rule

  revealed = game_of("hal", :revealed)
  expect broken_rule("hal", phase: :guessing, current => current.games.put("G", revealed)) is none
  renamed = Game { ..revealed, title: "Monday" }
  expect broken_rule("hal", phase: :guessing, current => current.games.put("G", renamed)) == rule
}

test "only you can take or change your seat, and only before the reveal" {
  rule = seat_rule
  seat = Seat { joined: Moment.epoch() }
  expect broken_rule("di", current => current.seats.put(("G", "di"), seat)) is none
  expect broken_rule("hal", current => current.seats.put(("G", "di"), seat)) == rule
  expect broken_rule("di", current => current.seats.put(("H", "di"), seat)) == rule
  expect broken_rule("di", phase: :revealed, current => current.seats.put(("G", "di"), seat))
    == rule
  expect broken_rule("ann", current => current.seats.remove(("G", "ann"))) == rule
}

test "you write only your own version, once, while the copying lasts" {
  rule = "you write only your own version, once, while the copying lasts"
  expect broken_rule("ann", current => hand_in(edit current, "ann")) is none
  expect broken_rule("hal", current => write(edit current, "ann")) == rule
  expect broken_rule("ann", phase: :guessing, current => write(edit current, "ann")) == rule
  expect broken_rule("hal", current => write(edit current, "hal", "Other words")) == rule
  expect broken_rule("hal", current => current.versions.remove(("G", 1, "hal"))) == rule
}

const look_rule =
  "a player gets one look, of the length that the setter chose, and then hands in once"

test "a player gets one look, of the length that the setter chose" {
  look = Turn.reading(now + 30s)
  expect broken_rule("bo", current => take_look(edit current, "bo", "hal")) is none
  expect broken_rule("bo", phase: :guessing, current => set_turn(edit current, "bo", look))
    == look_rule
  expect broken_rule("bo", current => set_turn(edit current, "bo", :reading(now + 31s)))
    == look_rule
  expect broken_rule("ann", current => set_turn(edit current, "ann", each(look, :not_started)))
    == look_rule
}

test "a turn never goes back or skips its look, and no copy comes during one" {
  (running, run_out) = (Turn.reading(now + 1s), Turn.reading(now - 1s))
  (put_away, timed_out) = (Turn.writing(now), Turn.writing(now - 1s))
  (fresh_look, done) = (Turn.reading(now + 30s), Turn.handed_in(now))
  allowed: List<(Turn, Turn)> = [
    (:not_started, fresh_look),
    (fresh_look, put_away),
    (running, put_away),
    (run_out, timed_out),
    (run_out, done),
    (put_away, done),
    (timed_out, done),
  ]

  all: List<Turn> = [
    :not_started,
    fresh_look,
    running,
    run_out,
    put_away,
    timed_out,
    done,
    :handed_in(now - 1s),
  ]
  for from in all {
    var before = sample_state(:copying)
    set_turn(edit before, "ann", from)
    for to in all {
      is_refused =
        broken_from(before, "ann", current => set_turn(edit current, "ann", to)) == look_rule
      expect is_refused == (from != to and not allowed.has((from, to)))
    }
  }
}

test "a turn that has begun has a saved parent, and one that's handed in a saved copy" {
  rule = "a turn that has begun has a saved parent, and one that's handed in a saved copy"
  expect broken_rule("ann", current => set_turn(edit current, "ann", :handed_in(now))) == rule
  expect broken_rule("ann", current => write(edit current, "ann")) == rule
  expect broken_rule("bo", current => set_turn(edit current, "bo", :reading(now + 30s))) == rule
  expect broken_rule("bo", current => set_parent(edit current, "bo", "hal")) == rule
  expect broken_rule("ann", current => current.games.put("H", game_of("ann"))) == rule
}

test "each copy has exactly one parent, which is an earlier version and never changes" {
  rule = "each copy has exactly one parent, which is an earlier version and never changes"
  expect broken_rule("bo", current => take_look(edit current, "bo", "hal")) is none
  expect broken_rule("bo", current => write(edit current, "bo")) == rule
  expect broken_rule("bo", current => set_parent(edit current, "bo", each("ann", "bo"))) == rule
  expect broken_rule("hal", current => set_parent(edit current, "hal", "hal")) == rule
  expect broken_rule("ann", current => set_parent(edit current, "ann", "bo")) == rule
  expect broken_rule("ann", current => current.parents.remove(("G", 1, "ann"))) == rule
}

test "the lineup and the true tree are settled when the copying ends, and never change" {
  rule = "the lineup and the true tree are settled when the copying ends, and never change"
  lineup = Lineup { texts: ["Other words"] }
  answer = Private("G", Answer { tree: Tree.blank(1), author_ids: ["ann"] })
  expect broken_rule("hal", current => line_up(edit current, ["The passage"], ["hal"], [none]))
    is none

  phase = each(Phase.copying, :guessing, :revealed)
  expect broken_rule("hal", phase: phase, current => current.lineups.put(("G", 1), lineup)) == rule
  expect broken_rule("hal", phase: phase, current => current.answers.put(("G", 1), answer)) == rule
  expect broken_rule("hal", current => current.lineups.put(("H", 1), lineup)) == rule
  expect broken_rule("hal", current => current.answers.put(("H", 1), answer)) == rule
}

test "the lineup and the true tree are made of the saved versions and parents" {
  rule = "the lineup and the true tree are made of the saved versions and parents"
  var before = sample_state(:copying)
  for (id, parent_id) in [("ann", "hal"), ("bo", "ann")] {
    set_turn(edit before, id, :handed_in(now))
    set_parent(edit before, id, parent_id)
    write(edit before, id, "By {id}")
  }

  texts: List<Text> = ["The passage", "By bo", "By ann"]
  ids: List<Text> = ["hal", "bo", "ann"]
  parents: List<Int?> = [none, 2, 0]
  expect broken_from(before, "hal", current => line_up(edit current, texts, ids, parents)) is none
  expect broken_from(before, "hal", current => current.games.put("G", game_of("hal", :guessing)))
    == rule

  wrong: List<(List<Text>, List<Text>, List<Int?>)> = [
    (texts, ids, [none, 0, 0]),
    (texts, ["hal", "ann", "bo"], [none, 0, 1]),
    (["The passage", "By bo", "By someone"], ids, parents),
    (texts + ["By nobody"], ids, parents),
    (["The passage", "By ann"], ["hal", "ann"], [none, 0]),
    (texts + ["By bo"], ids + ["bo"], [none, 2, 0, 2]),
    (["By ann", "By bo"], ["ann", "bo"], [none, 0]),
  ]

  for case in wrong {
    expect broken_from(before, "hal", current => line_up(edit current, case.0, case.1, case.2))
      == rule
  }
}

test "only you can change your tree, and nobody can after the reveal" {
  rule = "only you can change your tree, and nobody can after the reveal"
  tree = Private("G", Tree.blank(3))
  expect broken_rule(
    "ann",
    phase: :guessing,
    current => current.proposals.put(("G", 1, "ann"), tree),
  ) is none
  expect broken_rule(
    "hal",
    phase: :guessing,
    current => current.proposals.put(("G", 1, "ann"), tree),
  ) == rule
  expect broken_rule(
    "ann",
    phase: :revealed,
    current => current.proposals.put(("G", 1, "ann"), tree),
  ) == rule
}

test "deleting a game leaves nothing of it" {
  rule = "deleting a game leaves nothing of it"
  expect broken_rule("hal", current => delete_game(edit current)) is none
  expect broken_rule("hal", current => current.games.remove("G")) == rule
}

// ## Later rounds

fn choose(edit current: State, id: Text?) {
  current.games.put("G", Game { ..current.games.get("G") else never, next_setter_id: id })
}

fn start_round(edit current: State, id: Text, phase: Phase = :copying) {
  game = current.games.get("G") else never
  rounds = game.rounds + [Round { setter_id: id, look_seconds: 30, phase }]
  current.games.put("G", Game { ..game, rounds, next_setter_id: none })
  set_part(edit current, id, rounds.size, Part { turn: :handed_in(now) })
  current.versions.put(("G", rounds.size, id), Private<Text>("G", "Another passage"))
}

fn set_part(edit current: State, id: Str, number: Int, part: Part) {
  current.seats.put(("G", id), (current.seats.get(("G", id)) else never).with_part(number, part))
}

fn move_on(edit current: State, phase: Phase) {
  game = current.games.get("G") else never
  current.games.put("G", game.with_phase(game.rounds.size, phase))
}

fn with_ann_chosen() -> State {
  var sample = sample_state(:revealed)
  choose(edit sample, "ann")
  sample
}

fn in_second_round() -> State {
  var sample = with_ann_chosen()
  start_round(edit sample, "ann")
  sample
}

test "only the host chooses a setter, who has to be in the game" {
  expect broken_rule("hal", phase: :revealed, current => choose(edit current, "ann")) is none
  expect broken_rule("ann", phase: :revealed, current => choose(edit current, "ann")) == who_rule
  expect broken_rule("hal", phase: :revealed, current => choose(edit current, "di")) == order_rule
  expect broken_from(with_ann_chosen(), "hal", current => choose(edit current, none)) is none
  expect broken_from(with_ann_chosen(), "ann", current => choose(edit current, none)) == who_rule
}

test "only the chosen person starts a round, and only they move it on" {
  before = with_ann_chosen()
  expect broken_from(before, "ann", current => start_round(edit current, "ann")) is none
  expect broken_from(before, "hal", current => start_round(edit current, "hal")) == who_rule
  expect broken_from(before, "ann", current => start_round(edit current, "bo")) == order_rule
  expect broken_from(before, "ann", current => start_round(edit current, "ann", :guessing))
    == order_rule
  expect broken_from(in_second_round(), "hal", current => move_on(edit current, :guessing))
    == who_rule
}

test "only the host calls off a round, never the first, and it stays called off" {
  var before = in_second_round()
  expect broken_from(before, "hal", current => move_on(edit current, :called_off)) is none
  expect broken_from(before, "ann", current => move_on(edit current, :called_off)) == who_rule
  expect broken_rule("hal", current => move_on(edit current, :called_off)) == order_rule

  move_on(edit before, :revealed)
  expect broken_from(before, "hal", current => move_on(edit current, :called_off)) == order_rule
  move_on(edit before, :called_off)
  for phase in [Phase.copying, :guessing, :revealed] {
    expect broken_from(before, "ann", current => move_on(edit current, phase)) == order_rule
  }
}

test "a revealed round never changes while another is played" {
  before = in_second_round()
  game = before.games.get("G") else never
  other_first = Round { ..game.rounds[0], setter_id: "bo" }
  rewritten = Game { ..game, rounds: [other_first, game.rounds[1]] }
  expect broken_from(before, "hal", current => current.games.put("G", rewritten)) == order_rule

  done = Part { is_done: true }
  expect broken_from(before, "bo", current => set_part(edit current, "bo", 2, done)) is none
  expect broken_from(before, "bo", current => set_part(edit current, "bo", each(1, 3), done))
    == seat_rule
  expect broken_from(before, "bo", current => current.seats.put(("G", "bo"), Seat { joined: now }))
    == seat_rule
  expect broken_from(before, "ann", current => write(edit current, "ann"))
    == "you write only your own version, once, while the copying lasts"
}

// ## Leaving

fn set_left(edit current: State, id: Str, has_left: Bool = true) {
  current.seats.put(("G", id), Seat { ..current.seats.get(("G", id)) else never, has_left })
}

test "only you can leave your seat, in any phase, and your part stays as it was" {
  phase = each(Phase.copying, :guessing, :revealed)
  expect broken_rule("ann", phase: phase, current => set_left(edit current, "ann")) is none
  expect broken_rule("hal", phase: phase, current => set_left(edit current, "ann")) == seat_rule

  wiped = Seat { joined: Moment.epoch(), has_left: true }
  for id in ["ann", "di"] {
    expect broken_rule(id, phase: phase, current => current.seats.put(("G", id), wiped))
      == seat_rule
  }
}

test "someone who has left can only come back, to the same part, while the game admits people" {
  phase = each(Phase.copying, :guessing, :revealed)
  var before = sample_state(phase)
  set_left(edit before, "ann")
  expect broken_from(before, "ann", current => set_left(edit current, "ann", has_left: false))
    == if phase is :revealed { some(seat_rule) } else { none }
  expect broken_from(before, "hal", current => set_left(edit current, "ann", has_left: false))
    == seat_rule
  expect broken_from(before, "ann", current => set_turn(edit current, "ann", :not_started))
    == seat_rule
  expect broken_from(before, "ann", current => set_part(edit current, "ann", 1, Part {}))
    == seat_rule

  tree = Private("G", Tree.blank(3))
  expect broken_from(before, "ann", current => current.proposals.put(("G", 1, "ann"), tree))
    == "only you can change your tree, and nobody can after the reveal"
}

test "a game has its host, and the setter of a round that's being set or played" {
  rule = "a game has its host, and the setter of a round that's being set or played"
  expect broken_rule("hal", phase: :revealed, current => set_left(edit current, "hal")) == rule
  for before in [with_ann_chosen(), in_second_round()] {
    expect broken_from(before, "ann", current => set_left(edit current, "ann")) == rule
  }
}

test "someone who leaves withdraws the choice of themselves, and can't be chosen again" {
  cases: List<(Text, Text?, Text?)> = [
    ("ann", none, none),
    ("ann", "bo", who_rule),
    ("bo", none, who_rule),
  ]
  for (id, choice, rule) in cases {
    broken = broken_from(with_ann_chosen(), id, current => {
      set_left(edit current, id)
      choose(edit current, choice)
    })

    expect broken == rule
  }

  var before = sample_state(:revealed)
  set_left(edit before, "ann")
  expect broken_from(before, "hal", current => choose(edit current, "ann")) == order_rule
}
