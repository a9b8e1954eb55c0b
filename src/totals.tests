import server/scenarios { TestClient, kill, start }
import ./account { joined }
import ./copying { take_turn }
import ./guessing { propose }
import ./invitations
import ./main { play }
import ./results
import ./rounds { Group, after_round_one, copy_all, guess, in_anns_round }

// Each row as its name, its points in each round, its total, its wins and its place.
fn table_for(person: TestClient, code: Str) -> List<Text> {
  person.send(Server.totals.of(code)).rows.map(row => {
    points = row.points.map(it => if it is some(count) { "{count}" } else { "-" }).join(" ")
    "{row.name}: {points}, total {row.total}, won {row.won}, place {row.place}"
  })
}

const after_first: List<Text> = [
  "ann: 3, total 3, won 1, place 1",
  "cy: 2, total 2, won 0, place 2",
  "bo: 1, total 1, won 0, place 3",
  "hal: -, total 0, won 0, place 4",
]

// In Ann's round, Bo gets 3 parents right, Hal and Cy 2, and Ann 1.
fn guessed_in_anns_round() -> Group {
  group = in_anns_round()
  Group { code, hal, ann, bo, cy } = group
  truth = copy_all(code, 2, ann, [hal, bo, cy])
  for (person, right) in [(copy bo, 3), (copy hal, 2), (copy cy, 2), (copy ann, 1)] {
    guess(person, code, 2, truth, right)
  }

  group
}

test "a round's points count from its reveal, and outlast a restart" with scenarios {
  play(() => {
    group = guessed_in_anns_round()
    Group { code, hal, ann, bo, cy } = group
    for person in [hal, ann, bo, cy] { expect table_for(person, code) == after_first }
    ann.send(Server.results.reveal_truth(code, 2, 3))
    expected: List<Text> = [
      "ann: 3 1, total 4, won 1, place 1",
      "bo: 1 3, total 4, won 1, place 1",
      "cy: 2 2, total 4, won 0, place 3",
      "hal: - 2, total 2, won 0, place 4",
    ]

    expect table_for(cy, code) == expected
    kill()
    start([])
    expect table_for(hal, code) == expected and group.offered() == "bo"
  })
}

test "a called-off round gives no points, and a shared win counts for each" with scenarios {
  play(() => {
    group = guessed_in_anns_round()
    Group { code, hal, ann, bo, cy } = group
    hal.send(Server.rounds.call_off(code, 2))
    expect table_for(bo, code) == after_first

    group.start_round("bo", bo, 3)
    truth = copy_all(code, 3, bo, [hal, ann, cy])
    for person in [hal, cy] { guess(person, code, 3, truth, 1) }

    // Bo has the most right, but hasn't finished. Ann takes back her only choice.
    propose(
      bo,
      code,
      [1, 2].map(version => (version, truth.parent_of(version) else never)),
      round: 3,
    )
    for parent in [some(0), none] { ann.send(Server.guessing.choose_parent(code, 3, 1, parent)) }
    bo.send(Server.results.reveal_truth(code, 3, 3))
    expect hal.send(Server.totals.of(code)).revealed == [1, 3]
    expect table_for(hal, code) == [
      "ann: 3 0, total 3, won 1, place 1",
      "cy: 2 1, total 3, won 1, place 1",
      "bo: 1 2, total 3, won 0, place 3",
      "hal: - 1, total 1, won 1, place 4",
    ]
  })
}

test "the totals begin with round 2, have a row for a newcomer, and are closed to strangers"
    with scenarios {
  play(() => {
    group = after_round_one()
    (code, di) = (group.code, joined("di"))
    group.choose("ann", 2)
    _ = di.send(Server.invitations.accept(code))
    expect di.send(Server.totals.of(code)) fails e
      and e.message == "There are no totals until round 2 has started."
    group.start_round("ann", group.ann, 2)
    expect table_for(di, code) == after_first + ["di: -, total 0, won 0, place 4"]
    expect di.send(Server.totals.of(code)).rows.find_where(row => row.is_you) == 4
    expect joined("mal").send(Server.totals.of(code)) fails e and e.kind is :not_found
  })
}
