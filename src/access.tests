import server/access_test { Customer }
import server/request_search
import server/scenarios { Reply, TestClient, anonymous }
import server/two_worlds
import ./copying
import ./games
import ./guessing
import ./invitations
import ./lineup
import ./main { play }
import ./overview
import ./people
import ./reset
import ./results
import ./rounds
import ./totals
import ./support/accounts { invite_by_mail, invited, joined, signed_in }
import ./support/moves { copy_all, host_for, hosted, id_of, propose, seated, take_turn, true_links }
import ./support/sample_game { SampleGame, after_round_one, in_anns_round, lined_up }

// This fails if a user can see or change what's another's, or use what's only for staff. It finds
// each export by itself, and the list says what is meant to be shared.
test "each route keeps users apart" with scenarios {
  set_time_limit(5m)
  access_test.run(play, set_up_users, [
    :shared("/_calls/account/join"),
    :shared("/_calls/reset/*"),
    :shared("/_calls/invitations/*"),  // These work for whoever has a game's code.
  ])
}

// The test above lets a `:shared` route send anything. This one plays a scene twice, changing only
// a secret, and fails if any route then sends an outsider something different.
test "only staff can tell what a member's email address is" with scenarios {
  set_time_limit(5m)
  two_worlds.run(play, worlds => {
    (admin, (bo, _)) = (signed_in("admin"), invited("bo"))
    _ = worlds.secretly_either(
      owner: admin,
      outsiders: [bo, anonymous()],
      () => admin.post_call(Server.people.invite("Ann", "ann@example.com", :member)),
      () => admin.post_call(Server.people.invite("Ann", "amy@example.com", :member)),
    )
    try_another_round("bo", bo, finish_a_tree("bo", bo, [joined("cy"), joined("di")]))
  })
}

// A search can't guess a mailed code, so this has each outsider set a password with a real one.
fn use_mailed_links(outsiders: [TestClient]) {
  for i, outsider in outsiders {
    (_, code) = invite_by_mail("guest{i}")
    outsider.send(Server.reset.set_password(code, "a-password"))
  }
}

// A search doesn't find arguments for the calls that only work between rounds, so this makes them.
fn play_another_game(host: TestClient) {
  try_another_round("hal", host, finish_a_tree("hal", host, [joined("ed"), joined("flo")]))
}

// Taking a look and ending the copying are meant to tell.
test "nobody can tell what a copy says until it's shown to them" with scenarios {
  set_time_limit(5m)
  two_worlds.run(
    play,
    worlds => {
      (hal, code) = hosted()
      (ann, bo) = (seated("ann", code), seated("bo", code))
      _ = take_turn(bo, code, "A goose")
      ann.send(Server.copying.look(code, 1))
      ann.send(Server.copying.put_away(code, 1))
      outsiders = [hal, bo, seated("cy", code), joined("mal"), signed_in("admin")]
      _ = worlds.secretly_either(
        owner: ann,
        outsiders: outsiders,
        () => ann.post_call(Server.copying.hand_in(code, 1, "A grey gander")),
        () => ann.post_call(Server.copying.hand_in(code, 1, "Two ducks ate the map")),
      )
      use_mailed_links(outsiders)
      play_another_game(hal)
    },
    except: ["POST /_calls/copying/look", "POST /_calls/lineup/end_copying"],
  )
}

test "nobody can tell what another player has proposed until the reveal" with scenarios {
  set_time_limit(5m)
  two_worlds.run(
    play,
    worlds => {
      SampleGame { code, hal, ann, bo, .. } = lined_up()
      outsiders = [hal, bo, joined("mal"), signed_in("admin")]
      _ = worlds.secretly_either(
        owner: ann,
        outsiders: outsiders,
        () => ann.post_call(Server.guessing.choose_parent(code, 1, 1, 0)),
        () => ann.post_call(Server.guessing.choose_parent(code, 1, 2, 3)),
      )
      use_mailed_links(outsiders)
      play_another_game(hal)
    },
    except: ["POST /_calls/results/reveal_truth"],
  )
}

// Bo writes the same words in both worlds. The search fails unless he read a different text in
// each.
test "nobody can tell a copy's parent until the reveal" with scenarios {
  set_time_limit(5m)
  is_lined_up = each(false, true)
  two_worlds.run(
    play,
    worlds => {
      (hal, code) = hosted()
      (ann, bo) = (seated("ann", code), seated("bo", code))
      _ = take_turn(ann, code, "A goose")
      outsiders = [hal, ann, seated("cy", code), joined("mal"), signed_in("admin")]
      _ = worlds.secretly_either(
        owner: bo,
        outsiders: outsiders,
        () => bo.post_call(Server.copying.look(code, 1)),
        () => {
          // A refused look uses up a random number, so the next one is a fresh draw.
          expect ann.send(Server.copying.look(code, 1)) fails _
          bo.post_call(Server.copying.look(code, 1))
        },
      )
      _ = bo.send(Server.overview.of(code))
      bo.send(Server.copying.put_away(code, 1))
      bo.send(Server.copying.hand_in(code, 1, "A gander"))
      if is_lined_up { hal.send(Server.lineup.end_copying(code, 1, 1)) }
      use_mailed_links(outsiders)
      play_another_game(hal)
    },
    except: ["POST /_calls/results/reveal_truth"],
  )
}

// The same words are handed in by Bo in one world, and by Cy in the other. The setter follows the
// turns, so he isn't asked until he has ended the copying.
test "nobody can tell who wrote a copy in the lineup until the reveal" with scenarios {
  set_time_limit(5m)
  two_worlds.run(
    play,
    worlds => {
      (hal, code) = hosted()
      (ann, bo, cy) = (seated("ann", code), seated("bo", code), seated("cy", code))
      _ = take_turn(ann, code, "A goose")
      outsiders = [hal, ann, joined("mal"), signed_in("admin")]
      _ = worlds.secretly_either(
        owner: bo,
        outsiders: outsiders,
        () => write_last(bo, code),
        () => write_last(cy, code),
      )
      _ = bo.send(Server.overview.of(code))
      hal.send(Server.lineup.end_copying(code, 1, 1))
      use_mailed_links(outsiders)
      play_another_game(hal)
    },
    except: ["POST /_calls/results/reveal_truth"],
  )
}

fn write_last(author: TestClient, code: Str) -> Reply {
  author.send(Server.copying.look(code, 1))
  author.send(Server.copying.put_away(code, 1))
  author.post_call(Server.copying.hand_in(code, 1, "A gander"))
}

test "not even the host can tell what passage another has set until he looks" with scenarios {
  set_time_limit(5m)
  two_worlds.run(
    play,
    worlds => {
      game = after_round_one()
      SampleGame { code, hal, ann, bo, .. } = game
      game.choose("ann", 2)
      outsiders = [hal, bo, joined("mal")]
      _ = worlds.secretly_either(
        owner: ann,
        outsiders: outsiders,
        () => ann.post_call(Server.rounds.start(code, 2, "the old grey goose ate maps", 30)),
        () => ann.post_call(Server.rounds.start(code, 2, "two young ducks drank the ink", 30)),
      )
      use_mailed_links(outsiders)
      play_another_game(hal)
    },
    except: ["POST /_calls/copying/look"],
  )
}

// Bo's choice is right in one world, and wrong in the other.
test "the totals tell nothing of a round that's in play or called off" with scenarios {
  set_time_limit(5m)
  is_called_off = each(false, true)
  two_worlds.run(play, worlds => {
    SampleGame { code, hal, ann, bo, cy } = in_anns_round()
    (_, right) = true_links(copy_all(code, 2, ann, [hal, cy]))[0]
    outsiders = [hal, if is_called_off { ann } else { cy }, joined("mal")]
    _ = worlds.secretly_either(
      owner: bo,
      outsiders: outsiders,
      () => bo.post_call(Server.guessing.choose_parent(code, 2, 1, right)),
      () => bo.post_call(Server.guessing.choose_parent(code, 2, 1, 2 - right)),
    )
    _ = bo.send(Server.overview.of(code))
    if is_called_off { hal.send(Server.rounds.call_off(code, 2)) }
    _ = hal.send(Server.totals.of(code))
    use_mailed_links(outsiders)
    play_another_game(hal)
  })
}

test "an admin has no way into a game that they haven't joined" with scenarios {
  play(() => {
    (code, admin) = (lined_up().code, signed_in("admin"))
    expect admin.send(Server.overview.of(code)) fails e and e.kind is :not_found
    for call in [Server.results.reveal_truth(code, 1, 3), Server.games.delete(code)] {
      expect admin.send(call) fails e and e.kind is :not_found
    }
  })
}

// This sends generated requests, and fails if one breaks a rule, panics or gets a 500.
test "no request breaks a rule" (seed: request_search.Seed) with scenarios {
  set_time_limit(10m)
  request_search.run(play, seed, set_up_users)
}

// List what a lower role may use after `except`, so that a route that's added later is refused too.
const only_for_admins = """
  /_calls/people/* except /_calls/people/list /_calls/people/invite /_calls/people/withdraw
  /_calls/people/set_disabled
  """

// This is called for each of two users, on one server. If the test can't make an export work, it
// prints a line to add here, and a release waits for that.
fn set_up_users(name: Str) -> Customer {
  (user, signed_out, admin) = (joined(name), joined("old-{name}"), signed_in("admin"))
  expect signed_out.post("/_calls/sign_out", "").status() == 204
  ((clerk, _), (leaver, leaver_id)) =
    (invited("clerk-{name}", :staff), invited("left-{name}", :staff))

  // The search needs an open invitation to withdraw, and an example of giving a role.
  (pending_id, _) = invite_by_mail("pending-{name}")
  admin.send(Server.people.set_role(pending_id, :staff))
  copyists = [joined("first-{name}"), joined("second-{name}")]
  code = finish_a_tree(name, user, copyists)
  _ = leaver.send(Server.invitations.accept(code))
  try_another_round(name, user, finish_a_tree(name, user, copyists))
  Customer {
    people: [user] + copyists,
    staff: [copy admin, copy clerk],  // They may see every user's data.
    staff_only: ["/_calls/people/*"],
    refused: [(signed_out, "/_calls/account/my_name"), (clerk, only_for_admins)],
    leavers: [(leaver, admin.new_call(Server.people.set_disabled(leaver_id, true)))],
  }
}

// The host finishes a tree in a new game, whose code this returns. Each text has `name` in it, so
// that a search can tell whose it is.
fn finish_a_tree(name: Str, host: TestClient, players: [TestClient]) -> Text {
  code = host_for(host, players, title: "Game of {name}", passage: "The passage that {name} chose")
  _ = copy_all(code, 1, host, players, written: players.map(_ => "A copy that {name} made"))
  propose(host, code, [(1, 0), (2, 1)])
  host.send(Server.guessing.finish(code, 1))
  code
}

fn try_another_round(name: Str, host: TestClient, code: Str) {
  host.send(Server.results.reveal_truth(code, 1, 2))
  host.send(Server.rounds.choose_setter(code, 2, id_of(name, host, code)))
  host.send(Server.rounds.start(code, 2, "Another passage that {name} chose", 30))
  host.send(Server.rounds.call_off(code, 2))
}
