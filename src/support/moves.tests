// What people do in a game, and what they're sent, without a page.
import server/scenarios { TestClient }
import ../../share/limits
import ../../share/tree { Tree }
import ../copying
import ../games
import ../guessing
import ../invitations
import ../lineup
import ../overview { Desk }
import ../rounds
import ../state { CopyText }
import ../totals
import ./accounts { joined }

pub const original = "The grey goose ate half a map of Flanders."

// Hal starts a game, in which a look lasts 30 seconds. This returns him and its code.
pub fn hosted() -> (TestClient, Text) {
  hal = joined("hal")
  (hal, hal.send(Server.games.host("Friday", original, 30)))
}

// Makes someone an account, and has them join a game.
pub fn seated(name: Str, code: Str) -> TestClient {
  player = joined(name)
  _ = player.send(Server.invitations.accept(code))
  player
}

pub fn desk_of(player: TestClient, code: Str) -> Desk {
  :copying(desk) = player.send(Server.overview.of(code)).stage else panic("the copying has ended")
  desk
}

// Has a player take their whole turn, and returns the exemplar that they were shown.
pub fn take_turn(player: TestClient, code: Str, text: CopyText, round: Int = 1) -> Text {
  player.send(Server.copying.look(code, round))
  :reading(exemplar, _) = desk_of(player, code) else panic("the look has just begun")
  player.send(Server.copying.put_away(code, round))
  player.send(Server.copying.hand_in(code, round, text))
  exemplar
}

// Has each copyist take a turn, and then ends the copying. This returns the true tree.
pub fn copy_all(code: Str, round: Int, setter: TestClient, copyists: [TestClient]) -> Tree {
  written = List.filled_by(copyists.size, i => "Copy {i} of round {round}")
  exemplars =
    List.filled_by(copyists.size, i => take_turn(copyists[i], code, written[i], round: round))
  setter.send(Server.lineup.end_copying(code, round, limits.max_players))
  texts = texts_of(setter, code)
  Tree { parents: texts.map(text => texts.find(exemplars[try written.find(text)])) }
}

pub fn texts_of(player: TestClient, code: Str) -> List<Text> {
  :guessing(board) = player.send(Server.overview.of(code)).stage else panic("it isn't lined up")
  board.texts
}

pub fn parents_of(player: TestClient, code: Str) -> List<Int?> {
  :guessing(board) = player.send(Server.overview.of(code)).stage else panic("it isn't lined up")
  board.tree.parents
}

// Each link is a copy and its parent.
pub fn propose(player: TestClient, code: Str, links: [(Int, Int)], round: Int = 1) {
  for (version, parent) in links {
    player.send(Server.guessing.choose_parent(code, round, version, parent))
  }
}

// Finishes a tree of three copies in which this many parents are right.
pub fn guess(player: TestClient, code: Str, round: Int, truth: Tree, right: Int) {
  for choices in 0..64 {
    links = [(1, choices % 4), (2, choices / 4 % 4), (3, choices / 16)]
    var proposed: Tree? = Tree.blank(4)
    for (version, parent) in links { proposed = proposed?.with_parent(version, parent) }
    if proposed is not none and links.count(link => truth.parent_of(link.0) == link.1) == right {
      return propose(player, code, links, round: round)
    }
  }

  panic("there's no such tree")
}

pub fn id_of(name: Str, host: TestClient, code: Str) -> Text {
  candidates =
    host.send(Server.rounds.schedule(code)).choice?.candidates else panic("there's no choice")
  candidates.first_where(it => it.name == name)?.id else panic("they aren't in the game")
}

// Each row as its name, its points in each round, its total, its wins and its place.
pub fn table_for(person: TestClient, code: Str) -> List<Text> {
  person.send(Server.totals.of(code)).rows.map(row => {
    points = row.points.map(it => if it is some(count) { "{count}" } else { "-" }).join(" ")
    "{row.name}: {points}, total {row.total}, won {row.won}, place {row.place}"
  })
}
