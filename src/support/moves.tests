// What people do in a game, and what they're sent, without a page.
import server/scenarios { TestClient }
import ../../share/tree { Tree }
import ../copying
import ../games
import ../guessing
import ../invitations
import ../lineup
import ../overview { Desk }
import ../rounds
import ../state { CopyText, LookSeconds, Passage, Title }
import ../totals
import ./accounts { joined }

pub const original = "The grey goose ate half a map of Flanders."

// Hal starts a game. This returns him and its code.
pub fn hosted(passage: Passage = original, look_seconds: LookSeconds = 30) -> (TestClient, Text) {
  hal = joined("hal")
  (hal, hal.send(Server.games.host("Friday", passage, look_seconds)))
}

// Starts a game for people who already have accounts, and returns its code.
pub fn host_for(
  host: TestClient,
  players: [TestClient],
  title: Title = "Friday",
  passage: Passage = original,
) -> Text {
  code = host.send(Server.games.host(title, passage, 30))
  for player in players { _ = player.send(Server.invitations.accept(code)) }
  code
}

// Makes someone an account, and has them join a game.
pub fn seated(name: Str, code: Str) -> TestClient {
  player = joined(name)
  _ = player.send(Server.invitations.accept(code))
  player
}

pub fn desk_of(player: TestClient, code: Str) -> Desk {
  :copying(desk) = player.send(Server.overview.of(code)).stage else panic("the copying has ended")
  desk
}

// Has a player take their whole turn, and returns the exemplar that they were shown.
pub fn take_turn(player: TestClient, code: Str, text: CopyText, round: Int = 1) -> Text {
  player.send(Server.copying.look(code, round))
  :reading(exemplar, _) = desk_of(player, code) else panic("the look has just begun")
  player.send(Server.copying.put_away(code, round))
  player.send(Server.copying.hand_in(code, round, text))
  exemplar
}

// Where a copy is in the lineup, and what its author read. Both are random, so tests look them up.
pub data LinedUpCopy { version: Int, letter: Text, true_parent: Int }

// Has the copyists take their turns in order, and then ends the copying. This returns where each
// one's copy is, which it finds by its words. Those all differ, unless `written` gives them.
pub fn copy_all(
  code: Str,
  round: Int,
  setter: TestClient,
  copyists: [TestClient],
  written: [Text] = [],
) -> List<LinedUpCopy> {
  turns = List.filled_by(copyists.size, i => {
    text = if written.is_empty() { "Copy {i} of round {round}" } else { copy written[i] }
    (copy text, take_turn(copyists[i], code, text, round: round))
  })

  people = setter.send(Server.overview.of(code)).people
  unfinished = people.count(person => person.progress is some(:waiting | :working))
  setter.send(Server.lineup.end_copying(code, round, unfinished))

  texts = texts_of(setter, code)
  turns.map(((text, exemplar)) => {
    version = 1 + (texts[1..].find(text) else never)
    letter = "{Char(u8('A') + u8(version - 1))}"
    LinedUpCopy { version, letter, true_parent: texts.find(exemplar) else never }
  })
}

// Each copy with its true parent, in the lineup's order.
pub fn true_links(copies: [LinedUpCopy]) -> List<(Int, Int)> {
  copies.map(it => (it.version, it.true_parent)).sorted()
}

pub fn texts_of(player: TestClient, code: Str) -> List<Text> {
  :guessing(board) = player.send(Server.overview.of(code)).stage else panic("it isn't lined up")
  board.texts
}

pub fn parents_of(player: TestClient, code: Str) -> List<Int?> {
  :guessing(board) = player.send(Server.overview.of(code)).stage else panic("it isn't lined up")
  board.tree.parents
}

// Each link is a copy and its parent.
pub fn propose(player: TestClient, code: Str, links: [(Int, Int)], round: Int = 1) {
  for (version, parent) in links {
    player.send(Server.guessing.choose_parent(code, round, version, parent))
  }
}

// Finishes a tree of three copies in which this many parents are right.
pub fn guess(player: TestClient, code: Str, round: Int, copies: [LinedUpCopy], right: Int) {
  for choices in 0..64 {
    links = [(1, choices % 4), (2, choices / 4 % 4), (3, choices / 16)]
    var proposed: Tree? = Tree.blank(4)
    for (version, parent) in links { proposed = proposed?.with_parent(version, parent) }
    if proposed is not none and links.count(link => true_links(copies).has(link)) == right {
      return propose(player, code, links, round: round)
    }
  }

  panic("there's no such tree")
}

// The id of someone in the game, while its host has a setter to choose.
pub fn id_of(name: Str, host: TestClient, code: Str) -> Text {
  candidates =
    host.send(Server.rounds.schedule(code)).choice?.candidates else panic("there's no choice")
  candidates.first_where(it => it.name == name)?.id else panic("they aren't in the game")
}

// Each row of the totals as its name, its points in each round, its total, its wins and its place.
pub fn table_for(person: TestClient, code: Str) -> List<Text> {
  person.send(Server.totals.of(code)).rows.map(row => {
    points = row.points.map(it => if it is some(count) { "{count}" } else { "-" }).join(" ")
    "{row.name}: {points}, total {row.total}, won {row.won}, place {row.place}"
  })
}
