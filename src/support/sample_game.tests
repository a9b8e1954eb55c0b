// The game that most scenes start from, at each point that they need.
import server/scenarios { TestClient }
import ../../share/limits
import ../results
import ../rounds
import ../state { Passage }
import ./moves {
  LinedUpCopy, copy_all, guess, hosted, id_of, original, propose, seated, true_links,
}

// Hal hosts, and the others joined in this order.
pub data SampleGame { code: Text, hal: TestClient, ann: TestClient, bo: TestClient, cy: TestClient }

// Nobody has had their look yet.
pub fn gathered(passage: Passage = original) -> SampleGame {
  (hal, code) = hosted(passage: passage)
  (ann, bo, cy) = (seated("ann", code), seated("bo", code), seated("cy", code))
  SampleGame { code, hal, ann, bo, cy }
}

// Ends round 1's copying, and returns Ann's, Bo's and Cy's copies. Against the original, they have
// 1, 2 and 3 changes.
pub fn SampleGame.copy_round_one(self) -> List<LinedUpCopy> {
  written: List<Text> = [
    "The gray goose ate half a map of Flanders.",
    "The gray goose ate a map of Flanders.",
    "the grey goose stole half a map of old France",
  ]

  copy_all(@code, 1, @hal, [@ann, @bo, @cy], written: written)
}

pub fn lined_up() -> SampleGame {
  game = gathered()
  _ = game.copy_round_one()
  game
}

// At this reveal, Ann's finished tree has 3 parents right and Bo's has 1. Cy's is unfinished with 2
// right, and Hal has none.
pub fn SampleGame.play_round_one(self) {
  copies = @copy_round_one()
  guess(@ann, @code, 1, copies, 3)
  guess(@bo, @code, 1, copies, 1)
  propose(@cy, @code, true_links(copies)[..2])
  @hal.send(Server.results.reveal_truth(@code, 1, limits.max_players))
}

pub fn after_round_one() -> SampleGame {
  game = gathered()
  game.play_round_one()
  game
}

// What `table_for` gives while only that round counts.
pub const after_first: List<Text> = [
  "ann: 3, total 3, won 1, place 1",
  "cy: 2, total 2, won 0, place 2",
  "bo: 1, total 1, won 0, place 3",
  "hal: -, total 0, won 0, place 4",
]

pub const second_passage = "the old grey goose ate maps"

pub fn SampleGame.choose(self, name: Str, round: Int) {
  @hal.send(Server.rounds.choose_setter(@code, round, id_of(name, @hal, @code)))
}

pub fn SampleGame.start_round(self, name: Str, setter: TestClient, round: Int) {
  @choose(name, round)
  setter.send(Server.rounds.start(@code, round, second_passage, 20))
}

pub fn in_anns_round() -> SampleGame {
  game = after_round_one()
  game.start_round("ann", game.ann, 2)
  game
}

// The name at which the host's choice starts.
pub fn SampleGame.offered(self) -> Text? {
  shown = try @hal.send(Server.rounds.schedule(@code)).choice
  shown.candidates.first_where(it => it.id == shown.offered_id)?.name
}
