// The game that most scenes start from, at each point that they need.
import server/scenarios { TestClient }
import ../../share/limits
import ../lineup
import ../results
import ../rounds
import ./moves { copy_all, guess, hosted, id_of, propose, seated, take_turn, texts_of }

// Against the original, these have 1, 2 and 3 changes.
pub const anns_copy = "The gray goose ate half a map of Flanders."
pub const bos_copy = "The gray goose ate a map of Flanders."
pub const cys_copy = "the grey goose stole half a map of old France"

// One of a sample game's copyists. The letters and the parents are random, so tests look them up.
pub data Copyist { client: TestClient, version: Int, letter: Text, true_parent: Int }

pub data SampleGame { code: Text, hal: TestClient, ann: Copyist, bo: Copyist, cy: Copyist }

// Plays a game as far as the end of the copying.
pub fn lined_up() -> SampleGame {
  (hal, code) = hosted()
  turns = [("ann", anns_copy), ("bo", bos_copy), ("cy", cys_copy)].map(((name, text)) => {
    client = seated(name, code)
    (client, Text(text), take_turn(client, code, text))
  })

  hal.send(Server.lineup.end_copying(code, 1, 0))
  texts = texts_of(hal, code)
  [ann, bo, cy] = turns.map(((client, text, exemplar)) => {
    version = texts.find(text) else never
    letter = ["Ω", "A", "B", "C"][version]
    Copyist { client, version, letter, true_parent: texts.find(exemplar) else never }
  }) else never

  SampleGame { code, hal, ann, bo, cy }
}

pub const second_passage = "the old grey goose ate maps"

// Hal hosts, and the others joined in this order.
pub data Group { code: Text, hal: TestClient, ann: TestClient, bo: TestClient, cy: TestClient }

pub fn after_round_one() -> Group {
  (hal, code) = hosted()
  (ann, bo, cy) = (seated("ann", code), seated("bo", code), seated("cy", code))
  group = Group { code, hal, ann, bo, cy }
  group.play_round_one()
  group
}

// At this reveal, Ann's finished tree has 3 parents right and Bo's has 1. Cy's is unfinished with 2
// right, and Hal has none.
pub fn Group.play_round_one(self) {
  Group { code, hal, ann, bo, cy } = self
  truth = copy_all(code, 1, hal, [ann, bo, cy])
  guess(ann, code, 1, truth, 3)
  guess(bo, code, 1, truth, 1)
  propose(cy, code, [1, 2].map(version => (version, truth.parent_of(version) else never)))
  hal.send(Server.results.reveal_truth(code, 1, limits.max_players))
}

pub const after_first: List<Text> = [
  "ann: 3, total 3, won 1, place 1",
  "cy: 2, total 2, won 0, place 2",
  "bo: 1, total 1, won 0, place 3",
  "hal: -, total 0, won 0, place 4",
]

pub fn Group.choose(self, name: Str, round: Int) {
  @hal.send(Server.rounds.choose_setter(@code, round, id_of(name, @hal, @code)))
}

pub fn Group.start_round(self, name: Str, setter: TestClient, round: Int) {
  @choose(name, round)
  setter.send(Server.rounds.start(@code, round, second_passage, 20))
}

pub fn in_anns_round() -> Group {
  group = after_round_one()
  group.start_round("ann", group.ann, 2)
  group
}

// The name at which the host's choice starts.
pub fn Group.offered(self) -> Text? {
  shown = try @hal.send(Server.rounds.schedule(@code)).choice
  shown.candidates.first_where(it => it.id == shown.offered_id)?.name
}
