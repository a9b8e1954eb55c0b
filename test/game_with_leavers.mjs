#!/usr/bin/env node
// Plays a round against the built server in which every player hands in a copy of 120 words and
// leaves, and as many newcomers do the same. Both groups then come back in turn to propose trees.
import assert from "node:assert/strict";
import { call, post, proposeChain, serve, signUp, takeTurn, wordsBy } from "./support/server.mjs";

const copies = 52;

// Each group fills the game, and all its people act at once.
async function inGroups(act) {
  for (let first = 0; first < copies; first += 26) {
    await Promise.all(
      players.slice(first, first + 26).map(async (player) => {
        await call(player, "invitations/accept", { typed_code: code });
        await act(player);
        await call(player, "games/leave", { code });
      }),
    );
  }
}

await serve();
const host = await signUp("host");
const players = [];
for (let number = 1; number <= copies; number++) players.push(await signUp(`player${number}`));

const code = await call(host, "games/host", { title: "Leavers", passage: wordsBy("host", 80), look_seconds: 30 });
await inGroups((player) => takeTurn(player, code, 1));
await call(host, "lineup/end_copying", { code, round: 1, unfinished: 0 });
await inGroups((player) => proposeChain(player, code, copies));
await call(host, "results/reveal_truth", { code, round: 1, unfinished: 0 });

const started = performance.now();
const { people, stage } = await call(host, "overview/of", { code });
console.log(`the host had the results of ${copies} copies in ${Math.round(performance.now() - started)} ms`);
assert.deepEqual(people.map((person) => person.name), ["host"]);
assert.deepEqual(stage.revealed.authors.toSorted(), [host, ...players].map((person) => person.name).sort());
assert.deepEqual(stage.revealed.entries.map((entry) => entry.marks.score), Array(copies).fill(copies * 120));
for (const player of players) {
  assert.deepEqual(await call(player, "games/mine", {}), []);
  assert.match((await post(player, "overview/of", { code })).body, /aren't in that game/);
}

await call(host, "games/delete", { code });
process.exit(0);
