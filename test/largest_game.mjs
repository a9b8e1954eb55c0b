#!/usr/bin/env node
// Plays the largest game that's allowed against the built server: 26 players at once, and copies of
// 120 words.
import assert from "node:assert/strict";
import { call, proposeChain, serve, signUp, takeTurn, wordsBy } from "./support/server.mjs";

await serve();
const host = await signUp("host");
const players = [];
for (let number = 1; number <= 26; number++) players.push(await signUp(`player${number}`));

const code = await call(host, "games/host", { title: "Largest", passage: wordsBy("host", 80), look_seconds: 30 });
await Promise.all(players.map((player) => call(player, "invitations/accept", { typed_code: code })));
await Promise.all(players.map((player) => takeTurn(player, code, 1)));
await call(host, "lineup/end_copying", { code, round: 1, unfinished: 0 });
await Promise.all(players.map((player) => proposeChain(player, code, 26)));
await Promise.all(players.map((player) => call(player, "guessing/finish", { code, round: 1 })));
await call(host, "results/reveal_truth", { code, round: 1, unfinished: 0 });

const started = performance.now();
const overviews = await Promise.all(players.map((player) => call(player, "overview/of", { code })));
console.log(`26 players had the results in ${Math.round(performance.now() - started)} ms`);
for (const { stage } of overviews) {
  assert.deepEqual(stage.revealed.entries.map((entry) => entry.marks.score), Array(26).fill(26 * 120));
}
process.exit(0);
