#!/usr/bin/env node
// Plays the largest game that's allowed against the built server: 26 players at once, and copies of
// 120 words.
import assert from "node:assert/strict";
import { call, post, serve, signUp, until } from "./support/server.mjs";

// No two of these texts have a word in common, so every link to a copy costs 120.
const wordsBy = (name, count) => Array.from({ length: count }, (_, i) => `${name}word${i}`).join(" ");

async function takeTurn(player, code) {
  await until(async () => {
    const { ok, body } = await post(player, "copying/look", { code, round: 1 });
    assert(ok || body.includes("Every desk is taken"), body);
    return ok;
  });
  await call(player, "copying/put_away", { code, round: 1 });
  await call(player, "copying/hand_in", { code, round: 1, text: wordsBy(player.name, 120) });
}

async function proposeChain(player, code) {
  for (let version = 1; version <= 26; version++) {
    await call(player, "guessing/choose_parent", { code, round: 1, version, parent: version - 1 });
  }
  await call(player, "guessing/finish", { code, round: 1 });
}

await serve();
const host = await signUp("host");
const players = [];
for (let number = 1; number <= 26; number++) players.push(await signUp(`player${number}`));

const code = await call(host, "games/host", { title: "Largest", passage: wordsBy("host", 80), look_seconds: 30 });
await Promise.all(players.map((player) => call(player, "invitations/accept", { typed_code: code })));
await Promise.all(players.map((player) => takeTurn(player, code)));
await call(host, "lineup/end_copying", { code, round: 1, unfinished: 0 });
await Promise.all(players.map((player) => proposeChain(player, code)));
await call(host, "results/reveal_truth", { code, round: 1, unfinished: 0 });

const started = performance.now();
const overviews = await Promise.all(players.map((player) => call(player, "overview/of", { code })));
console.log(`26 players had the results in ${Math.round(performance.now() - started)} ms`);
for (const { stage } of overviews) {
  assert.deepEqual(stage.revealed.entries.map((entry) => entry.marks.score), Array(26).fill(26 * 120));
}
process.exit(0);
