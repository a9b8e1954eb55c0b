#!/usr/bin/env node
// Plays 27 rounds with 27 people against the built server, with texts of the greatest length. In
// each round all the trees differ and tie, so the totals have to score every one.
import assert from "node:assert/strict";
import { call, post, serve, signUp, takeTurn, wordsBy } from "./support/server.mjs";

// The true parents, but for the first copy from `start` on that can be moved without a loop.
function withOneWrong(truth, start) {
  const descends = (version, from) => version === from || (version > 0 && descends(truth[version], from));
  for (let step = 0; ; step++) {
    const version = 1 + ((start + step) % 26);
    const parent = truth.findIndex((_, other) => other !== truth[version] && !descends(other, version));
    if (parent >= 0) return truth.with(version, parent);
  }
}

async function playRound(code, round, setter) {
  const copyists = people.filter((person) => person !== setter);
  const exemplars = await Promise.all(copyists.map((person) => takeTurn(person, code, round)));
  await call(setter, "lineup/end_copying", { code, round, unfinished: 0 });
  const { texts } = (await call(setter, "overview/of", { code })).stage.guessing;
  const truth = texts.map((text) => texts.indexOf(exemplars[copyists.findIndex(({ name }) => wordsBy(name, 120) === text)]));
  await Promise.all(
    people.map(async (person, i) => {
      for (const [version, parent] of withOneWrong(truth, i).entries()) {
        if (version > 0) await call(person, "guessing/choose_parent", { code, round, version, parent });
      }
    }),
  );
  await call(setter, "results/reveal_truth", { code, round, unfinished: 26 });
}

await serve();
const people = [];
for (let number = 1; number <= 27; number++) people.push(await signUp(`person${number}`));

const [host] = people;
const passage = wordsBy("passage", 80);
const code = await call(host, "games/host", { title: "Longest", passage, look_seconds: 30 });
for (const person of people) await call(person, "invitations/accept", { typed_code: code });
await playRound(code, 1, host);
for (let round = 2; round <= 27; round++) {
  const { choice } = await call(host, "rounds/schedule", { code });
  await call(host, "rounds/choose_setter", { code, round, setter_id: choice.offered_id });
  await call(people[round - 1], "rounds/start", { code, round, passage, look_seconds: 30 });
  await playRound(code, round, people[round - 1]);
}

assert.match((await post(host, "rounds/choose_setter", { code, round: 28, setter_id: null })).body, /had all its rounds/);
const started = performance.now();
const tables = await Promise.all(people.map((person) => call(person, "totals/of", { code })));
console.log(`27 people had the totals in ${Math.round(performance.now() - started)} ms`);
for (const { rows } of tables) {
  assert.deepEqual(
    rows.map((row) => [row.name, row.total, row.won, row.place]),
    people.map((person) => [person.name, 27 * 25, 27, 1]),
  );
}

await call(host, "games/delete", { code });
assert.deepEqual(await call(people[1], "games/mine", {}), []);
process.exit(0);
