#!/usr/bin/env node
// Starts the built server on data that was saved before games had rounds. The folder of this name
// has that release's journal, with a game in each phase. Hal hosts them, and Ann, Bo and Cy play.
import assert from "node:assert/strict";
import { mkdirSync, readFileSync, writeFileSync } from "node:fs";
import { gunzipSync } from "node:zlib";
import { call, post, serve, signIn } from "./support/server.mjs";

mkdirSync("data");
for (const name of ["state.0", "state.1"]) {
  const packed = readFileSync(new URL(`saved_before_rounds/${name}.gz`, import.meta.url));
  writeFileSync(`data/${name}`, gunzipSync(packed));
}

await serve();
const [hal, ann, bo, cy] = [await signIn("hal"), await signIn("ann"), await signIn("bo"), await signIn("cy")];
const [copying, guessing, revealed] = ["MWMUNC35", "T325DR95", "VHTKPDPP"];
const stageOf = async (person, code, round) => (await call(person, "overview/of", { code, round })).stage;

// Ann has handed in, Bo has had his look and Cy hasn't. The round goes on from there.
const overview = await call(hal, "overview/of", { code: copying });
assert.deepEqual([overview.round, overview.is_setter, overview.look_seconds], [1, true, 45]);
assert.deepEqual(overview.people.map((person) => person.progress), [undefined, "done", "working", "waiting"]);
assert.match((await post(bo, "copying/look", { code: copying, round: 1 })).body, /had your one look/);
await call(cy, "copying/look", { code: copying, round: 1 });
await call(bo, "copying/hand_in", { code: copying, round: 1, text: "a goose" });
await call(hal, "lineup/end_copying", { code: copying, round: 1, unfinished: 1 });
assert.deepEqual((await stageOf(cy, copying)).guessing.texts.sort(), [
  "a goose",
  "the old gray goose ate maps",
  "the old grey goose ate maps",
]);

// These two are just what the old release sent Ann.
assert.deepEqual((await stageOf(ann, guessing)).guessing, {
  texts: ["the old grey goose ate maps", "the gray goose ate maps", "the old gray goose ate maps", "an old goose ate a map"],
  tree: { parents: [null, 0, 0, 0] },
  is_done: true,
  was_cut_off: false,
});

const results = {
  texts: ["the old grey goose ate maps", "the old gray goose ate maps", "an old goose ate a map", "the gray goose ate maps"],
  authors: ["hal", "ann", "cy", "bo"],
  truth: { parents: [null, 0, 3, 0] },
  true_score: 7,
  entries: [
    { name: "ann", is_you: true, tree: { parents: [null, 0, 0, 0] }, marks: { right: 2, score: 7 }, place: 1 },
    { name: "bo", is_you: false, tree: { parents: [null, null, 1, null] }, marks: { right: 0 } },
  ],
};
assert.deepEqual((await stageOf(ann, revealed)).revealed, results);

// Its host plays another round, which leaves the first as it was.
const { choice } = await call(hal, "rounds/schedule", { code: revealed });
await call(hal, "rounds/choose_setter", { code: revealed, round: 2, setter_id: choice.offered_id });
await call(ann, "rounds/start", { code: revealed, round: 2, passage: "a new passage for round two", look_seconds: 30 });
await call(hal, "copying/look", { code: revealed, round: 2 });
assert.equal((await stageOf(hal, revealed)).copying.reading[0], "a new passage for round two");
assert.deepEqual((await stageOf(ann, revealed, 1)).revealed, results);

const { rows } = await call(cy, "totals/of", { code: revealed });
assert.deepEqual(
  rows.map((row) => [row.name, row.points, row.won, row.place]),
  [["ann", [2], 1, 1], ["hal", [null], 0, 2], ["bo", [0], 0, 2], ["cy", [null], 0, 2]],
);
process.exit(0);
