#!/usr/bin/env node
// Plays the largest game that's allowed against the built server: 26 players at once, and copies of
// 120 words.
import assert from "node:assert/strict";
import { spawn } from "node:child_process";
import { randomUUID } from "node:crypto";
import { setTimeout as sleep } from "node:timers/promises";

const server = spawn(process.env.PROGRAM, { env: { ...process.env, SMTP: "log" } });
process.on("exit", () => server.kill());
setTimeout(() => assert.fail("the game took over two minutes"), 120_000).unref();

let log = "";
for (const stream of [server.stdout, server.stderr]) stream.on("data", (text) => (log += text));

async function until(find) {
  for (;;) {
    const found = await find();
    if (found) return found;
    await sleep(20);
  }
}

async function post(person, name, args) {
  const headers = {
    "content-type": "application/json",
    "idempotency-key": randomUUID(),
    origin: process.env.URL,
    cookie: person.cookie ?? "",
  };
  const reply = await fetch(`${process.env.URL}/_calls/${name}`, { method: "POST", headers, body: JSON.stringify(args) });
  person.cookie ??= reply.headers.getSetCookie().map((line) => line.split(";")[0]).join("; ") || undefined;
  return { ok: reply.ok, body: await reply.text() };
}

async function call(person, name, args) {
  const { ok, body } = await post(person, name, args);
  assert(ok, `${name}: ${body}`);
  return body && JSON.parse(body);
}

// With SMTP=log, the server prints each mail.
async function signUp(name) {
  const person = { name };
  const form = { name, email: `${name}@example.com`, password: "a long enough password" };
  const seen = log.length;
  await call(person, "account/join", form);
  const [, code] = await until(() => log.slice(seen).match(/mail: +(\w{4}-\w{4}-\w{4})\n/));
  await call(person, "account/join", { ...form, code });
  return person;
}

// No two of these texts have a word in common, so every link to a copy costs 120.
const wordsBy = (name, count) => Array.from({ length: count }, (_, i) => `${name}word${i}`).join(" ");

async function takeTurn(player, code) {
  await until(async () => {
    const { ok, body } = await post(player, "copying/look", { code, round: 1 });
    assert(ok || body.includes("Every desk is taken"), body);
    return ok;
  });
  await call(player, "copying/put_away", { code, round: 1 });
  await call(player, "copying/hand_in", { code, round: 1, text: wordsBy(player.name, 120) });
}

async function proposeChain(player, code) {
  for (let version = 1; version <= 26; version++) {
    await call(player, "guessing/choose_parent", { code, round: 1, version, parent: version - 1 });
  }
  await call(player, "guessing/finish", { code, round: 1 });
}

await until(() => fetch(`${process.env.URL}/healthz`).then((reply) => reply.ok, () => false));
const host = await signUp("host");
const players = [];
for (let number = 1; number <= 26; number++) players.push(await signUp(`player${number}`));

const code = await call(host, "games/host", { title: "Largest", passage: wordsBy("host", 80), look_seconds: 30 });
await Promise.all(players.map((player) => call(player, "invitations/accept", { typed_code: code })));
await Promise.all(players.map((player) => takeTurn(player, code)));
await call(host, "lineup/end_copying", { code, round: 1, unfinished: 0 });
await Promise.all(players.map((player) => proposeChain(player, code)));
await call(host, "results/reveal_truth", { code, round: 1, unfinished: 0 });

const started = performance.now();
const overviews = await Promise.all(players.map((player) => call(player, "overview/of", { code })));
console.log(`26 players had the results in ${Math.round(performance.now() - started)} ms`);
for (const { stage } of overviews) {
  assert.deepEqual(stage.revealed.entries.map((entry) => entry.marks.score), Array(26).fill(26 * 120));
}
process.exit(0);
