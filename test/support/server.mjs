// What the scripts share: starting the built server, and calling it as the page does.
import assert from "node:assert/strict";
import { spawn } from "node:child_process";
import { randomUUID } from "node:crypto";
import { setTimeout as sleep } from "node:timers/promises";

const password = "a long enough password";
let log = "";

// Starts the built server, which saves in the folder data.
export async function serve() {
  const server = spawn(process.env.PROGRAM, { env: { ...process.env, SMTP: "log" } });
  process.on("exit", () => server.kill());
  setTimeout(() => assert.fail(`the script took over two minutes\n${log.slice(-2000)}`), 120_000).unref();
  for (const stream of [server.stdout, server.stderr]) stream.on("data", (text) => (log += text));
  await until(() => fetch(`${process.env.URL}/healthz`).then((reply) => reply.ok, () => false));
}

async function until(find) {
  for (;;) {
    const found = await find();
    if (found) return found;
    await sleep(20);
  }
}

export async function post(person, name, args) {
  const headers = {
    "content-type": "application/json",
    "idempotency-key": randomUUID(),
    origin: process.env.URL,
    cookie: person.cookie ?? "",
  };
  const reply = await fetch(`${process.env.URL}/_calls/${name}`, { method: "POST", headers, body: JSON.stringify(args) });
  person.cookie ??= reply.headers.getSetCookie().map((line) => line.split(";")[0]).join("; ") || undefined;
  return { ok: reply.ok, body: await reply.text() };
}

export async function call(person, name, args) {
  const { ok, body } = await post(person, name, args);
  assert(ok, `${name}: ${body}`);
  return body && JSON.parse(body);
}

// With SMTP=log, the server prints each mail.
export async function signUp(name) {
  const person = { name };
  const form = { name, email: `${name}@example.com`, password };
  const seen = log.length;
  await call(person, "account/join", form);
  const [, code] = await until(() => log.slice(seen).match(/mail: +(\w{4}-\w{4}-\w{4})\n/));
  await call(person, "account/join", { ...form, code });
  return person;
}

export async function signIn(name) {
  const person = { name };
  await call(person, "account/sign_in", { email: `${name}@example.com`, password });
  return person;
}

// No two people's texts have a word in common, so every link to a copy costs 120.
export const wordsBy = (name, count) => Array.from({ length: count }, (_, i) => `${name}word${i}`).join(" ");

// Hands in a copy of 120 words, and returns the text that the player was shown.
export async function takeTurn(player, code, round) {
  await until(async () => {
    const { ok, body } = await post(player, "copying/look", { code, round });
    assert(ok || body.includes("Every desk is taken"), body);
    return ok;
  });
  const [exemplar] = (await call(player, "overview/of", { code })).stage.copying.reading;
  await call(player, "copying/put_away", { code, round });
  await call(player, "copying/hand_in", { code, round, text: wordsBy(player.name, 120) });
  return exemplar;
}

// In round 1, gives each of this many copies the version before it as its parent.
export async function proposeChain(player, code, copies) {
  for (let version = 1; version <= copies; version++) {
    await call(player, "guessing/choose_parent", { code, round: 1, version, parent: version - 1 });
  }
}
