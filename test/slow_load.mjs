#!/usr/bin/env node
// Opens a game during a look, in Chromium, with a load that stalls. The built server draws a visit's
// first screen before any script has come, which it doesn't do in a scene.
import assert from "node:assert/strict";
import { setTimeout as sleep } from "node:timers/promises";
import { newDevice, startBrowser } from "./support/browser.mjs";
import { call, serve, signUp } from "./support/server.mjs";

const passage = "On the third night of the frost, the abbot's grey goose walked into the library.";
const hasText = (screen) => /third|frost|abbot|goose|library/.test(screen);

// How late the page may be, in milliseconds, since replies and timers take a while on a busy machine.
const lateness = 1500;

// Starts a look in a new game, and returns a new device of the player's that's ready to open it.
async function startLook(player, seconds) {
  const tab = await newDevice(player);
  const code = await call(hal, "games/host", { title: "Friday", passage, look_seconds: seconds });
  await call(player, "invitations/accept", { typed_code: code });
  await call(player, "copying/look", { code, round: 1 });
  return { tab, address: `/games/${code}`, ends: performance.now() + seconds * 1000 };
}

async function untilShown(tab, pattern) {
  const started = performance.now();
  for (;;) {
    const screen = await tab.screen();
    if (pattern.test(screen)) return screen;
    assert(performance.now() < started + 20_000, `${pattern} isn't on this screen:\n${screen}`);
    await sleep(20);
  }
}

async function stoppedLoad() {
  const { tab, address } = await startLook(ann, 10);
  await sleep(5000);
  await tab.hold("Script");
  await tab.visit(address);
  await untilShown(tab, /Round 1, set by hal/);
  await tab.send("Page.stopLoading");
  for (let second = 0; second <= 30; second++) {
    assert(!hasText(await tab.screen()), `the text is there ${second} s after the load was stopped`);
    await sleep(1000);
  }
  assert.match(await tab.screen(), /Loading/);
}

async function ordinaryReload() {
  const { tab, address, ends } = await startLook(bo, 10);
  await tab.visit(address);
  await sleep(3000);
  await tab.evaluate("document.body.replaceChildren(); location.reload()");
  await untilShown(tab, /2 s\n+On the third/);
  await untilShown(tab, /Now write it from memory/);
  assert(Math.abs(performance.now() - ends) < lateness, "the text didn't go as the look ended");
}

await serve();
await startBrowser();
const [hal, ann, bo] = [await signUp("hal"), await signUp("ann"), await signUp("bo")];
await Promise.all([stoppedLoad(), ordinaryReload()]);
process.exit(0);
