#!/usr/bin/env node
// Opens a game during a look, in Chromium, with a load that stalls. The built server draws a visit's
// first screen before any script has come, which it doesn't do in a scene.
import assert from "node:assert/strict";
import { setTimeout as sleep } from "node:timers/promises";
import { newDevice, startBrowser } from "./support/browser.mjs";
import { call, serve, signUp } from "./support/server.mjs";

const passage = "On the third night of the frost, the abbot's grey goose walked into the library.";
const hasText = (screen) => /third|frost|abbot|goose|library/.test(screen);

// How late the page may be, in milliseconds, since replies and timers take a while on a busy machine.
const lateness = 2500;

// Starts a look in a new game, which the tab hasn't opened yet.
async function startLook(player, seconds, tab) {
  tab ??= await newDevice(player);
  const code = await call(hal, "games/host", { title: "Friday", passage, look_seconds: seconds });
  await call(player, "invitations/accept", { typed_code: code });
  await call(player, "copying/look", { code, round: 1 });
  return { tab, address: `/games/${code}`, ends: performance.now() + seconds * 1000 };
}

async function untilShown(tab, pattern) {
  const started = performance.now();
  for (;;) {
    const screen = await tab.screen();
    if (pattern.test(screen)) return screen;
    assert(performance.now() < started + 20_000, `${pattern} isn't on this screen:\n${screen}`);
    await sleep(20);
  }
}

async function stoppedLoad() {
  const { tab, address } = await startLook(ann, 10);
  await sleep(5000);
  await tab.hold("Script");
  await tab.visit(address);
  await untilShown(tab, /Loading|Read it well/);
  await tab.send("Page.stopLoading");
  for (let second = 0; second <= 30; second++) {
    assert(!hasText(await tab.screen()), `the text is there ${second} s after the load was stopped`);
    await sleep(1000);
  }
  assert.match(await tab.screen(), /Loading/);
}

async function ordinaryReload() {
  const { tab, address, ends } = await startLook(bo, 10);
  await tab.visit(address);
  await sleep(3000);
  await tab.evaluate("document.body.replaceChildren(); location.reload()");
  await untilShown(tab, /\b[123] s\n+On the third/);
  await untilShown(tab, /Now write it from memory/);
  assert(Math.abs(performance.now() - ends) < lateness, "the text didn't go as the look ended");
}

// A browser that has something stored, which the server can't know when it draws the page.
async function usedDevice() {
  const { tab, address } = await startLook(ann, 30);
  await tab.visit(address);
  await untilShown(tab, /25 s/);
  await tab.evaluate("document.querySelector('.desk > button').click()");
  await untilShown(tab, /Now write it from memory/);
  await tab.send("Page.navigate", { url: "about:blank" });
  await tab.send("Network.clearBrowserCache");
  return tab;
}

// The scripts come `delay` seconds into a look of 15, and the connection may then go quiet. Whenever
// the text is there, its clock has to be right.
async function lateScripts(delay, goesQuiet, device) {
  const { tab, address, ends } = await startLook(ann, 15, device);
  const named = `with scripts ${delay} s late${goesQuiet ? " and then no replies" : ""}`;
  await tab.hold("Script");
  await tab.visit(address);
  const waiting = await untilShown(tab, /Loading|Read it well/);
  assert(!hasText(waiting), `${named}, the text came before them`);
  await sleep(ends - performance.now() - (15 - delay) * 1000);
  await tab.hold(...(goesQuiet ? ["Fetch", "XHR"] : []));

  let wasShown = false;
  while (performance.now() < ends + 6000) {
    const left = ends - performance.now();
    const screen = await tab.screen();
    if (hasText(screen)) {
      const [, clock] = screen.match(/(\d+) s\n/);
      assert((clock - 1) * 1000 < left + lateness, `${named}, the clock says ${clock} s with ${Math.round(left)} ms left`);
      wasShown = true;
    }
    await sleep(20);
  }
  assert(wasShown || goesQuiet || delay > 15, `${named}, the rest of the look was lost`);
  await untilShown(tab, /Now write it from memory/);
}

// A busy server sends the document without drawing it.
async function undrawnPage() {
  const tab = await newDevice(ann);
  await tab.hold("Script");
  await tab.visit("/index.html");
  await untilShown(tab, /Loading/);
}

// test/play.sh runs beside this, and its Chromium can fail to tidy up if the machine is busy then.
await sleep(5000);
await serve();
await startBrowser();
const [hal, ann, bo] = [await signUp("hal"), await signUp("ann"), await signUp("bo")];
await Promise.all([
  stoppedLoad(),
  ordinaryReload(),
  undrawnPage(),
  usedDevice().then((tab) => lateScripts(5, false, tab)),
  ...[5, 17].flatMap((delay) => [lateScripts(delay, false), lateScripts(delay, true)]),
]);
process.exit(0);
