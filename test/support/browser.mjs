// Chromium, for what a scene can't show: the page that the server draws, and a load that stalls.
import assert from "node:assert/strict";
import { spawn } from "node:child_process";
import { once } from "node:events";
import { writeFileSync } from "node:fs";
import { resolve } from "node:path";

const replies = new Map();
let chromium;
let lastId = 0;

// Skips the script on a machine that has no Chromium.
export async function startBrowser() {
  const flags = ["--headless", "--remote-debugging-pipe", `--user-data-dir=${resolve("profile")}`];
  if (process.env.STET_NO_BROWSER_SANDBOX) flags.push("--no-sandbox");
  const program = process.env.CHROME_PATH || process.env.CHROME || "chromium";
  chromium = spawn(program, flags, { stdio: ["ignore", "ignore", "ignore", "pipe", "pipe"] });
  await once(chromium, "spawn").catch((error) => {
    writeFileSync(process.env.SKIP_FILE, `Chromium didn't start: ${error.message}`);
    process.exit(0);
  });
  process.on("exit", () => chromium.kill());
  chromium.on("exit", () => assert.fail("Chromium stopped. As root, it needs STET_NO_BROWSER_SANDBOX=1."));

  let unread = "";
  chromium.stdio[4].setEncoding("utf8").on("data", (text) => {
    const messages = (unread + text).split("\0");
    unread = messages.pop();
    for (const message of messages.map((json) => JSON.parse(json))) replies.get(message.id)?.(message);
  });
}

async function command(method, params, sessionId) {
  const id = ++lastId;
  chromium.stdio[3].write(`${JSON.stringify({ id, method, params, sessionId })}\0`);
  const { result, error } = await new Promise((answer) => replies.set(id, answer));
  if (error) throw new Error(`${method}: ${error.message}`);
  return result;
}

// A blank tab in a browser that has never been to the site, but has this person's session.
export async function newDevice(person) {
  const { browserContextId } = await command("Target.createBrowserContext");
  const { targetId } = await command("Target.createTarget", { url: "about:blank", browserContextId });
  const { sessionId } = await command("Target.attachToTarget", { targetId, flatten: true });
  const send = (method, params) => command(method, params, sessionId);
  for (const cookie of person.cookie.split("; ")) {
    const [, name, value] = cookie.match(/(.*?)=(.*)/);
    await send("Network.setCookie", { name, value, url: process.env.URL, secure: name.startsWith("__") });
  }

  const evaluate = async (expression) => (await send("Runtime.evaluate", { expression, returnByValue: true })).result.value;
  return {
    send,
    evaluate,
    visit: (path) => send("Page.navigate", { url: process.env.URL + path }),
    screen: () => evaluate(`document.body ? document.body.innerText || getComputedStyle(document.body, "::before").content : ""`),

    // Holds back the requests of these kinds, such as "Script", and lets go of any others.
    async hold(...resourceTypes) {
      await send("Fetch.disable");
      await send("Fetch.enable", { patterns: resourceTypes.map((resourceType) => ({ resourceType })) });
    },
  };
}
