// Just enough of Chromium's DevTools protocol to drive the built site and the page that it exports.
// The steps that are about Marquee's own controls are in marquee.mjs.
import { spawn, spawnSync } from "node:child_process";
import fs from "node:fs";
import http from "node:http";
import os from "node:os";
import path from "node:path";
import { setTimeout as sleep } from "node:timers/promises";

const types = { ".html": "text/html", ".js": "text/javascript", ".svg": "image/svg+xml" };

function findChromium() {
  const names = [process.env.CHROME_PATH, process.env.CHROME, "chromium", "google-chrome"];
  const found = names.find((name) => name && spawnSync(name, ["--version"]).status === 0);
  if (!found) throw new Error("Chromium wasn't found. Set CHROME_PATH.");
  return found;
}

function serveSite() {
  const server = http.createServer((request, response) => {
    const file = path.join(process.env.SITE, request.url === "/" ? "index.html" : request.url);
    if (!fs.existsSync(file)) return response.writeHead(404).end();
    response.writeHead(200, { "content-type": types[path.extname(file)] ?? "text/plain" });
    response.end(fs.readFileSync(file));
  });
  return new Promise((resolve) => server.listen(0, "127.0.0.1", () => resolve(server)));
}

function connect(chromium) {
  const waiting = new Map();
  let received = "";
  chromium.stdio[4].setEncoding("utf8").on("data", (chunk) => {
    const messages = (received + chunk).split("\0");
    received = messages.pop();
    for (const message of messages.map((text) => JSON.parse(text))) waiting.get(message.id)?.(message);
  });
  return (method, params = {}, sessionId) => new Promise((resolve, reject) => {
    const id = waiting.size + 1;
    waiting.set(id, ({ result, error }) => (error ? reject(new Error(error.message)) : resolve(result)));
    chromium.stdio[3].write(JSON.stringify({ id, method, params, sessionId }) + "\0");
  });
}

export async function until(what, check) {
  for (let tries = 0; tries < 600; tries += 1) {
    if (await check()) return;
    await sleep(50);
  }
  throw new Error(`Gave up waiting for ${what}.`);
}

// Takes a step, and prints how long it took.
export async function timed(what, step) {
  const start = performance.now();
  const result = await step();
  console.log(`${what}: ${Math.round(performance.now() - start)} ms`);
  return result;
}

// These run in the page. A tab has a method for each, and code that's given to its `run` can call
// them as `steps.fill` and so on, which is quicker for many in a row.
const steps = {
  nextFrame() {
    return new Promise((resolve) => requestAnimationFrame(() => setTimeout(resolve)));
  },

  focus(selector) {
    document.querySelector(selector).focus();
  },

  // Presses the button that has this label.
  async click(label) {
    const buttons = [...document.querySelectorAll("button")];
    buttons.find((button) => (button.ariaLabel ?? button.textContent) === label).click();
    await steps.nextFrame();
  },

  // Presses a checkbox, a radio button or a switch.
  async toggle(selector) {
    steps.focus(selector);
    document.querySelector(selector).click();
    await steps.nextFrame();
  },

  // This leaves the focus where it is.
  async fill(selector, value) {
    const field = document.querySelector(selector);
    field.value = value;
    field.dispatchEvent(new Event("input", { bubbles: true }));

    // The builder draws in a later frame, and the exported page at once.
    if (field.closest(".builder")) await steps.nextFrame();
  },

  has(selector) {
    return document.querySelector(selector) !== null;
  },

  texts(selector, { visibleOnly = false } = {}) {
    return [...document.querySelectorAll(selector)]
      .filter((element) => !visibleOnly || element.checkVisibility())
      .map((element) => element.textContent);
  },
};

// Opens a tab whose clock stands still at `now`, until the test assigns to the page's `fakeNow`.
async function openTab(send, url, { now, zone = "UTC" }) {
  const { targetId } = await send("Target.createTarget", { url: "about:blank", newWindow: true });
  const { sessionId } = await send("Target.attachToTarget", { targetId, flatten: true });
  const call = (method, params) => send(method, params, sessionId);
  const run = async (code, ...values) => {
    const expression = `(${code})(...${JSON.stringify(values)})`;
    const answer = await call("Runtime.evaluate", { expression, awaitPromise: true, returnByValue: true });
    if (answer.exceptionDetails) throw new Error(answer.exceptionDetails.exception.description);
    return answer.result.value;
  };

  await call("Page.enable");
  await call("Emulation.setTimezoneOverride", { timezoneId: zone });
  await call("Emulation.setDeviceMetricsOverride", { width: 1280, height: 800, deviceScaleFactor: 1, mobile: false });
  await call("Page.addScriptToEvaluateOnNewDocument", { source: `fakeNow = ${now}; Date.now = () => fakeNow` });
  await call("Page.addScriptToEvaluateOnNewDocument", { source: `steps = { ${Object.values(steps).join(", ")} }` });
  await call("Page.navigate", { url });
  await until("the page", () => run(() => document.readyState === "complete" && !!document.querySelector(".followers")));

  const tab = { call, run, close: () => send("Target.closeTarget", { targetId }) };
  for (const name of Object.keys(steps)) tab[name] = (...values) => run(`steps.${name}`, ...values);
  return tab;
}

function startChromium(folder) {
  const flags = ["--headless", "--remote-debugging-pipe", "--lang=en-US", `--user-data-dir=${folder}/profile`];

  // Chromium won't start as root with its sandbox on.
  if (process.getuid?.() === 0) flags.push("--no-sandbox");
  const chromium = spawn(findChromium(), flags, { stdio: ["ignore", "ignore", "pipe", "pipe", "pipe"] });

  // Chromium's helpers can outlive it, and still write to the profile. They share its standard
  // error, so that closes when the last of them has gone.
  chromium.stderr.resume();
  const exited = new Promise((resolve) => chromium.on("close", resolve));
  const stop = (signal) => {
    chromium.kill(signal);
    return exited;
  };
  return { send: connect(chromium), stop };
}

// Runs a test with the site being served. Downloads go to `folder`. `crash` kills the browser, and
// starts it again with the same profile. `preferences` are Chromium's own settings.
export async function withBrowser(test, preferences = {}) {
  const folder = fs.mkdtempSync(path.join(os.tmpdir(), "marquee-"));
  fs.mkdirSync(`${folder}/profile/Default`, { recursive: true });
  fs.writeFileSync(`${folder}/profile/Default/Preferences`, JSON.stringify(preferences));
  let chromium = startChromium(folder);
  const server = await serveSite();
  try {
    await chromium.send("Browser.setDownloadBehavior", { behavior: "allow", downloadPath: folder });
    const open = (url, clock) => openTab(chromium.send, url, clock);
    const crash = async () => {
      await chromium.stop("SIGKILL");
      chromium = startChromium(folder);
    };
    await test({ open, crash, folder, site: `http://127.0.0.1:${server.address().port}/` });
  } finally {
    await chromium.stop("SIGTERM");
    server.close();
    fs.rmSync(folder, { recursive: true, force: true, maxRetries: 10 });
  }
}

// Reloads, and stays if the browser asks first. Returns whether it asked, which it only does once
// the page has been used.
export async function asksBeforeReload(tab) {
  await tab.call("Runtime.evaluate", { expression: "isOldPage = true", userGesture: true });
  const reloading = tab.call("Page.reload");
  const isNewPage = () => tab.run(() => !window.isOldPage && !!document.querySelector(".followers"));
  let hasAsked = false;
  let hasLoaded = false;

  // The page answers nothing while the browser is asking, so this mustn't wait for it.
  await until("a question or a new page", async () => {
    isNewPage().then((is) => (hasLoaded ||= is), () => {});
    hasAsked = await tab.call("Page.handleJavaScriptDialog", { accept: false }).then(() => true, () => false);
    return hasAsked || hasLoaded;
  });
  await reloading;
  return hasAsked;
}
