#!/usr/bin/env node
// Searches 2,000 episodes in the preview and in the export, and times each key.
import assert from "node:assert/strict";
import { until, withBrowser } from "./support/browser.mjs";
import { episode, exportPage, openBackup, planOf, searchBox, searchFor } from "./support/marquee.mjs";

const count = 2000;
const now = Date.parse("2027-03-01T09:00Z");

const blocks = Array.from({ length: count }, (_, index) => index + 1)
  .map((number) => episode(number, `Soup ${number}`, { ends: "2027-02-01T00:00:00Z" }));

const tenFrom = (highest) => Array.from({ length: 10 }, (_, index) => `#${highest - index}`);
const cases = [
  ["soup", [...tenFrom(2000), "And 1,990 more. Add a word to narrow it down."]],
  ["soup 199", [...tenFrom(1999), "And 2 more. Add a word to narrow it down."]],
  ["soup 200", ["#2000", "#1200", "#200"]],
  ["200", ["#200"]],
  ["stew", ["There’s no episode with those words here.", "Try the newest one", "Soup 2000"]],
];

// Presses real keys, and returns how long each took to be drawn, in order from the quickest.
async function timeKeys(tab, text) {
  await tab.fill(searchBox, "");
  await tab.focus(searchBox);
  const times = [];
  for (const key of text) {
    const start = performance.now();
    await tab.call("Input.insertText", { text: key });
    await tab.nextFrame();
    times.push(Math.round(performance.now() - start));
  }
  return times.sort((a, b) => a - b);
}

await withBrowser(async ({ open, folder, site }) => {
  const builder = await open(site, { now });
  await openBackup(builder, folder, planOf(blocks));
  await until("the backup", async () => (await builder.texts(".archive li")).length === count);
  const trySearches = async (tab, what) => {
    for (const [typed, expected] of cases) assert.deepEqual(await searchFor(tab, typed), expected, `${typed} in ${what}`);
    console.log(`keys in ${what}: ${(await timeKeys(tab, "soup 1987")).join(", ")} ms`);
    assert.deepEqual(await tab.texts(".found strong"), ["Soup 1987"]);
  };
  await trySearches(builder, "the preview");

  const visitor = await open(await exportPage(builder, folder), { now });
  await visitor.call("Emulation.setDeviceMetricsOverride", { width: 320, height: 640, deviceScaleFactor: 2, mobile: true });
  await trySearches(visitor, "the export");
  await visitor.call("Emulation.setCPUThrottlingRate", { rate: 4 });
  await trySearches(visitor, "the export at a quarter of the speed");
  assert.equal(await visitor.run(() => document.documentElement.scrollWidth), 320);
});
