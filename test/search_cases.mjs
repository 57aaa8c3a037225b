#!/usr/bin/env node
// Tries the same searches in the builder's preview and in its export, on a small page of episodes.
import assert from "node:assert/strict";
import { until, withBrowser } from "./support/browser.mjs";
import { episode, exportPage, openBackup, planOf, searchFor } from "./support/marquee.mjs";

const now = Date.parse("2027-03-01T09:00Z");

const ended = { ends: "2027-02-01T00:00:00Z" };
const blocks = [
  { id: 1, kind: "link", title: "Dumpling shop", address: "https://example.com/shop" },
  episode(21, "12 dumpling folds", ended),
  episode(3, "Pork dumplings", ended),
  episode(50, "Rice dumplings", { starts: "2027-02-22T18:00:00Z", ends: "2027-03-05T18:00:00Z" }),
  episode(30, "Mac & cheese (vegan)", { ...ended, note: "Better than rice" }),
  episode(7, "Phở bò", ended),
  episode(12, "Grandma’s fried rice", ended),
];

const offer = ["Try the newest one", "Rice dumplings"];
const noWords = ["There’s no episode with those words here.", ...offer];
const noNumber = ["There’s no episode with that number here.", ...offer];
const cases = [
  ["dumpling", ["#50", "#21", "#3"]],
  ["RICE fri", ["#12"]],
  ["rice", ["#50", "#12"]],
  ["pho", ["#7"]],
  ["PHỞ BO", ["#7"]],
  ["grandma's", ["#12"]],
  ["12", ["#12"]],
  ["#12", ["#12"]],
  ["012", ["#12"]],
  ["12 folds", ["#21"]],
  ["(vegan", ["#30"]],
  ["&", ["#30"]],
  ["lasagne", noWords],
  [".*", noWords],
  ["99", noNumber],
  ["   ", []],
  ["2", noNumber],
  ["0", noNumber],
  ["9".repeat(400), noNumber],
  [`\u00a0${"0".repeat(400)}12\u0085`, ["#12"]],
  ["+12", noWords],
  ["#", noWords],
  ["episode", noWords],
  ["\u0301", []],
  ["", []],
];

const parts = (tab) => tab.run(() => [".top-spots", ".more-links", ".archive"].map((part) => document.querySelector(part).innerText));

async function tryCases(tab, what) {
  const before = await parts(tab);
  for (const [typed, expected] of cases) {
    assert.deepEqual(await searchFor(tab, typed), expected, `${typed} in ${what}`);
    assert.deepEqual(await parts(tab), before, `the rest of ${what} after ${typed}`);
  }
}

// A phone opens its ordinary keyboard for a text field with no inputmode.
const box = (tab) => tab.run(() => {
  const { type, inputMode, placeholder } = document.querySelector(".finder input");
  return { type, inputMode, placeholder };
});

await withBrowser(async ({ open, folder, site }) => {
  const builder = await open(site, { now });
  await openBackup(builder, folder, planOf(blocks));
  await until("the backup", async () => (await parts(builder))[0].includes("Dumpling shop"));
  const visitor = await open(await exportPage(builder, folder), { now });
  const tabs = Object.entries({ "the preview": builder, "the export": visitor });
  for (const [what, tab] of tabs) {
    assert.deepEqual(await box(tab), { type: "text", inputMode: "", placeholder: "Episode # or words in its title" });
    await tryCases(tab, what);
    await tab.run((later) => { fakeNow = later; }, Date.parse("2027-03-06T09:00Z"));
    await until(`#50 in the archive of ${what}`, async () => (await parts(tab))[2].includes("Rice dumplings"));
    await tryCases(tab, `${what} on 6 March`);
    assert.deepEqual(await searchFor(tab, "pork"), ["#3"]);
  }

  await builder.toggle("[role=switch]");
  await until("the finished blocks", () => builder.has("[aria-label^='Edit #3 ']"));
  await builder.click("Edit #3 Pork dumplings");
  await builder.click("Withdraw");
  assert.deepEqual(await searchFor(builder, "pork"), noWords);
  assert.deepEqual(await searchFor(await open(await exportPage(builder, folder), { now }), "pork"), noWords);
});
