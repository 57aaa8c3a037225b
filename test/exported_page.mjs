#!/usr/bin/env node
// Exports the sample from the built site, opens the file in Chromium, and winds its clock forward.
import assert from "node:assert/strict";
import { until, withBrowser } from "./support/browser.mjs";
import { exportPage, searchBox, windClock } from "./support/marquee.mjs";

const at = (time) => Date.parse(`2027-${time}Z`);

// These were worked out by hand from sample.stet. Each is a change, and the top spots after it.
const changes = [
  ["03-01T09:00", "My cookbook is coming", "Midnight chili noodles", "20% off my skillet"],
  ["03-03T12:00", "Supper club pop-up", "My cookbook is coming", "Midnight chili noodles"],
  ["03-05T18:00", "Supper club pop-up", "My cookbook is coming", "One-pan gnocchi"],
  ["03-06T22:00", "My cookbook is coming", "One-pan gnocchi", "20% off my skillet"],
  ["03-08T00:00", "My cookbook is coming", "One-pan gnocchi", "Recipes by email"],
  ["03-10T10:00", "Order the cookbook", "One-pan gnocchi", "Recipes by email"],
  ["03-12T18:00", "Order the cookbook", "Recipes by email", "What’s in my kitchen"],
  ["03-15T18:00", "Order the cookbook", "Crispy rice salad", "Recipes by email"],
  ["03-20T18:00", "Order the cookbook", "Recipes by email", "What’s in my kitchen"],
  ["03-22T00:00", "Recipes by email", "What’s in my kitchen"],
];

const shown = (tab, selector) => tab.texts(selector, { visibleOnly: true });

const appearance = (tab) => tab.run(() => ({
  words: document.querySelector(".followers").innerText,
  links: [...document.querySelectorAll(".followers a")].map((link) => link.href),
}));

async function followsTheSchedule(builder, visitor) {
  for (const [index, [time, ...top]] of changes.entries()) {
    if (index > 0) {
      await windClock(visitor, at(time) - 1);
      assert.deepEqual(await shown(visitor, ".top-spots strong"), changes[index - 1].slice(1), `before ${time}`);
      await builder.click("Next change");
    }
    await windClock(visitor, at(time));
    assert.deepEqual(await shown(visitor, ".top-spots strong"), top, time);
    assert.deepEqual(await appearance(visitor), await appearance(builder), `the preview at ${time}`);
  }
}

async function changesWhileOpen(visitor) {
  await windClock(visitor, at("03-10T10:00") - 1);
  assert.deepEqual(await shown(visitor, ".tile-clock"), ["0d 00h 00m 01s"]);
  await visitor.run(() => { fakeNow += 1; });
  await until("a tick", async () => (await shown(visitor, ".top-spots strong"))[0] === "Order the cookbook");
}

async function findsEpisodes(visitor) {
  const answer = () => shown(visitor, ".found strong, .finder .aside");

  assert.deepEqual(await answer(), ["Freezer dumplings"]);
  await visitor.fill(searchBox, "#41");
  assert.deepEqual(await answer(), ["Midnight chili noodles"]);
  await visitor.fill(searchBox, "42");
  assert.deepEqual(await answer(), ["There’s no episode with that number here."]);
  await windClock(visitor, Date.parse("2040-01-01"));
  assert.deepEqual(await answer(), ["One-pan gnocchi"]);
}

await withBrowser(async ({ open, folder, site }) => {
  const now = at("03-01T09:00");
  const builder = await open(site, { now });
  const file = await exportPage(builder, folder);

  // A change comes at the same instant everywhere, so the visitor is in another time zone.
  const visitor = await open(file, { now, zone: "Asia/Tokyo" });
  await followsTheSchedule(builder, visitor);
  await changesWhileOpen(visitor);
  await findsEpisodes(await open(`${file}#40`, { now }));
});
