#!/usr/bin/env node
// Uses a countdown again when 1,100 episodes have waited for it, and looks one up in the export.
import assert from "node:assert/strict";
import { exportPage, openBackup, setDate, until, withBrowser } from "./support/browser.mjs";

const count = 1100;
const now = Date.parse("2027-03-01T09:00Z");

const launch = { id: count + 1, kind: "countdown", title: "Launch", ends: "2027-02-28T18:00:00Z" };
const episodes = Array.from({ length: count }, (_, index) => count - index).map((number) => ({
  id: number,
  kind: "episode",
  number,
  title: `Dish ${number}`,
  address: `https://example.com/${number}`,
  replaces: launch.id,
}));
const stack = { blocks: [launch, ...episodes], numbers: episodes.map(({ id }) => [id, id]) };

const titles = (tab, list) => tab.run((list) => [...document.querySelectorAll(`${list} strong`)].map((it) => it.textContent), list);

await withBrowser(async ({ open, folder, site }) => {
  const builder = await open(site, { now });
  await openBackup(builder, folder, { id: 1, profile: {}, spots: 3, stack });
  await until("the backup", async () => (await titles(builder, ".top-spots"))[0] === "Dish 1100");

  await builder.click("Edit Launch");
  await setDate(builder, "#field-ends", "2027-03-08T18:00");
  await builder.click("Save");

  const visitor = await open(`${await exportPage(builder, folder)}#12`, { now });
  assert.deepEqual(await titles(visitor, ".top-spots"), ["Launch", "Dish 1100", "Dish 1099"]);
  assert.equal((await titles(visitor, ".more-links")).length, count - 2);
  assert.deepEqual(await titles(visitor, ".found"), ["Dish 12"]);
});
