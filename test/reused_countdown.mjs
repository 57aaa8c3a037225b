#!/usr/bin/env node
// Uses a countdown again when 1,100 episodes have waited for it, and looks one up in the export.
import assert from "node:assert/strict";
import { until, withBrowser } from "./support/browser.mjs";
import { episode, exportPage, openBackup, planOf } from "./support/marquee.mjs";

const count = 1100;
const now = Date.parse("2027-03-01T09:00Z");

const launch = { id: count + 1, kind: "countdown", title: "Launch", ends: "2027-02-28T18:00:00Z" };
const episodes = Array.from({ length: count }, (_, index) => count - index)
  .map((number) => episode(number, `Dish ${number}`, { replaces: launch.id }));

await withBrowser(async ({ open, folder, site }) => {
  const builder = await open(site, { now });
  await openBackup(builder, folder, planOf([launch, ...episodes]));
  await until("the backup", async () => (await builder.texts(".top-spots strong"))[0] === "Dish 1100");

  await builder.click("Edit Launch");
  await builder.fill("#field-ends", "2027-03-08T18:00");
  await builder.click("Save");

  const visitor = await open(`${await exportPage(builder, folder)}#12`, { now });
  assert.deepEqual(await visitor.texts(".top-spots strong"), ["Launch", "Dish 1100", "Dish 1099"]);
  assert.equal((await visitor.texts(".more-links strong")).length, count - 2);
  assert.deepEqual(await visitor.texts(".found strong"), ["Dish 12"]);
});
