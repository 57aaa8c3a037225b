#!/usr/bin/env node
// Follows the steps under "Making a page" in README.md, from the sample to the exported file.
import assert from "node:assert/strict";
import { until, withBrowser } from "./support/browser.mjs";
import { exportPage, searchFor, shownReplaces, windClock } from "./support/marquee.mjs";

const clock = { now: Date.parse("2027-03-01T09:00-05:00"), zone: "America/New_York" };
const week = 7 * 86_400_000;

async function beginEpisode(builder, fields) {
  await builder.click("Add a block");
  await builder.click("Episode");
  for (const [field, value] of Object.entries(fields)) await builder.fill(`#field-${field}`, value);
}

const topAndArchive = async (tab) => [await tab.texts(".top-spots strong"), await tab.texts(".archive strong")];
const foundLinks = (tab) => tab.run(() => [...document.querySelectorAll(".found a")].map((link) => link.href));

await withBrowser(async ({ open, folder, site }) => {
  const builder = await open(site, clock);
  await builder.click("start your own page");
  await until("the empty page", () => builder.has(".first-block"));

  await beginEpisode(builder, { title: "Dumplings", number: "12", address: "example.com/dumplings" });
  await builder.click("Save");
  await beginEpisode(builder, { title: "Noodles", address: "example.com/noodles", starts: "2027-03-08T09:00" });
  assert.equal(await shownReplaces(builder), "#12 Dumplings");
  await builder.click("Save");

  await builder.click("Next change");
  assert.deepEqual(await topAndArchive(builder), [["Noodles"], ["Dumplings"]]);

  await builder.click("Export");
  assert.deepEqual(await builder.texts("dialog .alert"), ["There’s a gap in coverage from Mon, Mar 1, 9:00 AM."]);
  await builder.click("Cancel");
  const file = await exportPage(builder, folder);
  assert.deepEqual(await foundLinks(await open(`${file}#12`, clock)), ["https://example.com/dumplings"]);

  const visitor = await open(file, clock);
  assert.deepEqual(await searchFor(visitor, "12"), ["#12"]);
  assert.equal((await searchFor(visitor, "13"))[0], "There’s no episode with that number here.");
  await windClock(visitor, clock.now + week);
  assert.deepEqual(await topAndArchive(visitor), [["Noodles"], ["Dumplings"]]);
  assert.deepEqual(await searchFor(visitor, "13"), ["#13"]);
});
