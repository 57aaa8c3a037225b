#!/usr/bin/env node
// Kills Chromium soon after each new episode. The episode has to be there when it starts again, or
// its number would go to the next one.
import { setTimeout as sleep } from "node:timers/promises";
import { until, withBrowser } from "./support/browser.mjs";

const now = Date.parse("2027-03-01T09:00Z");

async function addEpisode(builder, title) {
  await builder.click("Add a block");
  await builder.click("Episode");
  await builder.focus("#field-title");
  await builder.call("Input.insertText", { text: title });
  await builder.click("Save");
}

const lists = (builder, name) => builder.has(`[aria-label="Edit ${name}"]`);

await withBrowser(async ({ open, crash, site }) => {
  let builder = await open(site, { now });

  // The first crash comes after the page's very first save, and the second after a later one.
  for (const [number, title] of [[44, "Toast"], [45, "Jam"]]) {
    const name = `#${number} ${title}`;
    await addEpisode(builder, title);
    await until(name, () => lists(builder, name));

    // Chromium waits at least five seconds before it writes its local storage to the disk.
    await sleep(3000);
    await crash();
    builder = await open(site, { now });
    await until(`${name} to come back`, () => lists(builder, name));
  }
});
