#!/usr/bin/env node
// Opens a page with three years of daily episodes in the built site, edits and exports it, and then
// goes back to a backup that has none of them.
import assert from "node:assert/strict";
import { timed, until, withBrowser } from "./support/browser.mjs";
import { episode, exportPage, openBackup, planOf, shownReplaces } from "./support/marquee.mjs";

const count = 1100;
const day = 86_400_000;
const now = Date.parse("2027-03-01T09:00Z");

// Episode 1,080 started an hour ago, and each one replaces the one before.
const blocks = Array.from({ length: count }, (_, index) => count - index).map((number) => episode(number, `Dish ${number}`, {
  starts: new Date(now - 3_600_000 + (number - 1080) * day).toISOString(),
  replaces: number > 1 ? number - 1 : null,
}));
const plan = planOf(blocks);

const summary = async (tab) => [(await tab.texts(".top-spots strong"))[0], (await tab.texts(".archive li")).length];

await withBrowser(async ({ open, folder, site }) => {
  const builder = await open(site, { now });
  await timed("open", async () => {
    await openBackup(builder, folder, plan);
    await until("the backup", async () => (await summary(builder))[0] === "Dish 1080");
  });
  await timed("step", () => builder.click("Next change"));
  await timed("step back", () => builder.click("Previous change"));
  await timed("step again", () => builder.click("Next change"));
  assert.deepEqual(await summary(builder), ["Dish 1081", 1080]);

  await timed("editor", () => builder.click("Edit #1081 Dish 1081"));
  await timed("forecast", () => builder.click("Urgent"));
  await timed("save", () => builder.click("Save"));
  await timed("undo", () => builder.click("Undo"));

  await builder.click("Add a block");
  await timed("new episode", () => builder.click("Episode"));
  await timed("new start", () => builder.fill("#field-starts", "2027-03-11T09:00"));
  assert.equal(await shownReplaces(builder), "#1090 Dish 1090");
  await builder.click("Cancel");

  const file = await timed("export", () => exportPage(builder, folder));
  const visitor = await timed("visit", () => open(file, { now: now + 10 * day }));
  assert.deepEqual(await summary(visitor), ["Dish 1090", 1089]);
  await visitor.close();

  const notice = async () => (await builder.texts("dialog[open]"))[0] ?? "";
  await timed("ask", async () => {
    await openBackup(builder, folder, { ...plan, stack: {} });
    await until("the question", notice);
  });
  assert.match(await notice(), /withdraw 1,100 episodes: “#1100 Dish 1100”.*“#1096 Dish 1096”, and 1,095 more/);
  await timed("go back", () => builder.click("Open the backup"));
  await timed("warn", () => builder.click("Export"));
  assert.match(await notice(), /1,100 episodes are withdrawn.*“#1096 Dish 1096”, and 1,095 more/);
});
