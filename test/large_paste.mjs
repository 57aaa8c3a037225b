#!/usr/bin/env node
// Pastes 2,000 episodes into the built site, in each way that they can be timed, and looks some up
// in the export.
import assert from "node:assert/strict";
import { timed, until, withBrowser } from "./support/browser.mjs";
import { exportPage } from "./support/marquee.mjs";

const count = 2000;
const clock = { now: Date.parse("2027-03-01T09:00-05:00"), zone: "America/New_York" };

const numbers = (last) => Array.from({ length: last }, (_, index) => index + 1);
const daysInto2020 = (days) => new Date(Date.UTC(2020, 0, 1 + days)).toISOString().slice(0, 10);
const sheet = (last, start) => [
  "Number,Title,Address,Starts",
  ...numbers(last).map((number) => `${number},Dish ${number},example.com/${number},${start(number)}`),
].join("\n");

await withBrowser(async ({ open, folder, site }) => {
  const builder = await open(site, clock);
  const paste = async (rows) => {
    await builder.click("Add a block");
    await builder.click("Paste episodes");
    await timed("paste", () => builder.fill("textarea", rows));
  };
  const save = async () => {
    await timed("save", () => builder.click("Save"));
    assert.deepEqual(await builder.texts(".paste"), []);
  };
  const expectPage = async (current, archived) => {
    assert.deepEqual(await builder.texts(":is(.top-spots, .more-links) strong"), current);
    assert.equal((await builder.texts(".archive li")).length, archived);
  };
  const lookUp = async (number) => {
    const visitor = await open(`${await timed("export", () => exportPage(builder, folder))}#${number}`, clock);
    const found = await visitor.run(() => [...document.querySelectorAll(".found a")].map((it) => [it.querySelector("strong").textContent, it.href]));
    await visitor.close();
    return found;
  };

  await builder.click("start your own page");
  await until("the empty page", () => builder.has(".first-block"));

  await paste(sheet(count + 1, daysInto2020));
  assert.deepEqual(await builder.texts(".paste .alert"), ["You can paste up to 2,000 rows at a time."]);
  await builder.click("Cancel");

  await paste(sheet(count, daysInto2020));
  assert.deepEqual(await builder.texts(".summary > *"), ["2,000 rows: 2,000 new.", "1 episode will be current now: “#2000 Dish 2000”."]);
  await save();
  await expectPage(["Dish 2000"], 1999);
  assert.deepEqual(await lookUp(1), [["Dish 1", "https://example.com/1"]]);

  await paste(sheet(count, daysInto2020).replaceAll("example.com", "example.org"));
  assert.deepEqual(await builder.texts(".summary b"), ["2,000 rows: 2,000 new address."]);
  await save();
  await timed("undo", () => builder.click("Undo"));
  await timed("undo", () => builder.click("Undo"));
  await expectPage([], 0);

  await paste(sheet(count, () => ""));
  await timed("put back", () => builder.toggle(".paste [type=checkbox]"));
  await timed("archive", () => builder.toggle(".paste [type=radio]"));
  await save();
  await expectPage([], count);
  assert.deepEqual(await lookUp(2000), [["Dish 2000", "https://example.com/2000"]]);
  await timed("undo", () => builder.click("Undo"));

  await paste(sheet(count, () => ""));
  await builder.toggle(".paste [type=checkbox]");
  await builder.toggle(".paste label + label [type=radio]");
  await timed("release", () => builder.fill(".release [type=datetime-local]", "2027-02-21T18:00"));
  await save();
  await expectPage(["Dish 2"], 1);
  assert.deepEqual(await lookUp(3), []);
  await timed("undo", () => builder.click("Undo"));

  // With the starts in reverse order, none replaces another, and all of them stay current.
  await paste(sheet(count, (number) => daysInto2020(count - number)));
  await timed("put back", () => builder.toggle(".paste [type=checkbox]"));
  await save();
  await expectPage(numbers(count).reverse().map((number) => `Dish ${number}`), 0);
});
