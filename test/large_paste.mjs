#!/usr/bin/env node
// Pastes 2,000 episodes into the built site, in each way that they can be timed, and looks some up
// in the export.
import assert from "node:assert/strict";
import { exportPage, until, withBrowser } from "./support/browser.mjs";

const count = 2000;
const clock = { now: Date.parse("2027-03-01T09:00-05:00"), zone: "America/New_York" };

const numbers = (last) => Array.from({ length: last }, (_, index) => index + 1);
const daysInto2020 = (days) => new Date(Date.UTC(2020, 0, 1 + days)).toISOString().slice(0, 10);
const sheet = (last, start) => [
  "Number,Title,Address,Starts",
  ...numbers(last).map((number) => `${number},Dish ${number},example.com/${number},${start(number)}`),
].join("\n");

async function timed(what, step) {
  const start = performance.now();
  const result = await step();
  console.log(`${what}: ${Math.round(performance.now() - start)} ms`);
  return result;
}

const texts = (tab, selector) => tab.run((selector) => [...document.querySelectorAll(selector)].map((it) => it.textContent), selector);

// Fills in a field, or with no value presses it.
const use = (tab, selector, value) => tab.run(async (selector, value) => {
  const field = document.querySelector(selector);
  field.focus();
  if (value === null) {
    field.click();
  } else {
    field.value = value;
    field.dispatchEvent(new Event("input", { bubbles: true }));
  }
  await new Promise((resolve) => requestAnimationFrame(() => setTimeout(resolve)));
}, selector, value ?? null);

await withBrowser(async ({ open, folder, site }) => {
  const builder = await open(site, clock);
  const paste = async (rows) => {
    await builder.click("Add a block");
    await builder.click("Paste episodes");
    await timed("paste", () => use(builder, "textarea", rows));
  };
  const save = async () => {
    await timed("save", () => builder.click("Save"));
    assert.deepEqual(await texts(builder, ".paste"), []);
  };
  const expectPage = async (current, archived) => {
    assert.deepEqual(await texts(builder, ":is(.top-spots, .more-links) strong"), current);
    assert.equal((await texts(builder, ".archive li")).length, archived);
  };
  const lookUp = async (number) => {
    const visitor = await open(`${await timed("export", () => exportPage(builder, folder))}#${number}`, clock);
    const found = await visitor.run(() => [...document.querySelectorAll(".found a")].map((it) => [it.querySelector("strong").textContent, it.href]));
    await visitor.close();
    return found;
  };

  await builder.click("start your own page");
  await until("the empty page", async () => (await texts(builder, ".first-block")).length > 0);

  await paste(sheet(count + 1, daysInto2020));
  assert.deepEqual(await texts(builder, ".paste .alert"), ["You can paste up to 2,000 rows at a time."]);
  await builder.click("Cancel");

  await paste(sheet(count, daysInto2020));
  assert.deepEqual(await texts(builder, ".summary > *"), ["2,000 rows: 2,000 new.", "1 episode will be current now: “#2000 Dish 2000”."]);
  await save();
  await expectPage(["Dish 2000"], 1999);
  assert.deepEqual(await lookUp(1), [["Dish 1", "https://example.com/1"]]);

  await paste(sheet(count, daysInto2020).replaceAll("example.com", "example.org"));
  assert.deepEqual(await texts(builder, ".summary b"), ["2,000 rows: 2,000 new address."]);
  await save();
  await timed("undo", () => builder.click("Undo"));
  await timed("undo", () => builder.click("Undo"));
  await expectPage([], 0);

  await paste(sheet(count, () => ""));
  await timed("put back", () => use(builder, ".paste [type=checkbox]"));
  await timed("archive", () => use(builder, ".paste [type=radio]"));
  await save();
  await expectPage([], count);
  assert.deepEqual(await lookUp(2000), [["Dish 2000", "https://example.com/2000"]]);
  await timed("undo", () => builder.click("Undo"));

  await paste(sheet(count, () => ""));
  await use(builder, ".paste [type=checkbox]");
  await use(builder, ".paste label + label [type=radio]");
  await timed("release", () => use(builder, ".release [type=datetime-local]", "2027-02-21T18:00"));
  await save();
  await expectPage(["Dish 2"], 1);
  assert.deepEqual(await lookUp(3), []);
  await timed("undo", () => builder.click("Undo"));

  // With the starts in reverse order, none replaces another, and all of them stay current.
  await paste(sheet(count, (number) => daysInto2020(count - number)));
  await timed("put back", () => use(builder, ".paste [type=checkbox]"));
  await save();
  await expectPage(numbers(count).reverse().map((number) => `Dish ${number}`), 0);
});
