#!/usr/bin/env node
// The preview reads a search by Stet's Unicode tables, and the export by the browser's. This checks
// that they agree about every character that could be a capital, an accent or a space.
import assert from "node:assert/strict";
import { until, withBrowser } from "./support/browser.mjs";
import { exportPage, openBackup, planOf, searchFor } from "./support/marquee.mjs";

const now = Date.parse("2027-03-01T09:00Z");
const titleLength = 1000;

// Ideographs and private characters are most of Unicode, and are none of those things.
const everyCharacter = (tab) => tab.run(() => Array.from({ length: 0x110000 }, (_, code) => String.fromCodePoint(code))
  .filter((char) => !/[\p{Unassigned}\p{Surrogate}\p{Private_Use}\p{Unified_Ideograph}\r\n]/u.test(char)));

await withBrowser(async ({ open, folder, site }) => {
  const builder = await open(site, { now });
  const characters = await everyCharacter(builder);
  assert.ok(characters.length > 50_000);

  // The brackets make sure that nothing is lost from either end.
  const titles = ["Fried rice"];
  for (let at = 0; at < characters.length; at += titleLength) titles.push(`[${characters.slice(at, at + titleLength).join("")}]`);
  const blocks = titles.map((title, index) => ({ id: index + 1, kind: "episode", number: index + 1, title }));
  await openBackup(builder, folder, planOf(blocks, { profile: { name: "Unicode" }, spots: 1 }));
  await until("the backup", async () => (await builder.texts(".maker"))[0] === "Unicode");
  const visitor = await open(await exportPage(builder, folder), { now });

  // The builder folded the export's titles, so one is only found if the script folds it in the same way.
  for (const { number, title } of blocks) {
    assert.deepEqual(await searchFor(visitor, title), [`#${number}`], `the title of #${number}`);
  }

  for (const char of characters.filter((char) => /[\p{Z}\p{Cc}\u180e\u200b\ufeff]/u.test(char))) {
    for (const typed of [`${char}1${char}`, `rice${char}fried`]) {
      assert.deepEqual(await searchFor(visitor, typed), await searchFor(builder, typed), encodeURI(typed));
    }
  }

  // A keyboard that deletes badly can leave half of an emoji.
  assert.deepEqual(await searchFor(visitor, "\ud83c"), await searchFor(builder, "\ud83c"));
});
