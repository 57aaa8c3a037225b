#!/usr/bin/env node
// Opens the list under Replaces with real keys, and picks the option that it already shows. A
// page test's `type` can't do that.
import assert from "node:assert/strict";
import { until, withBrowser } from "./support/browser.mjs";
import { shownReplaces } from "./support/marquee.mjs";

const keyCodes = { Enter: 13, Escape: 27, " ": 32 };

async function press(tab, key) {
  const event = { key, windowsVirtualKeyCode: keyCodes[key] };
  await tab.call("Input.dispatchKeyEvent", { type: "keyDown", text: String.fromCharCode(keyCodes[key]), ...event });
  await tab.call("Input.dispatchKeyEvent", { type: "keyUp", ...event });
}

// Opens the list, types a letter or two to find an option in it, and closes it with a key.
async function useList(tab, letters, closingKey) {
  const isOpen = () => tab.has(".editor select:open");
  await tab.focus(".editor select");
  await press(tab, " ");
  await until("the list to open", isOpen);
  for (const text of letters) await tab.call("Input.dispatchKeyEvent", { type: "char", text });
  await press(tab, closingKey);
  await until("the list to close", async () => !(await isOpen()));
}

async function replacesWithStart(builder, start) {
  await builder.focus("#field-starts");
  await builder.fill("#field-starts", start);
  return shownReplaces(builder);
}

const cases = [
  ["2027-01-01T18:00", "Nothing", "No"],
  ["2027-03-02T18:00", "#41 Midnight chili noodles", "#41"],
];

await withBrowser(async ({ open, site }) => {
  const builder = await open(site, { now: Date.parse("2027-03-01T09:00Z") });
  for (const [start, suggested, letters] of cases) {
    await builder.click("Add a block");
    await builder.click("Episode");

    // Looking at the list isn't choosing.
    await useList(builder, "", "Escape");
    assert.equal(await replacesWithStart(builder, "2027-03-08T18:00"), "#42 One-pan gnocchi");

    assert.equal(await replacesWithStart(builder, start), suggested);
    await useList(builder, letters, "Enter");
    assert.equal(await replacesWithStart(builder, "2027-03-08T18:00"), suggested);
    await builder.click("Cancel");
  }
});
