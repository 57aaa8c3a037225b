#!/usr/bin/env node
// Makes a change on a phone whose storage is really full, or blocked in its settings, and declines
// a reload. A page test can't block storage, and always agrees to leave.
import assert from "node:assert/strict";
import { asksBeforeReload, withBrowser } from "./support/browser.mjs";

const clock = { now: Date.parse("2027-03-01T09:00-05:00"), zone: "America/New_York" };
const blocksStorage = { profile: { default_content_setting_values: { cookies: 2 } } };

async function retitle(tab, title, newTitle) {
  await tab.click(`Edit ${title}`);
  await tab.fill("#field-title", newTitle);
  await tab.click("Save");
}

const lastTitle = async (tab) => (await tab.texts("button.name")).at(-1);

const warningsInSight = (tab) => tab.run(() => [...document.querySelectorAll(".alert")].filter((alert) => {
  const { left, top, width, height } = alert.getBoundingClientRect();
  return [top + 1, top + height - 1].every((y) => alert.contains(document.elementFromPoint(left + width / 2, y)));
}).map((alert) => alert.textContent));

async function failToStore(tab) {
  await tab.call("Emulation.setDeviceMetricsOverride", { width: 390, height: 750, deviceScaleFactor: 1, mobile: true });
  await tab.run(() => scrollTo(0, 9000));
  await retitle(tab, "What’s in my kitchen", "My pans");
  assert.ok(await asksBeforeReload(tab));
  assert.equal(await lastTitle(tab), "My pans");
  assert.deepEqual(await warningsInSight(tab), [
    "This browser couldn’t store your latest change, so a reload would lose it. Save a backup to keep it.",
  ]);
}

await withBrowser(async ({ open, site }) => {
  const tab = await open(site, clock);
  await tab.run(() => {
    for (let size = 1 << 23; size >= 1; size >>= 1) {
      try {
        localStorage.setItem(`filler ${size}`, "x".repeat(size));
      } catch {
        // A smaller piece may still fit.
      }
    }
  });
  await failToStore(tab);

  await tab.run(() => localStorage.clear());
  await retitle(tab, "My pans", "My pots");
  assert.deepEqual(await warningsInSight(tab), []);
  assert.ok(!(await asksBeforeReload(tab)));
  assert.equal(await lastTitle(tab), "My pots");
});

await withBrowser(async ({ open, site }) => {
  const tab = await open(site, clock);
  await assert.rejects(tab.run(() => localStorage.length), /SecurityError/);
  assert.ok(!(await asksBeforeReload(tab)));
  await failToStore(tab);
}, blocksStorage);
