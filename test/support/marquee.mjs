// The pages that scripts give to Marquee, and their steps in the builder and in its export.
import fs from "node:fs";
import { until } from "./browser.mjs";

// An episode whose id is its number.
export const episode = (number, title, fields = {}) => (
  { id: number, kind: "episode", number, title, address: `https://example.com/${number}`, ...fields }
);

// A plan as a backup holds it, with each episode's number on record. The blocks are in page order.
export function planOf(blocks, { id = 1, profile = {}, spots = 3 } = {}) {
  const numbers = blocks.filter((block) => block.number).map((block) => [block.id, block.number]);
  return { id, profile, spots, stack: { blocks, numbers } };
}

// Gives the builder a plan, as a backup. It may still be reading that when this returns.
export async function openBackup(builder, folder, plan) {
  const file = `${folder}/backup-${plan.id}.json`;
  fs.writeFileSync(file, JSON.stringify(plan));
  await builder.click("Backups and more");
  const { result } = await builder.call("Runtime.evaluate", { expression: "document.querySelector('[type=file]')" });
  await builder.call("DOM.setFileInputFiles", { objectId: result.objectId, files: [file] });
}

// Exports the builder's page, and returns the file's address.
export async function exportPage(builder, folder) {
  fs.rmSync(`${folder}/index.html`, { force: true });
  await builder.click("Export");
  await builder.click("Download index.html");
  await until("the download", () => fs.existsSync(`${folder}/index.html`));
  return `file://${folder}/index.html`;
}

// Sets an exported page's clock, and has it draw as it does when a visitor comes back to it.
export const windClock = (visitor, now) => visitor.run((now) => {
  fakeNow = now;
  dispatchEvent(new Event("pageshow"));
}, now);

// What the open form shows under Replaces.
export const shownReplaces = async (builder) => (await builder.texts(".editor option:checked"))[0];

export const searchBox = ".finder input";

// Types in the followers' search box, and returns the lines that show under it. A match is its number,
// and the episode that's offered is its title.
export const searchFor = (tab, typed) => tab.run(async (searchBox, typed) => {
  await steps.fill(searchBox, typed);
  const matches = steps.texts(".found small", { visibleOnly: true });
  const remarks = steps.texts(".finder p, .offer :is(h2, h3, strong)", { visibleOnly: true });
  return [...matches.map((match) => match.replace("Episode ", "#")), ...remarks];
}, searchBox, typed);
