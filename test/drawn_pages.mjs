#!/usr/bin/env node
// Draws pages at random, exports each from the built site, and opens the file in Chromium. What a
// visitor sees is compared with a plain model of the README's rules, around every date on the page.
import assert from "node:assert/strict";
import { until, withBrowser } from "./support/browser.mjs";
import { exportPage, openBackup, planOf, searchBox, searchFor, windClock } from "./support/marquee.mjs";

const pageCount = 24;
const priorities = ["urgent", "high", "normal", "low"];

// There are few dates, so that ties are common. Two are a millisecond apart, and two are far off.
const dates = [
  "1970-01-01T00:01Z", "2027-03-01T00:00Z", "2027-03-02T00:00Z", "2027-03-02T00:00:00.001Z",
  "2027-03-03T12:30Z", "2027-03-05T00:00Z", "2027-03-14T07:00Z", "9999-12-31T23:59Z",
].map(Date.parse);
const moments = dates.flatMap((date) => [date - 1, date]);

// Some of these begin with others, and sort differently as text.
const numbers = [1, 2, 9, 10, 11, 12, 100, 101, 120, 999_999];

// Each title has the word Block and its id, so these match all, some or none of the episodes.
const searches = ["block", "1 BLÖ", "<li>", "k 2", "block2"];

// The same pages are drawn on every run.
let seed = 2027;
const below = (limit) => Math.floor(((seed = (seed * 48_271) % 2_147_483_647) / 2_147_483_647) * limit);
const oneOf = (choices) => choices[below(choices.length)];
const shuffled = (items) => items.map((item) => [below(1e9), item]).sort(([a], [b]) => a - b).map(([, item]) => item);

function drawBlock(id, count, number) {
  const kind = oneOf(["episode", "episode", "episode", "link", "announcement", "countdown"]);
  const [first, second] = shuffled(dates).slice(0, 2).sort((a, b) => a - b);

  // An id past the last names a block that's gone.
  const replaces = below(3) === 0 ? 1 + below(count + 1) : null;
  return {
    id,
    kind,
    number: kind === "episode" ? number : null,
    title: `</template><li>Block ${id}`,
    address: `https://example.com/${id}?a=1&b=2`,
    starts: below(3) > 0 ? first : null,
    ends: kind === "countdown" || below(2) > 0 ? second : null,
    priority: oneOf(priorities),
    replaces: replaces === id ? null : replaces,
  };
}

// The first page is empty.
function drawPage(index) {
  const count = index === 0 ? 0 : 3 + below(numbers.length - 2);
  const blocks = shuffled(numbers).slice(0, count).map((number, at) => drawBlock(at + 1, count, number));
  return { blocks: shuffled(blocks), spots: 1 + (index % 5) };
}

function backupOf({ blocks, spots }, id) {
  const text = (date) => (date === null ? null : new Date(date).toISOString());
  const written = blocks.map((block) => ({ ...block, starts: text(block.starts), ends: text(block.ends) }));
  return planOf(written, { id, profile: { name: `Page ${id}` }, spots });
}

function model({ blocks, spots }, now) {
  const isPast = (date) => date !== null && date <= now;
  const hasLeft = (block) => isPast(block.ends) || blocks.some((it) => it.replaces === block.id && isPast(it.starts));
  const hasCome = (block) => (block.starts !== null
    ? isPast(block.starts)
    : block.replaces === null || blocks.some((it) => it.id === block.replaces && hasLeft(it)));

  const active = blocks.filter((block) => hasCome(block) && !hasLeft(block));
  const top = priorities.flatMap((level) => active.filter(({ priority }) => priority === level)).slice(0, spots);
  const more = active.filter((block) => !top.includes(block));
  const isOut = (block) => hasCome(block) || (block.starts === null && hasLeft(block));
  const episodes = blocks.filter((block) => block.number && isOut(block)).sort((a, b) => b.number - a.number);
  const tiles = (list) => list.map(({ title, address }) => [title, address]);
  const answer = (typed) => {
    const words = typed.toLowerCase().replace("ö", "o").split(" ");
    const matches = episodes.filter(({ title }) => words.every((word) => title.toLowerCase().includes(word)));
    if (matches.length > 0 || episodes.length === 0) return matches.map(({ number }) => `#${number}`);
    return ["There’s no episode with those words here.", "Try the newest one", episodes[0].title];
  };
  return {
    answers: searches.map(answer),
    parts: [top, more, episodes.filter(hasLeft)].map(tiles),
    found: numbers.map((number) => tiles(episodes.filter((episode) => episode.number === number))),
  };
}

// Reads the three parts of the page, and looks up every number.
const seen = (tab) => tab.run(async (searchBox, numbers) => {
  const tiles = (list) => [...document.querySelectorAll(`.followers ${list} a`)]
    .filter((link) => link.checkVisibility())
    .map((link) => [link.querySelector("strong").textContent, link.href]);
  const parts = [".top-spots", ".more-links", ".archive"].map(tiles);
  const found = [];
  for (const number of numbers) {
    if (steps.has(searchBox)) await steps.fill(searchBox, number);
    found.push(tiles(".found"));
  }
  return { parts, found };
}, searchBox, numbers);

// The preview has no box while there's no episode to find.
async function answersIn(tab) {
  const hasBox = await tab.has(searchBox);
  const answers = [];
  for (const typed of searches) answers.push(hasBox ? await searchFor(tab, typed) : []);
  return answers;
}

// The builder asks before it replaces the page before this one.
const showsPage = (builder, name) => builder.run((name) => {
  [...document.querySelectorAll("dialog[open] button")].find((button) => button.textContent === "Replace")?.click();
  return document.querySelector(".maker").textContent === name;
}, name);

await withBrowser(async ({ open, folder, site }) => {
  const now = Date.parse("2027-03-03T12:30Z");
  const builder = await open(site, { now, zone: "America/New_York" });
  const filled = [0, 0, 0];
  for (let index = 0; index < pageCount; index += 1) {
    const page = drawPage(index);
    const plan = backupOf(page, index + 1);
    await openBackup(builder, folder, plan);
    await until(plan.profile.name, () => showsPage(builder, plan.profile.name));
    const check = async (tab, at, what) => {
      const [actual, expected] = [{ ...await seen(tab), answers: await answersIn(tab) }, model(page, at)];
      const details = JSON.stringify({ actual, expected, plan });
      assert.deepEqual(actual, expected, `${what} at ${new Date(at).toISOString()}: ${details}`);
      expected.parts.forEach((part, place) => { filled[place] += part.length > 1; });
    };
    await check(builder, now, "the preview");

    // The moments come in no order, since a visitor's clock may be set back.
    const visitor = await open(await exportPage(builder, folder), { now, zone: "Asia/Tokyo" });
    for (const at of shuffled(moments)) {
      await windClock(visitor, at);
      await check(visitor, at, "the export");
    }
    await visitor.close();
  }

  // An order is only tried by a part that has several tiles.
  assert.ok(filled.every((count) => count >= 40), `too few parts had several tiles: ${filled}`);
});
