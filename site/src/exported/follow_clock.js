// This runs in the exported page. The builder has already applied the rules, and left a timetable
// of when each tile is in each list. A span has its first millisecond, and not its last.
const timetable = JSON.parse(document.getElementById("timetable").textContent);
const index = JSON.parse(document.getElementById("index").textContent);
const tiles = [...document.getElementById("tiles").content.children];
const find = (selector) => document.querySelector(selector);
const field = find(".finder input");
const maxListed = 10;
const plain = { "’": "'", đ: "d", ħ: "h", ł: "l", ø: "o", ŧ: "t", ς: "σ" };

function showing(listings, now) {
  return listings
    .filter(({ spans }) => spans.some(([from, until]) => from <= now && now < until))
    .map(({ tile }) => tile);
}

// A list is only rebuilt when it changes, so that a link keeps the focus.
function fill(list, positions) {
  if (list.dataset.positions === positions.join()) return;
  list.dataset.positions = positions.join();
  list.replaceChildren(...positions.map((position) => tiles[position].cloneNode(true)));
}

function timeLeft(milliseconds) {
  const seconds = Math.ceil(milliseconds / 1000);
  const count = (unit, limit) => String(Math.floor(seconds / unit) % limit).padStart(2, "0");
  return `${Math.floor(seconds / 86400)}d ${count(3600, 24)}h ${count(60, 60)}m ${count(1, 60)}s`;
}

// These four do what the builder's functions do, in query.stet, search.stet and wording.stet.
function fold(text) {
  const small = text.toLowerCase().toUpperCase().toLowerCase();
  const bare = small.normalize("NFD").replace(/[\u0300-\u0337\u0339-\u036f]/g, "");
  return [...bare].map((char) => plain[char] ?? char).join("").normalize("NFC");
}

// A blank query is null. Unicode counts U+0085 as a space, though \s doesn't.
function readQuery(typed) {
  const digits = typed.match(/^[\s\x85]*#?(\d+)[\s\x85]*$/)?.[1];
  if (digits) return { number: digits.replace(/^0+/, "") };

  // Half of an emoji would match the whole one here. The builder reads it as U+FFFD.
  const words = fold(typed.replace(/[\ud800-\udfff]/gu, "\ufffd")).match(/[^\s\x85]+/g);
  return words && { words };
}

// The episodes come from the index, so they're in order and their titles are already folded.
function search(query, episodes) {
  if (!query) return { listed: [], more: 0, offer: [] };
  const isMatch = ({ position, title }) => (query.words
    ? query.words.every((word) => title.includes(word))
    : tiles[position].dataset.number === query.number);
  const matches = episodes.filter(isMatch);
  const listed = matches.slice(0, maxListed);
  const offer = matches.length === 0 ? episodes.slice(0, 1) : [];
  return { listed, more: matches.length - listed.length, offer };
}

function remark(query, { listed, more }) {
  if (more > 0) return `And ${more.toLocaleString("en-US")} more. Add a word to narrow it down.`;
  if (!query || listed.length > 0) return "";
  return `There’s no episode with ${query.words ? "those words" : "that number"} here.`;
}

function drawFinder(shown) {
  const episodes = index.filter(({ position }) => shown.has(position));
  const query = readQuery(field.value);
  const answer = search(query, episodes);
  fill(find(".found"), answer.listed.map(({ position }) => position));
  fill(find(".offer ul"), answer.offer.map(({ position }) => position));
  find(".finder").hidden = episodes.length === 0;
  find(".offer").hidden = answer.offer.length === 0;

  // A screen reader would read this out again at every tick if it were always written.
  const status = find(".finder .aside");
  const words = remark(query, answer);
  if (status.textContent !== words) status.textContent = words;
}

function draw() {
  const now = Date.now();
  const top = showing(timetable.top, now);
  const more = showing(timetable.more, now);
  const archive = showing(timetable.archive, now);
  fill(find(".top-spots"), top);
  fill(find(".more-links"), more);
  fill(find(".archive"), archive);
  find(".nothing-new").hidden = top.length > 0;
  find(".archive-heading").hidden = archive.length === 0;
  drawFinder(new Set([...top, ...more, ...archive]));
  for (const clock of document.querySelectorAll(".tile-clock")) {
    clock.textContent = timeLeft(clock.dataset.ends - now);
  }
}

function tick() {
  draw();
  setTimeout(tick, 1000 - (Date.now() % 1000));
}

// An address that ends in #12 opens with episode 12 looked up.
function lookUpAddress() {
  if (!/^#\d+$/.test(location.hash)) return;
  field.value = location.hash.slice(1);
  draw();
  find(".finder").scrollIntoView({ block: "nearest" });
}

field.addEventListener("input", draw);
addEventListener("hashchange", lookUpAddress);

// A page that's out of sight gets few ticks, so it catches up as it comes back.
addEventListener("pageshow", draw);
document.addEventListener("visibilitychange", draw);

tick();
lookUpAddress();
