// This runs in the exported page. The builder has already applied the rules, and left a timetable
// of when each tile is in each list. A span has its first millisecond, and not its last.
const timetable = JSON.parse(document.getElementById("timetable").textContent);
const tiles = [...document.getElementById("tiles").content.children];
const find = (selector) => document.querySelector(selector);
const field = find(".finder input");

function showing(listings, now) {
  return listings
    .filter(({ spans }) => spans.some(([from, until]) => from <= now && now < until))
    .map(({ tile }) => tile);
}

// A list is only rebuilt when it changes, so that a link keeps the focus.
function fill(list, positions) {
  if (list.dataset.positions === positions.join()) return;
  list.dataset.positions = positions.join();
  list.replaceChildren(...positions.map((position) => tiles[position].cloneNode(true)));
}

function timeLeft(milliseconds) {
  const seconds = Math.ceil(milliseconds / 1000);
  const count = (unit, limit) => String(Math.floor(seconds / unit) % limit).padStart(2, "0");
  return `${Math.floor(seconds / 86400)}d ${count(3600, 24)}h ${count(60, 60)}m ${count(1, 60)}s`;
}

function drawFinder(shown) {
  const episodes = shown.filter((position) => tiles[position].dataset.number);
  const typed = field.value.trim();
  const wanted = typed.replace(/^#?0*/, "");
  const found = episodes.filter((position) => tiles[position].dataset.number === wanted);
  fill(find(".found"), found);
  find(".finder").hidden = episodes.length === 0;
  find(".finder .aside").hidden = typed === "" || found.length > 0;
}

function draw() {
  const now = Date.now();
  const top = showing(timetable.top, now);
  const more = showing(timetable.more, now);
  const archive = showing(timetable.archive, now);
  fill(find(".top-spots"), top);
  fill(find(".more-links"), more);
  fill(find(".archive"), archive);
  find(".nothing-new").hidden = top.length > 0;
  find(".archive-heading").hidden = archive.length === 0;
  drawFinder([...top, ...more, ...archive]);
  for (const clock of document.querySelectorAll(".tile-clock")) {
    clock.textContent = timeLeft(clock.dataset.ends - now);
  }
}

function tick() {
  draw();
  setTimeout(tick, 1000 - (Date.now() % 1000));
}

// An address that ends in #12 opens with episode 12 looked up.
function lookUpAddress() {
  if (!/^#\d+$/.test(location.hash)) return;
  field.value = location.hash.slice(1);
  draw();
  find(".finder").scrollIntoView({ block: "nearest" });
}

field.addEventListener("input", draw);
addEventListener("hashchange", lookUpAddress);

// A page that's out of sight gets few ticks, so it catches up as it comes back.
addEventListener("pageshow", draw);
document.addEventListener("visibilitychange", draw);

tick();
lookUpAddress();
