/* The followers' page. The builder's preview uses this sheet, and the export carries a copy. */

/* This undoes the builder's own look, so that the preview is true to the export. */
:where(.followers *) { all: revert; box-sizing: border-box; margin: 0; padding: 0; }
.followers [hidden], .followers :is(ul, p, small, span):empty { display: none !important; }

.theme-peach {
  --sky: #ffd9c0;
  --ground: #ffeef0;
  --ink: #43192b;
  --soft: #7a4557;
  --tile: #fff;
  --highlight: #c22a55;
  --on-highlight: #fff;
}
.theme-matcha {
  --sky: #cfe6b4;
  --ground: #f3f7e6;
  --ink: #1d3320;
  --soft: #4c6349;
  --tile: #fff;
  --highlight: #2f6b3a;
  --on-highlight: #fff;
}
.theme-lagoon {
  --sky: #b5e6f2;
  --ground: #e9e8ff;
  --ink: #14274e;
  --soft: #46587f;
  --tile: #fff;
  --highlight: #2a4fd0;
  --on-highlight: #fff;
}
.theme-paper {
  --sky: #ece5d8;
  --ground: #faf7f1;
  --ink: #211e1a;
  --soft: #625b50;
  --tile: #fff;
  --highlight: #211e1a;
  --on-highlight: #faf7f1;
}
.theme-midnight {
  --sky: #33206b;
  --ground: #0f0c20;
  --ink: #f5f1ff;
  --soft: #bdb3dd;
  --tile: #28214a;
  --highlight: #ffcf5a;
  --on-highlight: #241a00;
}

.followers {
  box-sizing: border-box;
  display: flex;
  flex-direction: column;
  gap: 14px;
  min-height: 100%;
  padding: 28px max(16px, 50% - 250px) 32px;
  background: linear-gradient(var(--sky), var(--ground) 460px);
  color: var(--ink);
  color-scheme: light;
  font: 15px/1.3 ui-rounded, system-ui, sans-serif;
  overflow-wrap: anywhere;
}
.followers ul { display: grid; gap: 8px; list-style: none; }
.followers :focus-visible { outline: 2px solid var(--ink); outline-offset: 2px; }
.followers .aside { color: var(--soft); font-size: 14px; text-align: center; }

.masthead { display: grid; gap: 4px; justify-items: center; text-align: center; }
.masthead p { color: var(--soft); font-size: 14px; }
.maker { font-size: 21px; font-weight: 800; letter-spacing: -0.02em; }
.portrait {
  display: grid;
  place-items: center;
  width: 64px;
  height: 64px;
  margin-bottom: 4px;
  overflow: hidden;
  border-radius: 50%;
  background: var(--tile);
  box-shadow: 0 0 0 4px color-mix(in srgb, var(--tile) 45%, transparent);
  font-size: 32px;
  white-space: nowrap;
}

.tile {
  display: flex;
  align-items: center;
  gap: 12px;
  padding: 9px 14px;
  border-radius: 14px;
  background: color-mix(in srgb, var(--tile) 60%, transparent);
  color: inherit;
  text-decoration: none;
  transition: translate 0.15s;
}
.tile[href]:hover { translate: 0 -2px; }
.tile[href]::after { content: "›" / ""; font-size: 20px; line-height: 1; opacity: 0.6; }
.tile-emoji { flex: none; font-size: 18px; }
.tile-words { display: grid; flex: 1; gap: 1px; min-width: 0; }
.tile strong { font-size: 14px; font-weight: 600; }
.tile small {
  color: var(--soft);
  font-size: 11px;
  font-weight: 700;
  letter-spacing: 0.06em;
  text-transform: uppercase;
}
.tile-note { color: var(--soft); font-size: 13px; }
.tile-clock { font-weight: 800; font-variant-numeric: tabular-nums; }

.top-spots .tile {
  min-height: 62px;
  border-radius: 18px;
  background: var(--tile);
  box-shadow: 0 4px 14px -6px #0004;
}
.top-spots .tile-emoji { font-size: 27px; }
.top-spots .tile strong { font-size: 15px; font-weight: 700; }
.top-spots .tile-clock { font-size: 20px; }
.top-spots .tile-countdown {
  --soft: var(--on-highlight);
  background: var(--highlight);
  color: var(--on-highlight);
}
.top-spots .tile-announcement {
  box-shadow: inset 0 0 0 2px var(--highlight), 0 4px 14px -6px #0004;
}

.finder {
  display: grid;
  gap: 8px;
  padding: 10px;
  border: 1.5px dashed color-mix(in srgb, var(--soft) 45%, transparent);
  border-radius: 14px;
}
.finder label { display: grid; gap: 6px; font-size: 13px; font-weight: 600; text-align: center; }
.finder input {
  width: 100%;
  padding: 9px 12px;
  border: 0;
  border-radius: 9px;
  background: var(--tile);
  color: inherit;
  font: 16px system-ui, sans-serif;
}
.finder input::placeholder { color: var(--soft); font-size: 14px; }
.finder .aside { text-wrap: balance; }
.found .tile { background: var(--tile); }

/* A match is a filled card, so the episode that's only offered is a plain line below a rule. */
.offer {
  padding-top: 10px;
  border-top: 1px solid color-mix(in srgb, var(--soft) 30%, transparent);
}
.offer :is(h2, h3) { font-size: 13px; font-weight: 600; text-align: center; }
.offer .tile { background: none; }

/* Each key of a search moves the archive, and this saves drawing all of it again. The padding leaves
   room for a tile's focus ring. */
.followers .archive { contain: content; margin: -6px; padding: 6px; }
.archive-heading {
  margin-bottom: -6px;
  color: var(--soft);
  font-size: 12px;
  letter-spacing: 0.06em;
  text-align: center;
  text-transform: uppercase;
}

@media (prefers-reduced-motion: no-preference) {
  :is(.top-spots, .more-links) li { animation: tile-arrives 0.3s ease-out; }
}
@keyframes tile-arrives { from { opacity: 0; scale: 0.95; } }
