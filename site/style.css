@import "stet/look";
@import "./src/exported/followers.css";

@palette { color: #6a3de0; gray: warm }

:root {
  --radius: 10px;
  --margin: 20px;
  --names: clamp(240px, 23vw, 340px);
}

body { background: #f5f2ee; }

.kind-link { --kind: #1c68c7; }
.kind-countdown { --kind: #b85c00; }
.kind-announcement { --kind: #c42a6c; }
.kind-episode { --kind: #0b7a62; }

@media (prefers-color-scheme: dark) {
  body { background: var(--background); }
  .kind-link { --kind: #74b0f7; }
  .kind-countdown { --kind: #f5b95a; }
  .kind-announcement { --kind: #f78bb8; }
  .kind-episode { --kind: #5bd0b2; }
}

.builder > main {
  display: grid;
  grid-template-columns: minmax(0, 1fr) clamp(310px, 26vw, 400px);
  align-items: start;
  gap: 20px;
  max-width: 1900px;
  margin: 0 auto;
  padding: 0 var(--margin) 16px;
}

.board { min-height: calc(100dvh - 72px); border: 1px solid var(--border); border-radius: 16px; background: var(--card); }
.work { padding: 0 20px 16px 16px; }
.tab-row { display: flex; flex-wrap: wrap; align-items: center; gap: 6px 16px; margin: 14px 0 6px; }
.tab-row [role="tablist"] { flex: 1; }
.work [role="tabpanel"] { padding: 0; }

/* The axis, the lanes and the blocks all use this grid, so that their times line up. */
.chart-row { display: grid; grid-template-columns: var(--names) minmax(0, 1fr); align-items: center; }
.lane-name { display: flex; gap: 10px; min-width: 0; padding-right: 10px; font-size: 0.85rem; white-space: nowrap; }
.overlaid { position: relative; }

.stage { position: sticky; top: 16px; display: grid; height: min(100dvh - 72px, 860px); }
.phone {
  overflow: hidden auto;
  border: 8px solid #2a2433;
  border-radius: 40px;
  box-shadow: 0 16px 36px -16px #0007;
  scrollbar-width: none;
}

/* A bar's weight says where on the page its block is. */
.stay-top { background: var(--kind); color: var(--card); }
.stay-more { background: color-mix(in srgb, var(--kind) 28%, var(--card)); }
.stay-archive { background: repeating-linear-gradient(90deg, var(--kind) 0 3px, transparent 3px 7px) center / 100% 3px no-repeat; }

.page-menu { --popover-width: 17rem; padding: 8px; }
.page-menu p { margin: 4px 10px 6px; font-size: 0.82rem; }
.page-menu button { display: flex; justify-content: start; width: 100%; margin: 0; }
