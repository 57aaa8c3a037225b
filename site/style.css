@import "stet/look";
@import "./src/exported/followers.css";

@palette { color: #6a3de0; gray: warm }

:root {
  --radius: 10px;
  --margin: 20px;
  --inset: 18px;
  --names: clamp(240px, 23vw, 340px);
}

body { background: #f5f2ee; }

/* Each kind of block has one color for its bars, and one that can be read as text. */
.kind-link { --kind: #7db4fa; --kind-text: #1c62bd; }
.kind-countdown { --kind: #fbbf55; --kind-text: #9c5400; }
.kind-announcement { --kind: #fa8fbb; --kind-text: #bd2465; }
.kind-episode { --kind: #5fd4b0; --kind-text: #0a735c; }

@media (prefers-color-scheme: dark) {
  body { background: var(--background); }
  .kind-link, .kind-countdown, .kind-announcement, .kind-episode { --kind-text: var(--kind); }
}

/* The warning of a change that wasn't stored takes the top of the window. */
.builder { padding-top: var(--warning-height); }
.has-unstored-change dialog {
  top: var(--warning-height);
  max-height: calc(100% - var(--warning-height) - 24px);
}

.builder > main {
  display: grid;
  grid-template-columns: minmax(0, 1fr) clamp(310px, 26vw, 400px);
  align-items: start;
  gap: 20px;
  max-width: 1900px;
  margin: 0 auto;
  padding: 0 var(--margin) 16px;
}

.board {
  min-height: calc(100dvh - 72px);
  border: 1px solid var(--border);
  border-radius: 16px;
  background: var(--card);
}
.work { padding: 0 var(--inset) 16px; }
.tab-row { display: flex; flex-wrap: wrap; align-items: center; gap: 6px 16px; margin: 14px 0 6px; }
.tab-row [role="tablist"] { flex: 1; }
.work [role="tabpanel"] { padding: 0; }

/* The axis, the lanes and the blocks all use this grid, so that their times line up. */
.chart-row {
  display: grid;
  grid-template-columns: var(--names) minmax(0, 1fr);
  align-items: center;
}
.lane-name {
  display: flex;
  gap: 10px;
  min-width: 0;
  padding-right: 10px;
  font-size: 0.85rem;
  white-space: nowrap;
}
.overlaid { position: relative; }

.stage {
  position: sticky;
  top: calc(var(--warning-height) + 16px);
  display: grid;
  height: min(100dvh - var(--warning-height) - 72px, 860px);
}
.phone {
  overflow: hidden auto;
  border: 8px solid #2a2433;
  border-radius: 40px;
  box-shadow: 0 16px 36px -16px #0007;
  scrollbar-width: none;
}

/* A bar's weight says where on the page its block is. */
.stay-top { background: var(--kind); color: #1b1722; }
.stay-more { background: color-mix(in srgb, var(--kind) 30%, var(--card)); }
.stay-archive {
  background: repeating-linear-gradient(90deg, var(--kind) 0 3px, transparent 3px 7px)
    center / 100% 3px no-repeat;
}

/* A dialog's buttons stay in reach when it has to scroll. */
.pinned {
  position: sticky;
  bottom: -24px;
  margin-bottom: -24px;
  padding-block: 14px 24px;
  border-top: 1px solid var(--border);
  background: var(--popover);
}
.pinned .alert { flex: 1 1 100%; margin: 0; font-size: 0.9rem; }

.page-menu { --popover-width: 17rem; padding: 8px; }
.page-menu p { margin: 4px 10px 6px; font-size: 0.82rem; }
.page-menu button { display: flex; justify-content: start; width: 100%; margin: 0; }

.side-switch, .short { display: none; }

@media (max-width: 960px) {
  .builder > main { display: block; padding-bottom: 76px; }
  .side-switch {
    position: fixed;
    bottom: 12px;
    left: 50%;
    z-index: 4;
    display: flex;
    translate: -50%;
    box-shadow: 0 4px 20px #0005;
    white-space: nowrap;
  }
  .stage, .previewing .work { display: none; }

  /* Without its box, the board lets the slider stay in sight all the way down the preview. */
  .previewing .board { display: contents; }
  .previewing .stage { position: static; display: block; height: auto; }
  .previewing .time-bar { padding-bottom: 8px; }
  .phone { border: 0; border-radius: 0 0 16px 16px; box-shadow: none; }
}

@media (max-width: 640px) {
  :root { --margin: 8px; --names: 28px; --inset: 10px; }
  .long { display: none; }
  .tab-row { column-gap: 6px; }
  .tab-row [role="tablist"] { gap: 14px; }
  .short { display: inline; }
  .lane-name { justify-content: center; padding: 0; }
}
