@import "stet/look";
@import "./src/exported/followers.css";

@palette { color: #6a3de0; gray: warm }

:root {
  --radius: 10px;
  --desk: light-dark(#f5f2ee, #141217);
}

body { background: var(--desk); }

.builder { display: grid; grid-template: auto minmax(0, 1fr) / minmax(0, 1fr); height: 100dvh; }
.builder > main {
  display: grid;
  grid-template: "time stage" auto "work stage" minmax(0, 1fr) / minmax(0, 1fr) clamp(310px, 26vw, 400px);
  column-gap: 20px;
  padding: 0 20px 16px;
}

.top-bar { display: flex; align-items: center; gap: 8px 14px; min-height: 56px; padding: 0 20px; }
.top-bar h1 { display: flex; align-items: center; gap: 8px; font-size: 1.3rem; font-weight: 800; letter-spacing: -0.03em; }
.top-bar h1 svg { box-sizing: content-box; width: 18px; height: 18px; padding: 6px; border-radius: 9px; background: var(--primary); color: var(--primary-foreground); }

.stage { display: grid; grid-area: stage; min-height: 0; }
.phone {
  max-height: 860px;
  overflow: hidden auto;
  border: 8px solid light-dark(#211c29, #38323f);
  border-radius: 40px;
  box-shadow: 0 16px 36px -16px #0007;
  scrollbar-width: none;
}

/* The axis, the lanes and the blocks all use this grid, so that their times line up. */
.chart-row { display: grid; grid-template-columns: var(--names) minmax(0, 1fr); align-items: center; }
:root { --names: clamp(220px, 22vw, 320px); }

.time-bar {
  grid-area: time;
  padding: 12px 20px 0 16px;
  border: 1px solid var(--border);
  border-bottom: 0;
  border-radius: 16px 16px 0 0;
  background: var(--card);
}
