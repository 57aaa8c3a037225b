.profile {
  display: grid;
  grid-template-columns: repeat(auto-fit, minmax(min(300px, 100%), 1fr));
  align-items: start;
  gap: 20px 40px;
  padding: 14px 0;
}
.portrait-picker { display: flex; flex-wrap: wrap; align-items: end; gap: 12px; }
.picker { display: grid; justify-items: start; gap: 6px; }
.picker > span { font-weight: 500; }
.segmented button { width: 44px; }

.themes { display: flex; flex-wrap: wrap; gap: 10px; }
.themes button { display: grid; justify-items: center; gap: 5px; width: auto; font-size: 0.8rem; }
.swatch {
  display: grid;
  align-content: center;
  gap: 5px;
  width: 54px;
  height: 64px;
  padding: 0 9px;
  border-radius: 12px;
  background: linear-gradient(var(--sky), var(--ground));
  box-shadow: inset 0 0 0 1px #8884;
}
.swatch::before, .swatch::after {
  content: "";
  height: 11px;
  border-radius: 4px;
  background: var(--tile);
}
.swatch::before { background: var(--highlight); }
[aria-pressed="true"] .swatch { outline: 2px solid var(--primary); outline-offset: 2px; }
