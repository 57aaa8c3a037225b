.time-bar {
  position: sticky;
  top: var(--warning-height);
  z-index: 3;
  padding: 12px var(--inset) 0;
  border-radius: 16px 16px 0 0;
  background: var(--card);
}
.time-controls {
  display: flex;
  flex-wrap: wrap;
  align-items: center;
  gap: 4px 14px;
  margin-bottom: 8px;
}
.transport, .pager { display: flex; align-items: center; gap: 2px; }
.pager { margin-inline-start: auto; }
.play {
  width: 42px;
  height: 42px;
  border: 0;
  border-radius: 50%;
  background: var(--foreground);
  color: var(--card);
}
.play :global(svg) { fill: currentColor; }

.readout { display: grid; justify-items: start; }
.moment {
  font-size: 1.25rem;
  font-weight: 750;
  font-variant-numeric: tabular-nums;
  letter-spacing: -0.02em;
  line-height: 1.25;
}
.moment:hover { color: var(--primary-text); }
.readout small { height: 1.25rem; font-size: 0.82rem; }
.days-shown { color: var(--muted-foreground); font-size: 0.82rem; font-weight: 600; }

.axis { position: relative; height: 54px; }
.axis::before {
  content: "";
  position: absolute;
  inset: auto 0 7px;
  height: 6px;
  border-radius: 3px;
  background: var(--border);
}
.mark {
  position: absolute;
  top: 2px;
  display: grid;
  padding-left: 3px;
  border-left: 1px solid var(--border);
  font-size: 11px;
  font-variant-numeric: tabular-nums;
  line-height: 1.25;
}
.mark small { color: var(--muted-foreground); font-size: 9px; }
.mark.monday { border-color: var(--muted-foreground); font-weight: 700; }

/* The real slider is unseen, and is there for keys and screen readers. It takes no presses, since it
   would jump to a finger that's about to scroll. The knob is drawn at the exact moment, which may
   fall between two of the slider's steps. */
.axis input {
  position: absolute;
  inset: 0 -10px;
  width: calc(100% + 20px);
  max-width: none;
  height: 100%;
  margin: 0;
  opacity: 0;
  pointer-events: none;
}
.knob {
  position: absolute;
  bottom: 0;
  width: 20px;
  height: 20px;
  translate: -50%;
  border: 3px solid var(--card);
  border-radius: 50%;
  background: var(--primary);
  box-shadow: 0 1px 5px #0006;
}
.axis:has(:focus-visible) .knob { outline: 2px solid var(--primary); }

@media (max-width: 1150px) {
  .zoom-month .mark:not(.monday) { display: none; }
}

@media (max-width: 640px) {
  .time-controls { gap: 4px 6px; }
  .moment { font-size: 1.1rem; }
  .pager { flex-basis: 100%; justify-content: space-between; }
  .days-shown { height: 0; overflow: hidden; }
  .zoom-season .mark:nth-child(even) { display: none; }
}
