.blocks { gap: 0; }
.blocks > :global(li) { gap: 0; padding: 4px 0; border: 0; border-radius: 8px; }
.blocks > :global(li) > :global(button) { margin-inline-start: -4px; opacity: 0.7; }
.block {
  display: grid;
  grid-template-columns: calc(var(--names) - 28px) minmax(0, 1fr);
  align-items: center;
  flex: 1;
  min-width: 0;
}
.about {
  position: relative;
  display: grid;
  grid-template-columns: auto minmax(0, 1fr);
  align-items: center;
  column-gap: 9px;
  padding-right: 8px;
  line-height: 1.25;
}
.about :is(.name, small) { overflow: hidden; text-overflow: ellipsis; white-space: nowrap; }
.name { display: block; font-size: 0.9rem; font-weight: 600; text-align: start; }

/* A press anywhere on a block's words opens it. */
button.name::after { content: ""; position: absolute; inset: 0; }
button.name:hover { color: var(--primary-text); text-decoration: underline; }
.about small { color: var(--muted-foreground); font-size: 0.76rem; }
.emoji {
  display: grid;
  grid-row: span 2;
  place-items: center;
  width: 32px;
  height: 32px;
  overflow: hidden;
  border-radius: 9px;
  background: color-mix(in srgb, var(--kind) 24%, var(--card));
  font-size: 17px;
}
.choice { padding-block: 6px; }

/* The replaced episode's number comes last, so it goes on a second line before it's cut off. */
.about small:has(.handover) { white-space: normal; }
.standing { margin-inline-end: 0.3em; }
.handover { position: relative; display: inline-block; }
.featured { color: var(--kind-text); font-weight: 700; }

.first-block {
  display: grid;
  grid-template-columns: repeat(auto-fit, minmax(min(280px, 100%), 1fr));
  gap: 10px;
  max-width: 660px;
  margin: 36px auto;
}
.first-block :is(h3, p) { grid-column: 1 / -1; margin: 0; text-align: center; }
.first-block button {
  padding: 8px 12px;
  border: 1px solid var(--border);
  border-radius: 14px;
  text-align: start;
}
.first-block button:hover { border-color: var(--primary); }

footer { margin-top: 10px; font-size: 0.82rem; }
.legend {
  display: flex;
  flex-wrap: wrap;
  gap: 4px 16px;
  padding: 0;
  color: var(--muted-foreground);
  list-style: none;
}
.legend li { display: flex; align-items: center; gap: 6px; margin: 0; }
.legend span { width: 22px; height: 11px; border-radius: 3px; }

/* On a phone the words go above the bars, and in front of the playhead's line. */
@media (max-width: 640px) {
  .block { grid-template-columns: minmax(0, 1fr); }
  .block .about { z-index: 1; padding: 6px 0 5px; background: var(--card); }
}
