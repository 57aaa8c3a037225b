.paste { width: min(680px, 100vw - 24px); max-width: none; }
.stack { --gap: 12px; grid-template-columns: minmax(0, 1fr); }
.stack > * { min-width: 0; }
p { margin: 0; }

/* It doesn't grow with the rows, so that their outcome stays in sight. */
textarea { field-sizing: fixed; width: 100%; max-width: none; height: 8rem; }
#paste-hint { margin-top: -6px; }
code { white-space: nowrap; }
fieldset .row { column-gap: 24px; }
.release { display: flex; flex-wrap: wrap; gap: 12px; }
.release input[inputmode] { width: 6rem; }

footer { align-items: center; margin-top: 12px; }
.obstacle { flex: 1 1 16rem; font-size: 0.9rem; }
.obstacle:empty { display: none; }
