.stack { --gap: 10px; }
p, ul { margin: 0; }
.alert { overflow-wrap: anywhere; }
ul {
  padding-inline-start: 1.2em;
  color: var(--muted-foreground);
  font-size: 0.92rem;
  list-style: disc;
}

/* On a phone, the toast of an episode that was just withdrawn would cover Download. */
.export :global(.toasts) { visibility: hidden; }
