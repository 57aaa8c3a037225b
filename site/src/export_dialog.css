.stack { --gap: 10px; }
p, ul { margin: 0; }
.alert { overflow-wrap: anywhere; }
ul {
  padding-inline-start: 1.2em;
  color: var(--muted-foreground);
  font-size: 0.92rem;
  list-style: disc;
}
