.summary { display: grid; gap: 4px; overflow-wrap: anywhere; }

/* Any number of episodes can be current, and they mustn't push the rows out of reach. */
.summary p { max-height: 6lh; margin: 0; overflow-y: auto; }

.lines { margin: 0; padding: 0; list-style: none; overflow-wrap: anywhere; }
.lines li {
  display: grid;
  grid-template-columns: minmax(0, 1fr) auto auto;
  align-items: baseline;
  gap: 2px 8px;
  margin: 0;
  padding-block: 8px;
  border-top: 1px solid var(--border);
}
.lines p {
  display: flex;
  flex-wrap: wrap;
  grid-column: 1 / -1;
  column-gap: 0.6em;
  margin: 0;
  font-size: 0.9rem;
}
