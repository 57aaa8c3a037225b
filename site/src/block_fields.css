.title-row { display: flex; align-items: start; gap: 12px; }
.title-row :global(.labeled) { flex: 1; }
.title-row :global(.labeled + .labeled) { flex: 0 0 104px; }
input, select { width: 100%; min-width: 0; }
.pair {
  display: grid;
  grid-template-columns: repeat(auto-fit, minmax(min(250px, 100%), 1fr));
  align-items: start;
  gap: 16px 12px;
}
.priority { display: grid; gap: 6px; font-weight: 500; }
.priority .segmented { display: flex; }
.priority button { flex: 1; padding-inline: 0; }
