.top-bar {
  display: flex;
  align-items: center;
  gap: 14px;
  max-width: 1900px;
  min-height: 56px;
  margin: 0 auto;
  padding: 0 var(--margin);
}
h1 {
  display: flex;
  align-items: center;
  gap: 8px;
  margin: 0;
  font-size: 1.3rem;
  font-weight: 800;
  letter-spacing: -0.03em;
}
p { margin: 0; }
.tools { display: flex; align-items: center; gap: 4px; margin-inline-start: auto; }
.hint { font-size: 0.92rem; }
.alert { margin: 0 var(--margin) 12px; }

@media (max-width: 960px) {
  .top-bar { flex-wrap: wrap; gap: 6px; padding-block: 10px; }
  .hint { flex-basis: 100%; order: 1; }
}
