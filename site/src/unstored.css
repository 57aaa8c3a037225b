.unstored {
  inset: 0 0 auto;
  width: auto;
  max-width: none;
  margin: 0;
  padding: 0;
  border: 0;
  border-radius: 0;
  background: var(--card);
}
.alert { margin: 0; padding: 8px var(--margin); border-radius: 0; font-size: 0.92rem; }
