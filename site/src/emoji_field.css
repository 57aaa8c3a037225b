label { flex: 0 0 56px; }
input { width: 56px; min-width: 0; padding-inline: 0; text-align: center; }
