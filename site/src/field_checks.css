.labeled { display: grid; gap: 4px; min-width: 0; scroll-margin-top: 64px; }
input { width: 100%; min-width: 0; }
