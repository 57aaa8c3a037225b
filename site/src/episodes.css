.stack { padding-top: 8px; }
.row p { flex: 1 1 260px; margin: 0; font-size: 0.9rem; }
.address {
  display: inline-block;
  max-width: 16rem;
  overflow: hidden;
  text-overflow: ellipsis;
  vertical-align: bottom;
  white-space: nowrap;
}
button.link { text-align: start; }
