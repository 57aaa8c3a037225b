.editor { width: min(600px, 100vw - 24px); max-width: none; }
form { max-width: none; }
.remove { margin-inline-end: auto; }
footer { margin-top: 0; }
