.crop { width: min(380px, 100vw - 24px); }
.crop :global(.cropper > .zoomable-frame) { border-radius: 50%; }
