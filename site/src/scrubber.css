.scrubber { cursor: ew-resize; touch-action: pan-y; user-select: none; }
