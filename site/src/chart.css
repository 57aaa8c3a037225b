.lanes { display: grid; gap: 3px; padding: 6px 0 3px; }
.holder { overflow: hidden; text-overflow: ellipsis; }
.holder:not(.danger) { color: var(--muted-foreground); }

.track {
  position: relative;
  height: 26px;
  border-radius: 6px;
  background: color-mix(in srgb, var(--foreground) 4%, transparent);
}
.bar {
  container-type: inline-size;
  position: absolute;
  inset-block: 0;
  display: flex;
  justify-content: safe center;
  min-width: 3px;
  overflow: hidden;
  border-right: 1px solid var(--card);
  border-radius: 6px;
  font-size: 12px;
  font-weight: 600;
  line-height: 26px;
  white-space: nowrap;
}
.bar-title { overflow: hidden; text-overflow: ellipsis; }
.bar-label { display: flex; gap: 4px; min-width: 0; padding-inline: 5px; }
@container (width < 90px) { .bar-title { display: none; } .bar-label { padding: 0; } }
@container (width < 17px) { .bar-label { display: none; } }

.overlay { position: absolute; inset: 0 0 0 var(--names); pointer-events: none; }
.past, .playhead { position: absolute; inset-block: 0; }
.past {
  border-right: 1px dashed var(--muted-foreground);
  background: color-mix(in srgb, var(--foreground) 5%, transparent);
}
.playhead {
  width: 2px;
  translate: -50%;
  background: var(--primary);
  box-shadow: 0 0 0 1px var(--card);
}
