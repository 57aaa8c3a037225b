.hatched {
  background:
    repeating-linear-gradient(-45deg, #e5484d66 0 3px, transparent 3px 7px) fixed,
    color-mix(in srgb, #e5484d 10%, var(--card));
}
.gap-here { overflow: hidden; text-overflow: ellipsis; }
.gaps { outline: 0; }
.gaps li { flex-wrap: wrap; }
.gaps li > div { flex: 1 1 220px; }
.gaps small { white-space: normal; }
.gaps b { font-weight: 600; }
.gaps button:last-child { width: 8.5em; }
.sign {
  display: grid;
  flex: none;
  place-items: center;
  width: 32px;
  height: 32px;
  border-radius: 9px;
  background: color-mix(in srgb, #e5484d 14%, var(--card));
  color: #e5484d;
}
