/* It has room for three lines, so that Save doesn't move as its words change. */
.outlook {
  box-sizing: content-box;
  min-height: 3lh;
  padding: 10px 14px;
  border-radius: var(--radius);
  background: color-mix(in srgb, var(--primary) 9%, var(--card));
  color: var(--foreground);
  font-size: 0.9rem;
}
.outlook.warning { background: color-mix(in srgb, orange 20%, var(--card)); }
