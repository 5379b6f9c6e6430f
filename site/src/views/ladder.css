.ladder {
  display: grid;
  grid-auto-columns: minmax(0, 1fr);
  grid-auto-flow: column;
  gap: 3px;
  height: 4.9rem;
  margin: 0;
  padding: 0;
  color: var(--muted-foreground);
  font-size: 0.75rem;
  font-variant-numeric: tabular-nums;
  line-height: 1.4;
  list-style: none;
}

li {
  display: flex;
  flex-direction: column-reverse;
  align-items: center;
  margin: 0;
  white-space: nowrap;
}

.bar {
  width: 70%;
  height: calc(2px + var(--part) * 2rem);
  border-radius: 3px 3px 0 0;
  background: var(--channel-soft);
  transition: height 0.12s;
}

.people { width: 100%; border-top: 1px solid var(--border); text-align: center; }

[aria-current="true"] { color: var(--foreground); font-weight: 700; }
[aria-current="true"] .bar { background: var(--channel); }
[aria-current="true"] .people { border-radius: 0 0 6px 6px; background: var(--foreground); color: var(--card); }

/* An overload has no height to show, so its bar fades out at the top. */
.overloaded .bar {
  height: 2.7rem;
  background: repeating-linear-gradient(135deg, var(--destructive-soft) 0 4px, var(--destructive) 4px 6px);
  mask: linear-gradient(to top, #000 40%, transparent);
}

.overloaded .wait { color: var(--destructive); font-size: 0.66rem; letter-spacing: -0.02em; }
