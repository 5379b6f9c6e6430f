.summary {
  display: grid;
  grid-template-columns: repeat(2, minmax(0, 1fr));
  gap: 0.75rem;
}

@media (min-width: 46rem) {
  .summary { grid-template-columns: repeat(4, minmax(0, 1fr)); }
}

/* hold_still.css keeps a tile's height from changing with its figures. */
.tile {
  display: grid;
  grid-template-columns: minmax(0, 1fr);
  gap: 0.3rem;
  padding: 0.65rem 0.85rem;
  border: 1px solid var(--border);
  border-radius: 12px;
  background: var(--card);
  font-variant-numeric: tabular-nums;
}

.score { --channel: var(--foreground); }

h2 {
  display: flex;
  align-items: center;
  gap: 0.4rem;
  color: var(--channel);
  font-size: 0.875rem;
}

h2 small, .change { margin-left: auto; }
h2 small { color: var(--muted-foreground); font-size: 0.75rem; font-weight: 400; }

.figure { color: var(--muted-foreground); line-height: 1.1; }
.figure b { color: var(--foreground); font-size: 1.7rem; letter-spacing: -0.02em; }

.meter {
  position: relative;
  height: 6px;
  border-radius: 3px;
  background: var(--secondary);
}

.meter div {
  height: 100%;
  border-radius: inherit;
  background: var(--channel);
  transition: width 0.2s;
}

/* This marks the target. */
.meter span {
  position: absolute;
  inset-block: -3px;
  width: 2px;
  background: var(--foreground);
}

.note { overflow: hidden; font-size: 0.78rem; text-overflow: ellipsis; }
.note:not(.warning, .danger) { color: var(--muted-foreground); }
