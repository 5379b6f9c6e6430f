.restore-cover {
  display: flex;
  align-items: center;
  justify-content: space-between;
  gap: 0.5rem;
  contain: size;
  min-height: 3.25rem;
  padding: 0.35rem 0.6rem;
  border: 1px solid var(--border);
  border-radius: var(--radius);
  outline: none;
  font-size: 0.82rem;
  font-variant-numeric: tabular-nums;
  transition: opacity 0.2s;
}

/* The offer is for the plan as it was before the drag began. */
.stale { opacity: 0.5; }

p:first-child { display: flex; align-items: center; gap: 0.3rem; font-weight: 600; }
span { white-space: nowrap; }
b { color: var(--foreground); }
button { flex: none; }

/* Here the words may wrap beside the button. */
@media (width < 26rem) {
  .restore-cover { min-height: 5.75rem; }
}
