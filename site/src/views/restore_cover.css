/* Its height is set in hold_still.css. */
.restore-cover {
  display: flex;
  align-items: center;
  justify-content: space-between;
  gap: 0.5rem;
  padding: 0.35rem 0.6rem;
  border: 1px solid var(--border);
  border-radius: var(--radius);
  outline: none;
  font-size: 0.82rem;
  font-variant-numeric: tabular-nums;
  transition: opacity 0.2s;
}

/* The offer is for the plan as it was before the drag began. */
.stale { opacity: 0.5; }

p:first-child { display: flex; align-items: center; gap: 0.3rem; font-weight: 600; }
span { white-space: nowrap; }
b { color: var(--foreground); }
button { flex: none; }
