/* Its height is set in hold_still.css. */
.suggestion { gap: 0.5rem; outline: none; transition: opacity 0.2s; }

/* The advice is for the plan as it was before the drag began. */
.stale { opacity: 0.5; }

h2 { display: flex; align-items: center; gap: 0.4rem; margin: 0; }

.instruction b { color: var(--channel); }

dl {
  display: grid;
  gap: 0.1rem;
  margin: 0;
  font-size: 0.85rem;
  font-variant-numeric: tabular-nums;
}

dl div { display: flex; justify-content: space-between; gap: 1rem; }
dt, dd { margin: 0; color: var(--muted-foreground); font-size: inherit; font-weight: 400; }
dd b:not(.danger) { color: var(--foreground); }
