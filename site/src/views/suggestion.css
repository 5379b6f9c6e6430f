/* It takes the same room whatever it says, so that the move buttons below it hold still. */
.suggestion {
  contain: size;
  gap: 0.5rem;
  min-height: 14.6rem;
  overflow-y: auto;
  outline: none;
  transition: opacity 0.2s;
}

/* A touch screen has larger words and buttons, and in a narrow window the buttons wrap. */
@media (pointer: coarse) {
  .suggestion { min-height: 16.3rem; }
}

@media (width < 24rem) {
  .suggestion { min-height: 19rem; }
}

/* The advice is for the plan as it was before the drag began. */
.stale { opacity: 0.5; }

h2 { display: flex; align-items: center; gap: 0.4rem; margin: 0; }

.instruction b { color: var(--channel); }

dl {
  display: grid;
  gap: 0.1rem;
  margin: 0;
  font-size: 0.85rem;
  font-variant-numeric: tabular-nums;
}

dl div { display: flex; justify-content: space-between; gap: 1rem; }
dt, dd { margin: 0; color: var(--muted-foreground); font-size: inherit; font-weight: 400; }
dd b:not(.danger) { color: var(--foreground); }
