.plan-screen, .column {
  display: grid;
  grid-template-columns: minmax(0, 1fr);
  align-content: start;
  gap: 0.75rem;
}

/* The board's panel grows to end where the column beside it does. */
.main { grid-template-rows: auto 1fr; align-content: stretch; }
.main .panel { grid-template-rows: auto auto auto 1fr; align-content: stretch; }

footer { display: flex; flex-wrap: wrap; align-items: center; align-self: end; gap: 0.5rem; }
footer p { flex: 1 1 20rem; color: var(--muted-foreground); font-size: 0.82rem; }

@media (min-width: 46rem) {
  .side { grid-template-columns: minmax(19rem, 1fr) minmax(0, 2fr); }
}

@media (min-width: 72rem) {
  .plan-screen { grid-template-columns: minmax(0, 1fr) 21.5rem; }
  .side { grid-template: auto 1fr / minmax(0, 1fr); }
}
