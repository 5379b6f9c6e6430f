.plan-screen, .column {
  display: grid;
  grid-template-columns: minmax(0, 1fr);
  align-content: start;
  gap: 0.75rem;
}

@media (min-width: 46rem) {
  .side { grid-template-columns: 1fr 1fr; }
}

@media (min-width: 72rem) {
  .plan-screen { grid-template-columns: minmax(0, 1fr) 21.5rem; }
  .side { grid-template-columns: minmax(0, 1fr); }
}
