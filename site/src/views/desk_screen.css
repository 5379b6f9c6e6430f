.desk-screen, .settings {
  display: grid;
  grid-template-columns: minmax(0, 1fr);
  align-items: start;
  gap: 0.75rem;
}

@media (min-width: 66rem) {
  .desk-screen { grid-template-columns: minmax(0, 6fr) minmax(0, 5fr); }
}
