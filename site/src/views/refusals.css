/* They're at the top, clear of a phone's keyboard, and a press goes through to what's under them. */
.refusals {
  position: fixed;
  top: 0.5rem;
  left: 0;
  z-index: 10;
  display: grid;
  gap: 0.35rem;
  max-width: min(34rem, 100% - 0.5rem);
  pointer-events: none;
}

.refusal {
  display: flex;
  border: 1px solid var(--destructive);
  border-left: 0;
  border-radius: 0 var(--radius) var(--radius) 0;
  background: color-mix(in oklab, var(--destructive) 12%, var(--card));
  box-shadow: 0 2px 8px rgb(0 0 0 / 0.15);
  font-size: 0.875rem;
}

p { margin: 0; padding: 0.5rem 0.75rem 0.5rem 0.15rem; overflow-wrap: anywhere; white-space: pre-wrap; }

/* This does take a press, so it stands in the page's margin, where there's never a cell. */
button {
  display: grid;
  flex: 0 0 1.5rem;
  place-content: center;
  min-width: 0;
  cursor: pointer;
  pointer-events: auto;
}
