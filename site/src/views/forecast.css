.opening-hours { display: flex; gap: 1rem; }

label { display: flex; align-items: center; gap: 0.5rem; }
select { width: auto; }

/* It stays in sight when the grid runs off the bottom of the window. */
.refusal {
  position: sticky;
  bottom: 0.5rem;
  z-index: 2;
  max-height: 8rem;
  overflow: auto;
  overflow-wrap: anywhere;
  white-space: pre-wrap;
}

.workload { display: flex; align-items: center; gap: 0.5rem; }
.workload b { min-width: 2rem; font-weight: 400; text-align: right; }

.track { position: relative; display: flex; flex: 1; min-width: 5rem; height: 10px; }
.track div { background: var(--channel); }

.track span {
  position: absolute;
  inset-block: -4px;
  width: 2px;
  background: var(--foreground);
}
