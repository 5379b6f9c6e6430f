.workload { display: flex; align-items: center; gap: 0.5rem; }
.workload b { min-width: 2rem; font-weight: 400; text-align: right; }

.track { position: relative; display: flex; flex: 1; min-width: 5rem; height: 10px; }
.track div { background: var(--channel); }

.track span {
  position: absolute;
  inset-block: -4px;
  width: 2px;
  background: var(--foreground);
}
