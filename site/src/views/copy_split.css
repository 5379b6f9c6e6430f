.copy-split { display: grid; gap: 0.3rem; outline: none; font-variant-numeric: tabular-nums; }

h3 { font-size: 0.85rem; }
h3 small { margin-left: 0.35rem; color: var(--muted-foreground); font-size: 0.78rem; font-weight: 400; }

.controls, label { display: flex; align-items: center; gap: 0.5rem; }
label { font-size: 0.82rem; }
select { width: auto; }

p { color: var(--muted-foreground); font-size: 0.78rem; line-height: 1.35; }
b { color: var(--foreground); }
