.method { width: min(40rem, 100vw - 1.5rem); max-width: none; }
.method h2 { outline: none; }
.method h3 { margin: 0.9rem 0 0.15rem; font-size: 0.95rem; }
.method h3[data-channel] { color: var(--channel); }
.method p { margin: 0; }
.method footer { display: flex; justify-content: end; margin-top: 1rem; }
