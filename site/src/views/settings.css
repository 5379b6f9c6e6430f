.panel { gap: 0.5rem; }

h2 { display: flex; align-items: center; gap: 0.4rem; color: var(--channel); }

.fields {
  display: grid;
  grid-template-columns: repeat(auto-fill, minmax(8.75rem, 1fr));
  align-items: end;
  gap: 0.6rem 0.75rem;
}

label { gap: 0.2rem; font-size: 0.82rem; }
.muted { white-space: nowrap; }

p { color: var(--muted-foreground); font-size: 0.8rem; line-height: 1.35; }

.switch { gap: 0.5rem; padding-block: 0.5rem; white-space: nowrap; }

.target, .cover { padding-top: 0.6rem; border-top: 1px solid var(--border); }
