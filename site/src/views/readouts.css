p {
  display: grid;
  align-content: center;
  margin: 0;
  line-height: 1.25;
}

p small {
  color: var(--muted-foreground);
  font-size: 0.7rem;
  font-weight: 400;
}

.readout {
  position: relative;
  display: flex;
  flex-direction: column;
  align-items: center;
  justify-content: center;
  border-radius: 6px;
  background: var(--muted);
  font-size: min(0.82rem, 25cqi);
  line-height: 1.25;
  white-space: nowrap;
}

.readout b { font-weight: 600; }
.readout small { color: var(--muted-foreground); font-size: 0.7rem; }

.missed { background: var(--warning-soft); color: var(--warning); }
.missed small { color: inherit; }

/* A missed target has a mark as well as a color. */
.missed small::before { content: "▾ " / "Below target: "; }

.overloaded {
  background: var(--destructive-fill);
  color: var(--destructive-foreground);
}

.overloaded b { font-size: min(0.7rem, 16.5cqi); letter-spacing: -0.02em; }

.cover-marks {
  position: relative;
  display: grid;
  align-content: center;
  gap: 2px;
  font-size: min(0.75rem, 21cqi);
  line-height: 1.2;
  text-align: center;
}

.cover-marks b { border: 1px solid; border-radius: 6px; font-weight: 600; }

/* Moving people mends the first of these, and only a larger crew mends the second. */
.below {
  display: flex;
  align-items: center;
  justify-content: center;
  gap: 1px;
  background: color-mix(in oklab, var(--destructive) 12%, var(--card));
  color: var(--destructive);
}

.cover-marks .short { border-style: dashed; color: var(--warning); }

.pile { justify-content: start; }

.heap {
  display: flex;
  align-items: end;
  width: 55%;
  height: 2.3rem;
  margin-block: 0.3rem 0.15rem;
  border-bottom: 1px solid var(--channel);
}

.heap div {
  flex: 1;
  background: repeating-linear-gradient(to top, var(--channel) 0 2px, transparent 2px 3px);
  transition: height 0.12s;
}
