/* hold_still.css keeps what a move can change from wrapping, and sets the size of those words. */
.hour-panel { gap: 0.6rem; }

.staffing, .cover {
  display: grid;
  grid-template-columns: repeat(3, minmax(0, 1fr));
  gap: 0.3rem;
  margin: 0;
  padding: 0;
  list-style: none;
}

.staffing li {
  margin: 0;
  padding-block: 0.15rem;
  border-radius: var(--radius);
  background: var(--channel-soft);
  font-variant-numeric: tabular-nums;
  text-align: center;
}

/* Each channel's cover stands under its people. */
.cover { margin-top: -0.45rem; font-size: 0.78rem; text-align: center; }
.cover li { position: relative; margin: 0; color: var(--muted-foreground); }
.cover .below { color: var(--destructive); }
.below::before { content: "▾ " / "Below cover. "; }

.part { display: grid; gap: 0.2rem; }

h3 { color: var(--channel, inherit); font-size: 0.85rem; }
h3 small { margin-left: 0.35rem; color: var(--muted-foreground); font-size: 0.78rem; font-weight: 400; }

.part p { color: var(--muted-foreground); font-size: 0.78rem; line-height: 1.35; }

.sum { display: flex; justify-content: space-between; align-items: start; text-align: center; }
.sum b { display: block; color: var(--foreground); font-size: 0.95rem; }

.moves {
  display: grid;
  grid-template-columns: repeat(2, minmax(0, 1fr));
  gap: 0.3rem;
}

.moves h3 { grid-column: 1 / -1; }

.moves button {
  justify-content: space-between;
  gap: 0.2rem;
  padding-inline: 0.5rem;
  font-variant-numeric: tabular-nums;
}

/* Under the board on a tablet, it has room for two columns. */
@media (56rem <= width < 72rem) {
  .hour-panel { grid-template-columns: 1fr 1fr; align-items: start; column-gap: 1.5rem; }
  .panel-heading, .staffing, .cover { grid-column: 1 / -1; }
}
