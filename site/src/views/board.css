.board {
  --rows: 2rem 1.75rem calc(var(--stack-height) + 2rem) 3rem 2.75rem 2.75rem 5rem;
  display: flex;
  overflow-x: auto;
  font-variant-numeric: tabular-nums;
  user-select: none;
}

.gutter, .hour {
  display: grid;
  grid-template: var(--rows) / minmax(0, 1fr);
  row-gap: 3px;
  padding-bottom: 3px;
}

/* The labels stay in view when a long day scrolls sideways. */
.gutter {
  position: sticky;
  left: 0;
  z-index: 3;
  flex: 0 0 5.25rem;
  background: var(--card);
  font-size: 0.8rem;
  font-weight: 600;
}

.gutter p { align-self: center; }

.legend {
  display: grid;
  align-content: end;
  gap: 0.5rem;
  margin: 0;
  padding: 0 0 0.5rem;
  list-style: none;
}

.legend li { margin: 0; }

.legend li::before {
  content: "";
  display: inline-block;
  width: 0.7rem;
  height: 0.7rem;
  margin-right: 0.4rem;
  border-radius: 3px;
  background: var(--channel);
}

.hours {
  display: grid;
  flex: 1 0 auto;
  grid-auto-columns: minmax(3.35rem, 1fr);
  grid-auto-flow: column;
}

.hour {
  position: relative;
  container-type: inline-size;
  padding-inline: 3px;
  border-radius: 8px;
}

.time {
  place-self: center;
  color: var(--muted-foreground);
  font-size: 0.8rem;
  cursor: pointer;
}

.hour:hover { background: var(--muted); }
.hour.shown { background: var(--secondary); box-shadow: inset 0 0 0 1px var(--input); }
.shown .time { color: var(--foreground); font-weight: 700; }

.lock {
  display: grid;
  place-content: center;
  border-radius: 6px;
  color: var(--muted-foreground);
  font-size: 0.85rem;
  cursor: pointer;
}

.lock:hover { background: var(--input); color: var(--foreground); }
.locked .lock { background: var(--foreground); color: var(--card); }

/* It stands on top of the hour's crew. */
.pointer {
  position: absolute;
  top: calc(3.65rem + 3px + var(--stack-height) - var(--crew) * var(--person));
  left: calc(50% - 0.7rem);
  display: grid;
  place-content: center;
  width: 1.4rem;
  height: 1.4rem;
  border-radius: 50%;
  background: var(--foreground);
  color: var(--card);
  font-size: 0.8rem;
}

.crew {
  position: relative;
  display: flex;
  flex-direction: column-reverse;
  margin-block: 1.5rem 0.5rem;
}

/* Each stripe is one person. */
.band {
  --fill: var(--channel-soft);
  display: flex;
  flex: none;
  align-items: end;
  overflow: hidden;
  border-radius: 3px;
  background: linear-gradient(to top, var(--fill) calc(100% - 1.5px), transparent 0) bottom / 100% var(--person);
  transition: height 0.12s;
}

/* The counts keep away from the handles, and people too small to draw get no stripes. */
.band[data-channel="email"] { align-items: start; }
.fine .band { align-items: center; justify-content: center; background: var(--fill); }
.fine .band span { padding: 0; }

.band span {
  padding-left: 4px;
  color: color-mix(in oklab, var(--channel) 25%, var(--foreground));
  font-size: 0.75rem;
  font-weight: 700;
  line-height: 14px;
}

.band.overloaded {
  outline: 2px solid var(--destructive);
  outline-offset: -2px;
  background-image:
    repeating-linear-gradient(135deg, transparent 0 6px, color-mix(in oklab, var(--destructive) 45%, transparent) 6px 9px),
    linear-gradient(to top, var(--fill) calc(100% - 1.5px), transparent 0);
  background-size: auto, 100% var(--person);
}
