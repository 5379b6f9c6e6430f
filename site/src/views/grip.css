/* The element is the area that can be grabbed. It draws a line, and a knob on that line. */
.grip {
  position: absolute;
  z-index: 1;
  inset-inline: 0;
  height: 16px;
  translate: 0 50%;
  outline: none;
  cursor: ns-resize;
  touch-action: none;
  transition: bottom 0.12s;
}

.grip::before, .grip::after {
  content: "";
  position: absolute;
  inset: 1px 0 0;
  margin: auto;
}

.grip::before { height: 2px; background: var(--foreground); }

.grip::after {
  width: min(22px, 34cqi);
  height: 10px;
  box-sizing: border-box;
  border: 2px solid var(--foreground);
  border-radius: 5px;
  background: var(--card);
  transition: scale 0.12s;
}

.grip:hover::after, .grip:focus-visible::after, .held::after { scale: 1.3; }
.held::after { background: var(--foreground); }
.grip:focus-visible::after { outline: 2px solid var(--ring); outline-offset: 1px; }

/* A locked hour's boundary can't be grabbed, so it has a knob only to show the focus. */
.grip[aria-readonly="true"] { cursor: not-allowed; touch-action: auto; }
.grip[aria-readonly="true"]:not(:focus-visible)::after { display: none; }

/* When the two boundaries are close, each takes half the width, so that both can be grabbed. */
.crowded.lower { right: calc(50% + 1px); }
.crowded.upper { left: calc(50% + 1px); }

@media (pointer: coarse) {
  .grip { height: 26px; }
}
