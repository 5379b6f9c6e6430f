@import "stet/look";

@palette { color: #2f62d6; gray: warm; buttons: ink }

:root { --radius: 8px; }

:root, body { background: var(--sidebar); }

/* Anything about one channel takes its colors from here. Amber and red are kept for trouble. */
[data-channel] {
  --channel-soft: light-dark(
    color-mix(in oklab, var(--channel) 42%, #fff),
    color-mix(in oklab, var(--channel) 52%, #10131a)
  );
}

[data-channel="phones"] { --channel: light-dark(#2f62d6, #7aa5ff); }
[data-channel="chat"] { --channel: light-dark(#0b8573, #45cdb5); }
[data-channel="email"] { --channel: light-dark(#9350c2, #cf9cf2); }

.page {
  display: grid;
  grid-template-columns: minmax(0, 1fr);
  gap: 1rem;
  max-width: 90rem;
  margin-inline: auto;
  padding: 1rem clamp(0.6rem, 2vw, 1.5rem) 3rem;
}

.masthead {
  display: flex;
  flex-wrap: wrap;
  align-items: center;
  gap: 0.75rem 1.5rem;
}

.masthead hgroup { margin-right: auto; }
.masthead h1 { font-size: 1.55rem; letter-spacing: -0.02em; }
.masthead h1 span { color: var(--channel); }

.panel {
  display: grid;
  grid-template-columns: minmax(0, 1fr);
  align-content: start;
  gap: 0.75rem;
  padding: 1rem;
  border: 1px solid var(--border);
  border-radius: 12px;
  background: var(--card);
}

.panel p { margin: 0; }
.panel h2 { font-size: 1rem; }

.panel-heading {
  display: flex;
  flex-wrap: wrap;
  align-items: baseline;
  justify-content: space-between;
  gap: 0.15rem 1rem;
}

.panel-heading p { color: var(--muted-foreground); font-size: 0.82rem; }

.panel tr:not(:hover) { --row-background: var(--card); }

/* With less padding, the headings over the plans' figures fit columns that a tablet has room for. */
.saved-plans thead th:nth-child(n + 3) { padding-inline-start: 0; }

/* This keeps the grid's cursor off the text in its first column. */
.panel [role="grid"] tr > :is(td, th):first-child { padding-inline: 0.4rem 0; }

/* The grid scrolls a pressed cell's whole row into view, which would move the cell sideways in a
   narrow window. A row that overhangs both edges is left where it is. */
.panel [role="grid"] tr { scroll-margin-inline: 100vw; }

/* The grid's own line never wraps, so that it can't change the page's length and move the cells. */
.panel .grid-news { overflow: hidden; white-space: nowrap; text-overflow: ellipsis; }

/* The grid never saw that paste, so its line is about an earlier one. */
.paste-refused .grid-news { visibility: hidden; }

/* Cells that scroll sideways stay out of the page's margin, where a refusal has its button. */
@media (width < 36rem) {
  .panel .data-grid { margin-left: -2px; padding-left: 2px; }
}

@media (prefers-reduced-motion: reduce) {
  * { transition: none !important; }
}
