/* The styles that hold the move buttons still, from the top of the page down. hold_still.stet says
   which tests guard them. The board and the ladders need nothing here, since they have heights of
   their own.

   The heights were measured in Chromium, and rounded up. To measure one again, turn off its
   `contain` and `min-height`, and read the box's height at the narrowest window that it's for. */

/* The warning about unreadable work. */
.spent { visibility: hidden; }

/* The score's tiles never wrap. A narrow one has a second line for its figure and for its note,
   whatever they say. */
:global(.tile) { container-type: inline-size; }
:global(.tile > *) { white-space: nowrap; }

@container (width < 11.5em) {
  :global(.tile .figure b) { display: block; }
  :global(.tile .note) { height: 2lh; white-space: normal; }
}

/* Restore cover has room for two lines of 1.17rem, and 0.83rem of padding and border. In a narrow
   window each line may wrap beside the button, which makes four. */
:global(.restore-cover) { contain: size; min-height: 3.25rem; }

@media (width < 26rem) {
  :global(.restore-cover) { min-height: 5.75rem; }
}

/* The advice has room for its tallest form, and scrolls if it ever needs more. Each sum begins with
   4.88rem, for the padding, the border, the heading and the gaps between four parts.

   If you add a line to the advice, add its height to all three. A line of text is 1.25rem, or 1.43rem
   on a touch screen, and a line of the effects is 1.32rem. A new paragraph adds a gap of 0.5rem.

   With a mouse, the tallest is a move whose instruction takes two lines:
   4.88 + 2.5 + 5.16 for the four effects + 2 for the buttons = 14.54 */
:global(.suggestion) { contain: size; min-height: 14.6rem; overflow-y: auto; }

/* A touch screen has larger words and buttons. The tallest is "No single move helps" in six lines,
   with Keep improving: 4.88 + 8.58 + 2.75 = 16.21 */
@media (pointer: coarse) {
  :global(.suggestion) { min-height: 16.3rem; }
}

/* In a narrow window a move's buttons take two rows. On a touch screen that's 320 pixels wide:
   4.88 + 2.86 for the instruction + 5.16 + 6 = 18.9 */
@media (width < 24rem) {
  :global(.suggestion) { min-height: 19rem; }
}

/* In the hour's panel, whatever a move can change is kept from wrapping, and shrinks to fit if it
   must. The length of a juggled chat keeps its line during an overload, when there's none to give. */
:global(.hour-panel :is(.staffing, .cover, .sum, .juggled)) { white-space: nowrap; }
:global(.hour-panel :is(.staffing, .moves)) { container-type: inline-size; }
:global(.hour-panel .staffing li) { font-size: min(0.82rem, 4.4cqi); }
:global(.hour-panel .moves button) { font-size: min(0.76rem, 4cqi); }
:global(.hour-panel .juggled) { display: block; height: 1lh; }

/* The browser scrolls to follow what's at the top of the window. That has to be a whole panel, and
   not a band or a bar that a move shifts. */
:global(.plan-screen .column > * > *) { overflow-anchor: none; }

/* It's placed from the top of the page, so nothing round it may be positioned. */
.scroll-holder { position: absolute; width: 1px; height: 100dvh; visibility: hidden; }

/* This keeps the buttons, and the forecast's cells, from moving sideways when a change makes the
   scroll bar come or go. */
:global(:root) { scrollbar-gutter: stable; }
