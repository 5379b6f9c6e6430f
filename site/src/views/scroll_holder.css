/* It's placed from the top of the page, so nothing round it may be positioned. */
.scroll-holder { position: absolute; width: 1px; height: 100dvh; visibility: hidden; }
