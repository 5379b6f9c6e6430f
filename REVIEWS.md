# Reviews

## 2027-01-09, of abfe8c7

I drove the built page in Chromium, by mouse, keys and emulated touch. On 223 drawn desks, I compared
its splits, scores, shares in time, email, cover, advice, copies and Undo with a model written
separately, and found no wrong figure. I also tried odd pastes, entries and plan names, double clicks,
a second tab, damaged saved work, and Keep improving on 24 hours of 100 people (at most 11 s).

### Bugs, worst first

Each starts afresh from the example. A split is written phones/chat/email.

1. **On a phone, scrolling to the panel changes its hour, so Copy copies the wrong one.**
   - Input: at 390 by 800, with touch, tap 12:00. Swipe up to reach the panel, with the finger
     starting on 14:00's "Emails left", well away from any handle. Scroll on to Copy, and tap it.
   - Right: the panel is still on 12:00, so 13:00 becomes 8/4/2 and the score is 90.4, as in the
     ticket's first case. A scroll doesn't choose an hour, and the ticket asks that this work by touch.
     The board fills three quarters of that screen, so it's where a swipe will usually start.
   - Seen: the page scrolls, and the panel goes to 14:00, as its title says. Copy makes 15:00 9/4/4,
     and the score is 86.7. Swiping the board sideways changes the hour too.
2. **A forecast figure that's refused is dropped without a word if the next click is Plan the day.**
   - Input: on Forecast and targets, click 08:00's Calls, type `1,200` or `12.5`, and click Plan the day.
   - Right: the page says that it wasn't kept, as it does after a click on another cell, and as it does
     for a bad setting that's left in this same way. A valid figure is kept by that click, so she has
     no reason to doubt this one.
   - Seen: no message, then or on going back. The plan is scored on the old 38 calls, at 86.8.
3. **While Keep improving runs, a click on Copy often does nothing.**
   - Input: press Keep improving. While it runs, click Copy with the mouse, holding the button for
     0.1 s, as in an ordinary click.
   - Right: it copies, and Keep improving stops, as the ticket and README.md say.
   - Seen: in 11 of 18 clicks on an enabled Copy, there was no copy and no message, and Keep improving
     ran on. With 40 on duty, 250 calls, 100 chats and 80 emails in each hour, it was 4 of 4.
4. **A second click on a move button can take back the first.**
   - Input: at 1400 by 900, show 10:00, which is 8/3/5. Click a little below the middle of
     Chat → Phones. A second later, click again without moving the mouse.
   - Right: 10/1/5, since she asked for the same move twice.
   - Seen: 9/2/5, and then 8/3/5 again. The buttons slide up after the first click, and Phones → Chat
     comes under the pointer. From the very middle of the button, the second click does nothing.

### For the owner to decide

README.md names these limits, and each behaves as it says. They could still hurt a user.

- **A mistyped crew wipes out a split, even a locked one.** Lock 10:00, enter 1 on duty, and then 16
  again. Its 8/3/5 is now 1/0/15.
- **Changes in closed hours look saved, and can be lost.** Save a plan, change 18:00 and close at 16:00.
  No unsaved plan is listed. Open another plan and then this one, and the change to 18:00 is gone.
- **A block with its hours, pasted one column too far right, goes in.** The hours 8 and 9 become crews
  of 8 and 9, and every other figure lands in the next column.
- **An overload leaves no callers for the next hour.** With 200 calls at 10:00 and 10 at 11:00, the
  wait at 11:00 is "<1s".
- **Email that's left at closing is missed, though its deadline is hours away.** With a target of 24
  hours and 100 emails at 19:00, the day shows "79% within 24h".
- **Without cover, Keep improving may empty the phones.** With both switches off and 2 fewer on duty in
  each hour, it does so at 11:00, 17:00 and 19:00. Work from before cover opens with them off.
- **One bad number in saved work sets all of it aside,** saved plans included, and the page can't
  fetch it back. I only got there by editing the browser's storage.

## 2027-01-09, of 0cf223d

The code is the same as in the review above, so its four bugs are still open. I looked elsewhere, in
Chromium, by mouse, keys, emulated touch and the browser's own clipboard.

- On 100 drawn desks, with extreme settings and loads at the edge of an overload, I compared the waits,
  the panel's ladders, "The target takes", the length of a juggled chat, the downloaded CSV, and the
  scores, shares, overloads and email left in Compare plans with a separate model. None was wrong.
- 1,440 random clicks, drags and keys gave no panic. After each run of 90, Undo went all the way back
  to the example, and Redo all the way forward.
- No work was lost by a frozen tab, by coming Back to the page, or by saving in one tab while another
  ran Keep improving. Full storage gives a warning, and a double click on Delete deletes one plan.
- All of 42 saved plans can be reached on a phone. Keep improving took at most 13 s on 24 hours of
  100 people, starting with everyone on one channel, and 11 s with 40 saved plans.

### Bugs, worst first

Each starts afresh from the example, on Forecast and targets. Both leave the day planned on a figure
that she thinks she has changed, as the last review's second bug does, but without leaving the screen.

1. **By touch, a refused forecast figure is dropped without a word when the next cell is tapped.**
   - Input: at 390 by 800, with touch, tap 08:00's On duty, type `12`, and tap 09:00's On duty. A tap
     leaves the caret after the old 10, so the entry is 1012. Erasing 08:00's Calls and typing `12.5`
     does the same.
   - Right: the page says "“1012” wasn't kept.", as it does when the next cell is clicked with a mouse.
     Tapping from cell to cell is the usual way to fill in the forecast on a phone, and it does keep a
     valid figure.
   - Seen: 08:00 goes back to 10, and 09:00 opens for editing. The message is removed 8 ms after it's
     added, too soon to be read.
2. **On the owner's laptop, the message that a figure or a paste was refused is out of sight.**
   - Input: at 1366 by 650, open from 07:00 to 22:00, as in her ticket about clicks. Click 10:00's
     Calls, and paste the three lines `120`, `130.5` and `110`. Or type `120.5` there, click 11:00's
     Calls, type `130` and press Enter.
   - Right: she can see that it was refused, and why, as she can for a paste with the wrong hours, or
     for a bad setting.
   - Seen: nothing in the window says so. The message is under the last row, 107 pixels below the
     window, and the page doesn't scroll. With the example's own hours, it starts on the window's last
     pixel. After the typing, 10:00 has its old 88 calls, and entering 130 has removed the message, so
     scrolling down doesn't find it either.

### For the owner to decide

These could be meant, but could hurt a user. README.md names only the last two.

- **Tab can take a forecast figure into the settings.** Click 08:00's On duty, type 12, press Tab twice
  to skip Calls, and enter 20 for Chats. The second Tab leaves the grid, so "A call takes" becomes 20
  seconds, and the score is 98.6.
- **An arrow key doesn't end a typed entry, as it does in a spreadsheet.** Click 08:00's Calls, type 50,
  press Down, and enter 60. Then 08:00 has 5060 calls, and 09:00 still has 64.
- **On a phone, a scroll that starts near a handle changes the plan.** Swipe up 200 pixels from 12
  pixels below 12:00's lower handle. The page stays still, and 8/4/2 becomes 14/0/0.
- **Ctrl+Z in a setting changes only its text until the field is left.** Enter 400 in "A call takes",
  and press Ctrl+Z. It shows 300, but a reload brings back 400.
- **Any change in another tab makes a Delete final.** Delete "Fixed teams", and lock an hour in a newly
  opened tab. Neither tab can bring the plan back, though the first still says "Undo brings it back."
- **Pooled time meets an email target that nobody could.** Open 08:00 alone, with one email, none
  waiting, 7200 seconds for each and a target of 1 hour. The page shows "100% within 1h".
