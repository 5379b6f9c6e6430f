# Phones, Chat or Email

This page helps the supervisor of a help desk to divide one crew among phones, chat and email, hour
by hour. It shows how moving one person can turn a short wait into a long one, gives each plan a
score out of 100, and points to the move that would help most. It runs in the browser with no
server, and keeps your work there.

## Starting it

You need Stet, and Node 22.15 or later. Run this in the project's folder, and then open
http://127.0.0.1:8080.

    stet run --watch

Stet's pages are experimental, and this one has only been tried in Chromium.

## Planning a day

The page opens on **Plan the day**, with an example desk that scores 86.8. The board has a column for
each hour, which shows who is on each channel, and under that the waits and the email that's left.

1. Look at 13:00, whose phone wait says "Overloaded". Its panel explains that 74 calls are work for
   6.2 people, and only 6 are on the phones.
2. **Best single move** advises moving 1 person from email to phones at 13:00. Press **Make this
   move**. The phone wait becomes 4m 2s, and the score is 88.9.
3. In the panel, press **Chat → Phones**. The phone wait falls to 1m 5s, the chat wait rises from 5s
   to 1m 24s, and the score is 90.4.
4. Press **Keep improving**, which follows the advice until no move helps. It ends at 97.3.
5. Under **Compare plans**, type a name and press **Save plan**. Your plan is marked Best, above the
   example's two.

You can also drag a handle on the board up or down, to move the boundary between two channels. Keep
hold and sweep sideways to set several hours. Click an hour to see it in the panel, and press Undo to
take back a change. **Download CSV** gives you the plan as a spreadsheet.

To plan your own desk, open **Forecast and targets**. Choose the opening hours, and type each hour's
crew and arrivals, or paste them from a spreadsheet. Then set each channel's handling time, target,
weight and cover. Cover is the fewest people that the channel should keep.

## What is proved

These hold for every desk and plan that the page accepts. The proofs are about the figures, and don't
rule out a panic. [The finer rules](#the-finer-rules) define the terms that they use.

- **Each hour's assignments are whole people, and add up to those on duty,** after any drag, move,
  copy, change of crew or opening of a saved plan. A split is fitted to a crew by the rule below.
- **A person on the phones takes one call at a time.**
- **Phones or chat are overloaded exactly when they have customers, and at least as much work as
  their people can do.** An overloaded hour is given no wait. Any other hour's wait and share in time
  come from its own arrivals and people.
- **Every email is answered or carried forward,** whether it waited at opening or came in an open
  hour. Each hour starts with what the one before left. The notice of uncounted email gives exactly
  the number that's forecast for closed hours.
- **Each hour answers just the email that its people on email have time for.** It may finish one
  reply that was begun earlier, but can't use a later hour's time or an earlier one's idle time.
  Nobody on email is idle while email waits, and an hour with nobody on email answers none.
- **An email is in time exactly when its reply is finished by its deadline, and by closing.** The
  oldest is answered first.
- **In the score, hours count by their customers, and channels by their weights.** In each hour a
  channel earns the part of its target that it reaches, no more for beating it, and nothing if it's
  overloaded. The score is 100 exactly when every target is reached in every hour that has customers.
  A plan that serves every channel at least as well in every hour never scores less.
- **The day's score and shares in time are worked out exactly from its hours,** and only then rounded
  down to a millionth. So 9 emails in time out of 10 is 90%, however the hours divide them.
- **An hour's cover is as much of its requirements as its crew can supply,** in the order given below,
  and the hour is short of exactly the rest. It's neither below cover nor short exactly when every
  channel has its minimum, and none with Avoid overloads on is overloaded.
- **Advice is never for a locked hour, and never takes a channel below its cover, or further below
  it.** Every other move is allowed, and the page knows exactly whether any is ruled out.
- **The advised move raises the score to the figure that's given, and no allowed move of one person
  would raise it more.** It's in an open hour. A group is advised only if no one person helps, and
  then no allowed move of any number of people, between two channels in one hour, does better. If
  there's no advice, no such move helps.
- **After Restore cover, no open, unlocked hour is below cover, and advice keeps it so.** It changes
  only the hours that were below cover, and moves as few people as any way could. It takes those who
  are above cover on email first, then chat, then phones.
- **No arrow key, drag, move, copy, Restore cover or opening of a plan changes a locked hour, or any
  lock.** Editing the forecast or settings changes an hour's split only if its crew changes, and then
  does so even if it's locked.
- **A copy fits the split to each unlocked hour after it, up to and including the last one chosen.**
  A small crew on the way doesn't affect the hours after it. The copy changes no other hour,
  forecast, setting or saved plan, and counts exactly the hours that it changed.
- **A sweep changes no hour that it didn't cross.** The unlocked ones that a quick pointer jumps over
  are set along a straight line, as far as their crews allow.
- **The check of a paste's Hour column accepts no hour for another hour's row,** and names the first
  row that doesn't match.
- **From any cell of the forecast, the figure that's found for Tab is the next in reading order, and
  for Shift+Tab the one before.** There's none only past the last or the first. An arrow from an
  entry never finds Hour or Work.
- **Only saving, deleting, Undo and Redo change the saved plans, and no two get the same name.**
  Saving or deleting touches only the plan of that name. Opening one changes only the board's
  unlocked hours, which get its splits, fitted to the crew.
- **Each saved plan is compared under its own name, with the figures that it would have if it were
  opened,** including its hours below cover. The board is listed as unsaved exactly when no saved
  plan, fitted to the crew, matches it in every open hour, locked or not. "Best" marks those with the
  top score, unless all tie.

## What is only tested

Everything else is only tested, including these parts of the rules above.

- The queueing formulas match the textbook's Erlang C figures, and a plain sum over every length of
  queue, up to 100 people and 99.9% of their capacity. Waits are finite, and never grow when a person
  is added.
- The figures that the page draws, and those in the CSV, match answers that were worked out
  separately. One test follows the five steps above.
- Each button, key, pointer, setting and paste reaches the right rule, hour and field, or is refused
  with its message. Touch was only emulated, with no on-screen keyboard.
- The advice breaks ties as it should, and Keep improving restores cover first. A score that's shown
  before a copy or Restore cover is the one that you get.
- Undo, Redo, storage and second tabs keep your work, and locks stay on through an edit. Plans are
  listed best first, and names that differ only in case count as one.
- A forecast cell stays under the pointer when it's pressed. So do the move buttons, in windows from
  320 to 1400 pixels wide.
- Drawn days are scored and advised on without a panic. On the largest desk, the advice and a copy to
  the whole day each take under a second, and Stop stops Keep improving.

## The finer rules

### Waits and the score

- Each hour of phones and chat is taken by itself, in a steady state, and nobody hangs up. Chats are
  spread evenly among people, and each extra one that a person holds adds a set percentage to the
  length of them all. With one chat at a time, that's Erlang C.
- Email's deadlines go by whole hours, and the hour in which an email arrives is the first of those
  that its target allows.
- What's forecast for closed hours is kept, but doesn't count.
- Scores and percentages are shown rounded down, so that a near miss doesn't look like a hit. Before
  that, the share in time of phones or chat is taken to the nearest millionth, which is how they can
  meet a target of 100%.

### The board

- A **split** is an hour's people on phones, chat and email. When it's **fitted** to another crew,
  email takes the difference, then chat, then phones. That happens when you change a crew, copy a
  split, or open or compare a saved plan.
- A sweep sets only hours that are in sight, and Escape calls off a drag. On a handle, Up and Down
  move the boundary, and Left and Right go to another hour.
- A click or a tap in a column shows its hour, as do the focus on a handle, Enter on a time, and a
  move or a copy from that hour. A swipe that scrolls doesn't. Tab stops only at the shown hour's
  handles, so that it reaches that hour's panel.
- The panel's six move buttons hold still, so pressing one place again repeats the move. Make this
  move follows the latest advice.
- The padlock under a time **locks** that hour, and the lock holds even while the hour is closed. A
  sweep can't start there, but passes over it. You can copy from a locked hour.

### Cover and advice

- Each channel has a **minimum** of 0 to 100 people in every open hour, even one without customers.
  On phones and chat, **Avoid overloads** raises that requirement to the fewest people who wouldn't
  be overloaded, if that's more. The example has minimums of 0 and both switches on.
- A crew that's too small goes first to the minimums, in the order phones, chat, email, and then to
  the switches, phones before chat, even if an overload remains. The board says how many people such
  an hour is **short**.
- An hour is **below cover** when any channel has fewer people than its cover, and the board marks
  it. You may go below cover by hand, by a copy or by opening a plan. Cover plays no part in the
  waits, the score, the ranking or the CSV.
- **Restore cover** is offered whenever an unlocked hour is below cover, with the score that it would
  give, which may be lower. Keep improving is offered then too, and does it first.
- Of equal moves, the advice is for the earliest hour, then the first of these directions, and then
  the smallest group: email to phones, email to chat, chat to phones, chat to email, phones to chat,
  phones to email.
- If no allowed move helps, and cover or locks rule out any move, the page says that advice keeps
  within them.
- Stop, Escape, any other change, or opening the other screen stops Keep improving.

### Copying a split

- **Copy this split** is in the panel of every open hour but the last. Its Last hour starts at the
  next hour. It goes back to that when the panel shows another hour, while the chosen hour is closed,
  and when you come back from Forecast and targets.
- The score that the copy would give, which may be lower, is shown beforehand. That score follows a
  drag, so Copy keeps a drag that's still held, as a step of its own.
- Copy is disabled when it would change nothing. After a copy, the page says how many hours changed.

### The forecast

- Click a cell to select it, and drag or hold Shift with the arrows to select a block. Typing begins
  an entry, and a double click, a tap, Enter or F2 opens the old figure to edit. A cell that's partly
  out of sight is scrolled into sight when you press it or the keys reach it.
- Tab, Shift+Tab and the arrows keep an open entry and select the next figure that way, unless the
  entry is refused. An arrow stays where there's no figure beyond. In an entry that you opened to
  edit, Left and Right move the caret instead.
- Tab and Shift+Tab leave the forecast only past its last or first figure, or straight after an
  Escape that was pressed with no entry open. Escape in an entry drops it without a message.
- A paste that covers the Hour column has to give each row's own hour, written as 09:00, 9:00 or 9.
  Any other spelling, a blank or a row of headings is refused.
- A refused figure or paste gets a message at the top of the window, however the entry is left. It
  names the hour, the column and the numbers that are allowed. For a paste, that's its first bad
  figure, or where it began if it doesn't fit. A figure that's typed on Hour or Work, one that's
  pasted on Work, and an entry whose hour another tab closes get a message that says why.
- A message stays for ten seconds, on either screen, unless you press its ×. One about an entry goes
  sooner if that cell is changed, or is refused again. It may lie over cells, but a press goes
  through it.

### Saved plans and your work

- Saving under a name that's taken replaces that plan.
- While any open hour is locked, Compare plans says that locked hours are kept. "Fitted to this crew"
  goes by a plan's unlocked hours. If you open a plan that differs only in locked hours, the page
  says that nothing changed.
- Locks and cover settings belong to your work, and to no saved plan. Like the rest of it, they
  survive a reload, reach other tabs and can be undone. Restore the example resets them. Work that
  was saved before there were any opens with minimums of 0, both switches off and nothing locked.
- Undo takes back the last 200 changes since the page was opened, or since another tab changed the
  work. A sweep, a paste, a copy, Restore cover and a run of Keep improving are one change each.
  Open, Replace plan, Delete and Restore the example rely on Undo, and don't ask first.
- Saved work is checked each time that it's read. It's set aside for the example, with a warning, if
  a number is out of range, the board's assignments don't add up, its phones take several calls at
  once, or two plans have one name. The first change ends the warning, which leaves a gap until the
  screen is changed.

## Limits

- A day lies between one midnight and the next. An hour has up to 100 people, and 9,999 arrivals on
  each channel. Each channel has one handling time for the day.
- Callers from an overloaded hour don't spill into the next, so after 200 calls for 8 people, a quiet
  hour shows a wait of a second. Just short of an overload, the wait may be longer than one hour
  could build up, such as 58 minutes for 95 calls.
- The time of those on email is pooled. So two people answer a two-hour email within the hour, which
  flatters a desk with few, long emails.
- The notice of uncounted email stays even once you've added those emails to "Waiting at opening".
- Keep improving gives a good plan, but not always the best one. A move's gain may be too small to
  show, as in 19.6 → 19.6.
- Advice goes by the score alone, so it may overload or empty a channel that has no cover. It shows
  that first, but Keep improving doesn't stop to ask. With both switches off and 2 fewer on duty in
  each of the example's hours, it empties the phones at 11:00, though they weigh most.
- A crew's old split isn't remembered, even in a locked hour. Typing 1 for a crew of 16, and then 16
  again, leaves 15 on email, and only Undo or a saved plan brings the split back.
- A board that differs from a saved plan only in closed hours is listed as that plan, so its changes
  look saved.
- Work that couldn't be read stays in the browser, but the page has no way to fetch it.
- A paste that starts to the right of the Hour column goes by position alone.
- A touch on a handle is a drag, even if you meant to scroll, so start a swipe away from the handles.
  A phone may also scroll the forecast to make room for its keyboard.

These faults are known, and remain.

- While Keep improving runs, a click on Copy may be lost. Press Stop first.
- A tap leaves the caret after the old figure, so typing 40 on 38 gives 3840.
- Ctrl+Z in a setting changes only its text, until the field is left.
- A target's time is shown rounded, so 629 seconds reads "within 10m".
- Forecast and targets is slightly too wide for a window of 320 pixels.
- The message after a copy can cover Copy, at the foot of the window.

## The code

    stet prove             # proves the claims
    stet test              # runs the tests, which need Chromium
    stet test --scripts    # also runs the scripts in test/, which need Python 3.10 or later
    stet release           # writes the site to site/dist

In site/src/, rules/ has the rules and their claims, planner.stet has the state, and views/ draws it.
rules/scoring.stet and rules/proofs/ define the score and the allowed moves a second time, for the
claims alone. Keep them, the other spec functions and the tests' plain models apart from the code
that they check.

| To change | Start in |
|-|-|
| The forecast's columns | rules/columns.stet |
| What a key does in the forecast | views/forecast_keys.stet |
| The forecast's pasting, refusals or scrolling | views/forecast_paste.stet, forecast_checks.stet or forecast_focus.stet |
| Which hour a press shows | views/shown_hour.stet |
| The advice's height, or anything else above the move buttons | views/hold_still.stet and hold_still.css |
| How the tests open, work and read the page | views/screen.tests, and for the scripts test/chromium.py |

Both tables are extra/data_table, and the forecast is its grid. The grid has no way to check a paste
or to report a refusal, so views/forecast.stet lets its helpers hear each event before the grid does.
The page also uses Stet's look, icons, tabs, dialog, toasts, tooltips, shortcuts and extra/undo. It
leaves out these parts:

- widgets/toasts doesn't show the forecast's refusals. A plain toast can't be renewed or withdrawn, so
  each Enter on a bad figure would add another, and on a phone they'd take presses meant for cells.
- extra/panes' divider reports movement along one axis, and a boundary here is swept across hours too.
- widgets/range_slider has one track for its two thumbs, so it can't sweep either. For the opening
  hours, two selects name the exact times, and make each change one step for Undo.
- widgets/menus and widgets/combobox are for options that need markup or a search. A copy's last hour
  is one of a few plain times, so it's the browser's select, which a phone shows in its own picker.
- The figures under the board aren't a data table, since they're part of its chart and have to line up
  with its columns.
