# Phones, Chat or Email

A planner for a help desk with one crew and three kinds of customer. It divides the crew among
phones, chat and email hour by hour, and shows how moving one person can turn a short wait into a
long one. It runs in the browser with no server, and keeps your work there.

It's written in Stet, whose pages are experimental. It has only been tried in Chromium.

    stet run --watch       # serves it at http://127.0.0.1:8080
    stet prove             # proves the claims
    stet test              # runs the tests, which need Node 22.15 or later and Chromium
    stet test --scripts    # also runs the scripts in test/, which need Python 3.10 or later
    stet release           # writes the site to site/dist

## Using it

It opens on an example desk.

- **Forecast and targets** takes the opening hours, each hour's crew and arrivals, and each channel's
  handling time, target, weight and cover. A block can be pasted from a spreadsheet. One that covers
  the Hour column goes in only if each pasted hour is that of the row that it lands on.
- Click or tap a cell of the forecast to select it, and double-click to edit it. A tap opens it for
  editing too. Drag, or hold Shift with the arrows, to select a block.
- In the forecast, Tab selects the next figure, going from Emails to the next hour's On duty, and
  Shift+Tab the one before. They keep any open entry first, and leave it open if it's refused. They
  leave the forecast only past its last or first figure, or straight after an Escape that was pressed
  with no entry open.
- In an entry that you began by typing, each arrow key keeps the figure and selects the next one that
  way, or stays where there's none. In one that you opened to edit, by a double click, a tap, Enter or
  F2, Left and Right move the caret instead. A refused figure leaves the entry open.
- **Plan the day** has a column for each hour. Drag a handle up or down to move a boundary, and sweep
  sideways to set several of the hours in sight. The arrow keys work too, and Escape calls off a drag.
- Click an hour to see how many people are on each channel, their cover, its waits with more or fewer
  of them, and what each move there is worth. The Tab key stops only at the shown hour's handles, so
  it reaches that hour's panel. Left and Right on a handle, or Enter on a time, show another hour.
- A tap anywhere in a column shows its hour. A swipe that scrolls the page or the board leaves the
  panel's hour, and its Last hour, alone.
- A move leaves the panel's move buttons where they were, so pressing one place again repeats it, for
  as long as there's someone to move. Make this move isn't one of them, and follows the latest advice.
- **Best single move** names the move of one person that raises the score most. If none helps, it
  names the best group of any size, from one channel to another in one hour. **Keep improving** makes
  such moves until none helps, which gives a good plan but not always the best one.
- **Compare plans** saves plans and ranks them.

### Refused figures

- However an entry is left, a figure or a paste that's refused gets a message at the top of the window.
  It names the hour and the column, and the whole numbers that are allowed. For a paste, that's its
  first bad figure, or where it began if it doesn't fit. Escape drops an entry without a message.
- So does a figure that's typed on Hour or Work, one that's pasted on Work, and an entry whose hour
  another tab closes. Those messages say why instead.
- A message stays for ten seconds, on either screen, unless you press its ×. One about an entry goes
  sooner if that cell is changed, or is refused again, which brings a new message.
- A message may lie over cells, but doesn't move them, and a press goes through it. Its × is in the
  page's margin.

### Copying a split

- **Copy this split**, in the hour's panel, gives the shown hour's split to the hours after it, up to
  and including the later open hour that you choose. The day's last open hour doesn't offer it.
- The choice starts at the next hour. It goes back to that when the panel shows another hour, while
  the chosen hour is closed, and when you come back from Forecast and targets.
- An hour with another crew gets the split fitted to it: email takes the difference, then chat, then
  phones. Each is fitted from the shown hour, so a small crew on the way doesn't affect those after it.
- A copy passes over locked hours. You can copy from one, since that doesn't change it.
- The score that the copy would give is shown beforehand, and Copy is disabled when it would change
  nothing. That score follows a drag, so Copy keeps a drag that's still held, as a step of its own.
- A copy is a change by hand, so it may lower the score or go below cover, and it stops Keep improving.
  It's one step for Undo. The page then says how many hours changed, and the panel stays on its hour.

### Cover

- Each channel has a **minimum** of 0 to 100 people in every open hour, even one without customers.
  On phones and chat, **Avoid overloads** raises an hour's requirement to the fewest people who
  wouldn't be overloaded, if that's more. The example has minimums of 0 and both switches on.
- An hour's **cover** is what its crew can supply of these requirements. A crew that's too small goes
  first to the minimums, in the order phones, chat, email, and then to the switches, phones before
  chat, even if an overload remains. The board says how many people such an hour is **short**.
- An hour is **below cover** when any channel has fewer people than its cover. The board marks it, and
  Compare plans counts such hours. You may still go below cover by hand. Changing these settings moves
  nobody, and cover plays no part in the score, the ranking or the CSV.
- Advice considers only moves in unlocked hours that leave the giving channel with at least its cover.
  If none of those helps, and cover or locks rule out any move, helpful or not, the page says that
  advice keeps within them.
- **Restore cover** is offered under the board whenever an unlocked hour is below cover. In all such
  hours it brings each channel up to its cover, moving as few people as it can. It takes those who are
  above cover on email first, then chat, then phones. It shows the new score beforehand, which may be
  lower. Keep improving is offered then too, and restores cover first. Each is one step for Undo.

### Locks

- The padlock under an hour's time **locks** or unlocks it. Handles, keys, move buttons, copies,
  advice and Restore cover leave a locked hour alone. A sweep can't start there, but passes over it,
  and sets the other hours as it would have.
- A change of crew still refits a locked hour, and it stays locked. A lock outlasts closing and
  reopening its hour.
- Opening a saved plan keeps the board's locked hours, even closed ones, and takes the rest from the
  plan, without restoring cover. Compare plans shows each plan as it would open, and says so while any
  open hour is locked. A board that differs from every saved plan in an open hour, even a locked one,
  is listed as unsaved.
- Locks and cover settings belong to your work, and to no saved plan. They survive a reload, reach
  other tabs and can be undone, and Restore the example resets them. Work that was saved before there
  were any opens with minimums of 0, both switches off and nothing locked.

## The rules that it keeps

These are proved, for every desk and plan that the page accepts. The proofs are about the figures, and
don't rule out a panic. The rest of the page is only tested: what it draws, the CSV, Undo and Redo,
and which rule and hours a button, key or pointer picks.

- **Each hour's assignments are whole people, and add up to those on duty,** after any drag, move,
  copy, change of crew or opening of a saved plan. A smaller crew comes out of email, then chat, then
  phones.
- **A person on the phones takes one call at a time.** Nothing on the page can change that.
- **Phones or chat are overloaded exactly when they have customers, and at least as much work as
  their people can do.** An overloaded hour is given no wait. Any other hour's wait and share in time
  come from its own arrivals and people, by formulas that are only tested.
- **Every email is answered or carried forward,** whether it waited at opening or came in an open
  hour. Each hour starts with what the one before left. The notice of uncounted email gives exactly
  the number that's forecast for closed hours.
- **Each hour answers just the email that its own people on email have time for.** It may finish one
  reply that was begun earlier, but can't use a later hour's time or an earlier one's idle time. Nobody
  on email is idle while email waits, and an hour with nobody on email answers none.
- **An email counts as in time exactly when its reply is finished by its deadline,** and by closing.
  The oldest is answered first, and deadlines go by whole hours.
- **In the score, hours count by their customers, and channels by their weights.** It's 100 exactly
  when every channel reaches its target in every hour that has customers. A channel earns nothing for
  an hour when it's overloaded, and a plan that serves every channel at least as well in every hour
  never scores less.
- **The day's score and shares in time are worked out exactly from its hours,** and only then rounded
  down to a millionth. So 9 emails in time out of 10 is 90%, however the hours divide them.
- **An hour's cover is as much of its requirements as its crew can supply,** in the order given under
  Cover, and the hour is short of exactly the rest. It's neither below cover nor short exactly when
  every channel has its minimum, and none with Avoid overloads on is overloaded.
- **Advice never takes a channel below its cover, or further below it, and is never for a locked
  hour.** Every other move is allowed. The page knows exactly whether cover or locks rule out any move
  in an open hour.
- **The advised move raises the score, to the figure that's given, and no allowed move of one person
  would raise it more.** The gain may be too small to show, as in 19.6 → 19.6. The move is in an open
  hour, and is for a group only if no one person helps.
- **If there's no advice, no allowed move of any number of people between two channels in one hour
  raises the score. If a group is advised, no such move raises it more.** Which of two equal moves is
  advised is only tested.
- **After Restore cover, no open, unlocked hour is below cover, and advice keeps it so.** It changes
  only the hours that were below cover, moves as few people as any way could, and takes them from
  email, then chat, then phones. That Keep improving does it first is only tested.
- **No arrow key, drag, move, copy, Restore cover or opening of a plan changes a locked hour, or any
  lock.** Editing the forecast or settings changes an hour's split only if its crew changes, and then
  does so even if it's locked. That the locks stay on through such an edit is only tested.
- **A copy gives the split to each unlocked hour up to the last one chosen, fitted to that hour's
  crew.** It changes no other hour, forecast, setting or saved plan, and counts exactly the hours that
  it changed. That the score shown beforehand is the one you get is only tested.
- **A sweep changes no hour that it didn't cross.** The unlocked ones that a quick pointer jumps over
  are set along a straight line, as far as their crews allow.
- **When a paste covers the Hour column, no hour is accepted for another hour's row,** and the first
  row that doesn't match is the one that's named. Only that check is proved. Which spellings it
  accepts, and the rest of pasting, are only tested.
- **From any cell of the forecast, the figure that's found for Tab is the next in reading order, and
  for Shift+Tab the one before.** There's none only past the last or the first. An arrow from an entry
  never finds Hour or Work. Which way it goes, and that the keys select what's found, are only tested.
- **Saving or deleting a plan leaves the board, and every plan of another name, as they were.** Opening
  one puts it in the board's unlocked hours, fitted to the crew, and changes no saved plan, forecast or
  setting. Only saving, deleting, Undo and Redo change the saved plans, and no two get the same name.
  Which spellings count as one name is only tested.
- **Each saved plan is compared under its own name, with the figures that it would have if it were
  opened,** including its hours below cover. The board is listed as unsaved exactly when no saved plan,
  fitted to the crew, matches it in every open hour, locked or not. "Best" marks those with the top
  score, unless all tie. The order of the rows is only tested.

Saved work is checked each time that it's read. It's set aside for the example, with a warning, if a
number is out of range, the board's assignments don't add up, its phones take several calls at once,
or two plans have one name.

These are only tested.

- Phone waits and shares in time match the textbook's Erlang C figures, and the closed formula for
  every crew from 1 to 100.
- The wait, the share in time and the length of a call or chat match a plain sum over every length of
  queue, for drawn settings, up to 100 people and up to 99.9% of their capacity. Waits are finite, and
  never grow when a person is added.
- Cover settings and locks change no wait, no score and nothing in the CSV, and work that was saved
  before there were any still opens.
- Drawn days can be scored and advised on without a panic, and the largest day can be scored.
- On the largest desk, the advice comes within a second of a change, with or without cover, a copy to
  the whole day takes under a second, and Stop stops Keep improving.
- Each setting changes the field that it's named for, and an edit of the forecast changes only its own
  cells, even if Undo or another tab has changed that hour meanwhile.
- A click or tap on a forecast cell that's wholly in sight selects that cell alone, and moves neither
  it nor the page. A figure that's then typed or pasted, or Delete, changes only that cell. The cell
  that the keys reach is brought into sight.
- A refused figure or paste gets its message, in a laptop's window and a phone's, however the entry is
  left. Touch was only emulated, with no on-screen keyboard.
- Drawn runs of digits, arrows, Tab, Enter, F2 and Escape leave the same figures, entry and selected
  cell as a plain model, and leave the forecast just when it does.
- No move shifts a move button, in windows from 320 to 1400 pixels wide, however far they're scrolled.
- A swipe from any part of a column, other than a handle that can be dragged, chooses no hour.
- All that the page draws, and its dragging, mouse buttons, keys, touch, Undo, storage and second
  tabs. The tests read its figures back and compare them with answers that were worked out separately.

## Its limits, and where the brief is silent

- Each hour of phones and chat is taken by itself, in a steady state. Nobody hangs up, and callers
  from an overloaded hour don't spill into the next. None of them count as answered in time. So
  after 200 calls for 8 people, a quiet hour shows a wait of a second. Just short of an overload, the
  wait may be longer than one hour could build up: 58 minutes, for 95 calls.
- Work that exactly equals capacity is an overload, since it has no finite mean wait either.
- Arrivals and crews are by the hour, and each channel has one handling time for the day.
- Chats are spread evenly among people, and each extra one that a person holds adds a set percentage
  to the length of them all. With one chat at a time, that's Erlang C.
- Email is answered oldest first, from the pooled time of those on it. So two people answer a
  two-hour email within the hour, which flatters a desk with few, long emails. The hour in which an
  email arrives is the first of those that its target allows, and what's left at closing counts as
  missed.
- What's forecast for closed hours is kept, but doesn't count. If that includes email, a notice by the
  opening hours says how much. It stays even once those emails are added to "Waiting at opening".
- In each hour, a channel earns the part of its target that it reaches, and no more for beating it.
  Hours count by their customers, and channels by their weights. Scores and percentages are rounded
  down, so a near miss doesn't look like a hit. Before that, the share in time of phones or chat is
  taken to the nearest millionth, which is how they can meet a target of 100%.
- Within cover and locks, advice goes by the score alone, so it may overload or empty a channel that
  has no cover, whatever its weight. It shows that first, but Keep improving doesn't stop to ask. With
  both switches off and 2 fewer on duty in each of the example's hours, Keep improving empties the
  phones at 11:00, though they weigh most.
- Of equal moves, the advice is for the earliest hour, then the first of these directions, and then
  the smallest group: email to phones, email to chat, chat to phones, chat to email, phones to chat,
  phones to email.
- When the crew changes, email takes the difference, then chat, then phones. Saved plans are fitted
  in the same way to be compared, and stay as they were saved. Saving under a name that's taken
  replaces that plan.
- "Fitted to this crew" goes by a plan's unlocked hours, since the others aren't taken from it. A plan
  that differs from the board only in locked hours can be opened, and the page says that nothing
  changed.
- A crew's old split isn't remembered. Typing 1 for a crew of 16, and then 16 again, leaves 15 on
  email, and only Undo or a saved plan brings the split back. A lock doesn't prevent that.
- Undo is the safety net, so Open, Replace plan, Delete and Restore the example don't ask first. It
  takes back the last 200 changes since the page was opened, or since another tab changed the work.
- A board that differs from a saved plan only in closed hours is listed as that plan, so its changes
  look saved.
- Work that couldn't be read stays in the browser, but the page has no way to fetch it. The warning
  goes with the first change. It leaves a gap until the screen is changed, so that the cells and the
  move buttons don't move.
- A touch on a handle is a drag, even if you meant to scroll, so it shows that hour and may change its
  split. Undo takes the change back. To scroll, start away from the handles.
- A cell that's partly out of sight is scrolled into sight when it's pressed. A phone may also scroll
  to make room for its keyboard.
- A pasted hour has to be written as 09:00, 9:00 or 9. Any other spelling, such as 09, 9am or 09:00:00,
  doesn't match, and nor does a blank or a row of headings. A paste that starts to the right of the
  Hour column goes by position alone.
- A day lies between one midnight and the next. An hour has up to 100 people, and 9,999 arrivals on
  each channel.

## The code

site/src/rules/ has the rules and their claims, with no page in them. planner.stet has the state, and
views/ draws it. rules/scoring.stet defines the score a second time, for the claims alone, so keep it
apart from the code that it checks.

Both tables are extra/data_table, and the forecast is its grid. The grid has no way to check a paste,
or to report a refusal, so views/forecast.stet hears pastes, keys and presses before it does. The grid
also scrolls to its whole table as it takes the focus, and to a pressed cell's whole row. The same file
and style.css prevent both, since a row that slides under a held pointer counts as a drag.

The page also uses Stet's look, icons, tabs, dialog, toasts, tooltips, shortcuts and extra/undo. It
leaves out these parts:

- widgets/toasts doesn't show the forecast's refusals. A plain toast can't be renewed or withdrawn, so
  each Enter on a bad figure would add another, and on a phone they'd take presses meant for cells.
- extra/panes' divider reports movement along one axis, and a boundary here is swept across hours too.
- widgets/range_slider has one track for its two thumbs, so it can't sweep either. For the opening
  hours, two selects name the exact times, and make each change one step for Undo.
- widgets/menus and widgets/combobox are for options that need markup or a search. A copy's last hour
  is one of a few plain times, so it's the browser's select, which a phone shows in its own picker.
- The figures under the board aren't a data table, since they're part of its chart and have to line up
  with its columns.
