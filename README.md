# Phones, Chat or Email

A planner for a help desk with one crew and three kinds of customer. It divides the crew among
phones, chat and email hour by hour, and shows how moving one person can turn a short wait into a
long one. It runs in the browser with no server, and keeps your work there.

It's written in Stet, whose pages are experimental. It has only been tried in Chromium.

    stet run --watch    # serves it at http://127.0.0.1:8080
    stet prove          # proves the claims
    stet test           # runs the tests, which need Node 22.15 or later and Chromium
    stet release        # writes the site to site/dist

## Using it

It opens on an example desk.

- **Forecast and targets** takes the opening hours, each hour's crew and arrivals, and each channel's
  handling time, target and weight. A block can be pasted from a spreadsheet.
- **Plan the day** has a column for each hour. Drag a handle up or down to move a boundary, and sweep
  sideways to set several hours. The arrow keys work too, and Escape calls off a drag.
- Click an hour to see its waits with more or fewer people, and what each move there is worth.
- **Best single move** names the move of one person that raises the score most. **Keep improving**
  makes such moves until none helps, which gives a good plan but not always the best one.
- **Compare plans** saves plans and ranks them. Undo takes back any change since the page was opened.

## The rules that it keeps

These are proved, for every desk and plan that the page accepts. A proof covers the calls that
return, and doesn't show that none can panic.

- **Each hour's assignments are whole people, and add up to those on duty,** after any drag, move,
  change of crew or opening of a saved plan.
- **Phones or chat are overloaded exactly when they have customers, and at least as much work as
  their people can do.** An overloaded hour has no wait in it for the page to show.
- **Every email is answered or carried forward.** Each hour starts with what the one before left.
  The inbox never answers more than its people have time for over the day, and carries nothing
  forward that an hour's people had time to answer.
- **The score is 100 exactly when every channel's share in time reaches its target in every hour
  that has customers.** Working out those shares is only tested.
- **The advised move raises the score, to the figure that's given, and no move of one person would
  raise it more.** If there's no advice, no move of one person helps.

These are only tested.

- Phone waits match the textbook's Erlang C figures. Phone and chat waits match a plain sum over every
  length of queue, are finite, and never grow when a person is added.
- The count of emails answered in time matches following each email through the inbox.
- The score's weighting, the number of people that the inbox is given, the choice of a group when one
  person can't help, and the comparison of saved plans.
- All that the page draws, and its dragging, keys, touch, Undo, saving and second tabs. The tests read
  its figures back and compare them with answers that were worked out separately. They also check
  that saved work whose assignments don't add up is refused.

## Where the brief is silent

- Each hour of phones and chat is taken by itself, in a steady state. Nobody hangs up, and callers
  from an overloaded hour don't spill into the next. None of them count as answered in time.
- Work that exactly equals capacity is an overload, since it has no finite mean wait either.
- Arrivals and crews are by the hour, and each channel has one handling time for the day.
- Chats are spread evenly among people, and each extra one that a person holds adds a set percentage
  to the length of them all. With one chat at a time, that's Erlang C.
- Email is answered oldest first. The hour in which it arrives is the first of those that its target
  allows, and what's left at closing counts as missed.
- In each hour, a channel earns the part of its target that it reaches, and no more for beating it.
  Hours count by their customers, and channels by their weights. Scores and percentages are rounded
  down, so a near miss never looks like a hit.
- The best move goes by the score alone, so it may overload a lightly weighted channel. It says so.
- When the crew changes, email takes the difference, then chat, then phones. Saved plans are fitted
  in the same way to be compared, and stay as they were saved. Saving under a name that's taken
  replaces that plan.
- A day lies between one midnight and the next. An hour has up to 100 people, and 9,999 arrivals on
  each channel.

## The code

site/src/rules/ has the rules and their claims, with no page in them. planner.stet has the state, and
views/ draws it.

Both tables are extra/data_table, and the forecast is its grid. The page also uses Stet's look, icons,
tabs, dialog, toasts, tooltips, shortcuts and extra/undo. It leaves out these parts:

- extra/panes' divider reports movement along one axis, and a boundary here is swept across hours too.
- widgets/range_slider has one track for its two thumbs, so it can't sweep either. For the opening
  hours, two selects name the exact times, and make each change one step for Undo.
- The figures under the board aren't a data table, since they're part of its chart and have to line up
  with its columns.
