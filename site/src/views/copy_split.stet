// The offer to copy an hour's split to the hours after it.
import page
import widgets/toasts
import ../planner
import ../rules/desk { Hour }
import ../rules/outlook
import ../words

pub view CopySplit(hour: Hour) {
  if hour + 1 < planner.day.desk.closes {
    <div id="copy-split" class="copy-split" role="group" aria-labelledby="copy-title" tabindex="-1">
      <h3 id="copy-title">"Copy this split" <small>"to the hours after it"</small></h3>
      <Offer key={hour} from={hour}/>
    </div>
  }
}

view Offer(from: Hour) {
  var chosen: Hour = from + 1

  // Undo or another tab may have closed the hour that was chosen.
  live last: Hour = if @chosen < planner.day.desk.closes { @chosen } else { from + 1 }
  live copied = {
    var day = copy planner.day
    _ = day.copy_split(from, @last)
    day
  }

  live score = outlook.of(@copied).score()

  fn make_copy() {
    changed = planner.copy_split(from, @last)
    toasts.show("{changed.with_noun("hour")} changed.")

    // The button is about to be disabled, and couldn't keep the focus.
    Window.focus("copy-split")
  }

  <div class="controls">
    <label>
      "Last hour"
      <select value={@last} on.change={@chosen = value}>
        for choice in from + 1..planner.day.desk.closes {
          <option value="{choice}">{words.clock(choice)}</option>
        }
      </select>
    </label>
    <button aria-describedby="copy-score" disabled={@copied == planner.day} on.click={make_copy()}>
      "Copy"
    </button>
  </div>
  <p id="copy-score">
    "Score if copied: {words.score(planner.expected.score())} → " <b>{words.score(@score)}</b>
  </p>
  <Exceptions from={from} last={@last}/>
}

// Says why some of the hours wouldn't get the very same split.
view Exceptions(from: Hour, last: Hour) {
  desk = planner.day.desk
  crew = desk.forecast[from].on_duty
  hours = desk.open_hours().filter(hour => from < hour <= last)

  if hours.any(hour => desk.locks[hour]) { <p class="exception">"Locked hours are kept."</p> }
  if hours.any(hour => not desk.locks[hour] and desk.forecast[hour].on_duty != crew) {
    <p class="exception">
      "Where the crew differs, email takes the difference, then chat, then phones."
    </p>
  }
}
