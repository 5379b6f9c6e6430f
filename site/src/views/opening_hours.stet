// When the desk opens and closes, and the notice of email that's forecast outside those hours.
import ../planner
import ../rules/desk { hours_a_day }
import ../words

pub view OpeningHours() {
  desk = planner.day.desk

  <div class="opening-hours">
    <HourSelect
      label="Opens"
      hour={desk.opens}
      from={0}
      to={desk.closes - 1}
      on.choose={planner.change_desk(it => it.opens = value)}
    />
    <HourSelect
      label="Closes"
      hour={desk.closes}
      from={desk.opens + 1}
      to={hours_a_day}
      on.choose={planner.change_desk(it => it.closes = value)}
    />
  </div>
}

pub view UncountedEmail() {
  emails = planner.day.desk.uncounted_emails()

  if emails > 0 {
    <p class="alert warning uncounted" role="status">
      if emails == 1 {
        "1 email isn't counted, since it's forecast for a closed hour. "
      } else {
        "{emails.with_commas()} emails aren't counted, since they're forecast for closed hours. "
      }
      "Any that will be waiting belong in “Waiting at opening”."
    </p>
  }
}

view HourSelect(label: Str, hour: Int, from: Int, to: Int, on.choose: Int) {
  <label>
    {label}
    <select value={hour} on.change={on.choose(value)}>
      for choice in from..=to { <option value="{choice}">{words.clock(choice)}</option> }
    </select>
  </label>
}
