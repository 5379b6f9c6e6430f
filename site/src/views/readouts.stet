// The figures under each hour of the board.
import icons { Icon }
import ../planner
import ../rules/cover
import ../rules/desk { Hour }
import ../rules/outlook { HourOutlook }
import ../rules/queue { Queue }
import ../rules/split { Channel }
import ../words

// The scale is at least an hour's arrivals, so that a few stray emails don't look like a mountain.
live tallest_pile = planner.expected.hours
    .map(hour => max(1, max(hour.email.arrived, hour.email.carried_out)))
    .max()
  else 1

pub view Labels() {
  <p>"Cover"</p>
  <p>"Phone wait" <small>"and % in time"</small></p>
  <p>"Chat wait" <small>"and % in time"</small></p>
  <p>"Emails left" <small>"and % in time"</small></p>
}

pub view Readouts(hour: HourOutlook) {
  <CoverMarks hour={hour.hour}/>
  <Wait hour={hour} channel={:phones} queue={hour.phones}/>
  <Wait hour={hour} channel={:chat} queue={hour.chat}/>
  <Pile hour={hour}/>
}

// An hour can be both below its cover and short of people.
view CoverMarks(hour: Hour) {
  is_below = planner.day.is_below_cover(hour)
  short = cover.short_by(planner.day.desk, hour)

  <div class="cover-marks">
    <span class="sr-only">"Cover: "</span>
    if is_below {
      <b class="below"><Icon name={icons.shield_alert}/>"Below"</b>
    }
    if short > 0 { <b class="short">"{short.with_commas()} short"</b> }
    if not is_below and short == 0 { <span class="muted">"Met"</span> }
  </div>
}

view Wait(hour: HourOutlook, channel: Channel, queue: Queue) {
  <div
    class="readout"
    class.missed={not planner.expected.meets_target(hour, channel)}
    class.overloaded={queue == :overloaded}
    data-channel={channel.name}
  >
    <span class="sr-only">"{words.wait_label(channel)}: "</span>
    if queue == :overloaded {
      <Icon name={icons.triangle_alert}/>
      <b>"Overloaded"</b>
    } else {
      <b>{words.wait(queue)}</b>
      <InTime hour={hour} channel={channel}/>
    }
  </div>
}

view Pile(hour: HourOutlook) {
  <div
    class="readout pile"
    class.missed={not planner.expected.meets_target(hour, :email)}
    data-channel="email"
  >
    <span class="sr-only">"Emails left: "</span>
    <div class="heap">
      <div style.height="{hour.email.carried_out * 100 / @tallest_pile}%"></div>
    </div>
    <b>{hour.email.carried_out.with_commas()}</b>
    <InTime hour={hour} channel={:email}/>
  </div>
}

view InTime(hour: HourOutlook, channel: Channel) {
  served = hour.served(channel)

  if served.customers > 0 {
    <small>{words.percent(served.on_time())}</small>
  }
}
