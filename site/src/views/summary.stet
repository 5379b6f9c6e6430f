// The day's score, and how each channel does against its target.
import icons { Icon }
import ../planner
import ../rules/split { Channel }
import ../words

pub table icon_of(channel: Channel) -> icons.Drawing {
  :phones => icons.phone
  :chat   => icons.messages_square
  :email  => icons.mail
}

pub view Summary() {
  <div class="summary">
    <Score/>
    for channel in Channel.all { <ChannelTile channel={channel}/> }
  </div>
}

view Score() {
  live score = planner.expected.score()
  live overloaded = planner.expected.overloaded_hours()

  <section class="tile score" aria-label="Score">
    <h2>
      "Score"
      if planner.drag is not none {
        <span class="change">{words.score_change(planner.kept_outlook.score(), @score)}</span>
      }
    </h2>
    <p class="figure"><b>{words.score(@score)}</b> " of 100"</p>
    <div class="meter"><div style.width="{F64(@score) / 10_000.0}%"></div></div>
    <p class="note" class.danger={@overloaded > 0}>
      if @overloaded > 0 {
        "{@overloaded.with_noun("hour")} overloaded"
      } else {
        "No hour is overloaded"
      }
    </p>
  </section>
}

view ChannelTile(channel: Channel) {
  expected = planner.expected
  served = expected.served(channel)
  target = expected.desk.target(channel)
  missed = expected.hours.count(hour => not expected.meets_target(hour, channel))

  <section class="tile" data-channel={channel.name} aria-label="{channel.label} today">
    <h2>
      <Icon name={icon_of(channel)}/>{channel.label} <small>"target {target.percent}%"</small>
    </h2>
    if served.customers == 0 {
      <p class="figure"><b>"–"</b></p>
      <div class="meter"></div>
      <p class="note">"No {channel.contact}s today"</p>
    } else {
      <p class="figure">
        <b>{words.percent(served.on_time())}</b>
        " within {words.deadline(expected.desk, channel)}"
      </p>
      <div class="meter">
        <div style.width="{F64(served.on_time()) / 10_000.0}%"></div>
        <span style.left="{target.percent}%"></span>
      </div>
      <p class="note" class.warning={missed > 0}>
        if missed > 0 { "Missed in {missed.with_noun("hour")}" } else { "Met in every hour" }
        if channel == :email and expected.left_at_close() > 0 {
          " · {expected.left_at_close().with_commas()} left"
        }
      </p>
    }
  </section>
}
