// The day as a column for each hour: its crew stacked by channel, and under that how it goes.
import icons { Icon }
import page
import ../planner
import ../rules/desk { Hour }
import ../rules/outlook { HourOutlook }
import ../rules/split { Boundary, Channel }
import ../words
import ./grip { Grip }
import ./readouts
import ./shown_hour { Part, ShowsHour }

const stack_height = 272.0

live largest_crew = max(1, planner.expected.hours.map(hour => hour.split.total()).max() else 0)

// The height of one person, in pixels.
live person_height = stack_height / F64(@largest_crew)

// The left and right edges, in the window, between which the hours can be seen.
fn edges_in_sight() -> (F64, F64)? {
  (board, gutter) = (try page.rect("#board"), try page.rect("#board .gutter"))
  (gutter.x + gutter.width, board.x + board.width)
}

// A day that's wider than the screen scrolls sideways, to keep the hour that's shown in sight.
fn reveal_shown_hour() {
  (left, right) = edges_in_sight() else return
  (some(hours), some(shown)) = (page.rect("#board .hours"), page.rect("#board .shown")) else return
  middle = shown.x + shown.width / 2.0
  if left <= middle <= right { return }
  Window.scroll("board", (middle - hours.x - (right - left) / 2.0).to_int_clamped(), 0)
}

pub view Board() {
  task follow_shown_hour {
    run while planner.drag is none
    restart on planner.shown_hour

    await next_draw()
    reveal_shown_hour()
  }

  <div
    id="board"
    class="board"
    style.--stack-height="{stack_height}px"
    style.--person="{@person_height}px"
  >
    <div class="gutter" aria-hidden="true">
      <span></span>
      <p>"Lock"</p>
      <ul class="legend">
        for channel in Channel.all.reversed() {
          <li data-channel={channel.name}>{channel.label}</li>
        }
      </ul>
      <readouts.Labels/>
    </div>
    <div
      class="hours"
      class.fine={@person_height < 7.0}
      on.pointermove={
        if edges_in_sight() is some(edges) { grip.follow(event, edges, @person_height) }
      }
      on.pointerup={grip.release(event)}
      on.pointercancel={grip.lose(event)}
      on.lostpointercapture={grip.lose(event)}
    >
      for hour in planner.expected.hours key hour.hour {
        <ShowsHour hour={hour.hour}><Column hour={hour}/></ShowsHour>
      }
    </div>
  </div>
}

view Column(hour: HourOutlook) {
  is_shown = hour.hour == planner.shown_hour
  is_locked = planner.day.desk.locks[hour.hour]

  <div
    class="hour"
    class.shown={is_shown}
    class.locked={is_locked}
    role="group"
    aria-label="Hour from {words.clock(hour.hour)}"
    data-hour={hour.hour}
  >
    <button class="time plain" data-part={Part.time.name} aria-pressed={is_shown}>
      {words.clock(hour.hour)}
    </button>
    <Lock hour={hour.hour} is_locked={is_locked}/>
    if planner.best_move?.move.hour == hour.hour {
      <span
        class="pointer"
        role="img"
        aria-label="The best move is in this hour"
        style.--crew={hour.split.total()}
      >
        <Icon name={icons.lightbulb}/>
      </span>
    }
    <div class="crew">
      for channel in Channel.all { <Band hour={hour} channel={channel}/> }
      if hour.split.total() > 0 {
        for boundary in Boundary.all {
          <Grip
            hour={hour.hour}
            split={hour.split}
            boundary={boundary}
            is_locked={is_locked}
            person_height={@person_height}
          />
        }
      }
    </div>
    <readouts.Readouts hour={hour}/>
  </div>
}

view Lock(hour: Hour, is_locked: Bool) {
  <button
    class="lock plain"
    data-part={Part.lock.name}
    aria-label="Lock {words.clock(hour)}"
    aria-pressed={is_locked}
    on.click={planner.set_lock(hour, not is_locked)}
  >
    <Icon name={if is_locked { icons.lock } else { icons.lock_open }}/>
  </button>
}

view Band(hour: HourOutlook, channel: Channel) {
  people = hour.split.on(channel)
  height = F64(people) * @person_height

  <div
    class="band"
    class.overloaded={hour.is_overloaded(channel)}
    data-channel={channel.name}
    role="img"
    aria-label="{words.people(people)} on {channel.name}"
    style.height="{height}px"
  >
    if height >= 12.0 { <span>"{people}"</span> }
  </div>
}
