// One hour in detail: how steeply its waits depend on each person, and what each move is worth.
import ../planner
import ../rules/advice
import ../rules/cover
import ../rules/day { Move }
import ../rules/desk { Arrivals, Hour, Line }
import ../rules/inbox { Tally }
import ../rules/queue
import ../rules/split { Channel, Split, max_crew }
import ../words
import ./copy_split { CopySplit }
import ./hold_still { HoldsScroll }
import ./ladder { Ladder }

pub view HourPanel() {
  hour = planner.expected.at(planner.shown_hour)
  desk = planner.day.desk
  short = cover.short_by(desk, hour.hour)

  <section class="panel hour-panel" aria-labelledby="hour-title">
    <header class="panel-heading">
      <h2 id="hour-title">"{words.clock(hour.hour)} to {words.clock(hour.hour + 1)}"</h2>
      <p>
        "{words.people(hour.split.total())} on duty"
        if short > 0 { ", {short.with_commas()} short" }
      </p>
    </header>
    <ul class="staffing">
      for channel in Channel.all {
        <li data-channel={channel.name}><b>"{hour.split.on(channel)}"</b> " on {channel.name}"</li>
      }
    </ul>
    <Cover split={hour.split} wanted={cover.of(desk, hour.hour)}/>
    <LiveChannel channel={:phones} line={desk.phones} arrivals={hour.calls} split={hour.split}/>
    <LiveChannel channel={:chat} line={desk.chat} arrivals={hour.chats} split={hour.split}/>
    <Inbox tally={hour.email}/>
    <Moves hour={hour.hour}/>
    <CopySplit hour={hour.hour}/>
  </section>
}

view Cover(split: Split, wanted: Split) {
  <ul class="cover">
    for channel in Channel.all {
      <li class.below={split.on(channel) < wanted.on(channel)}>
        <span class="sr-only">"{channel.label}: "</span>
        "cover " <b>"{wanted.on(channel)}"</b>
      </li>
    }
  </ul>
}

view LiveChannel(channel: Channel, line: Line, arrivals: Arrivals, split: Split) {
  <div class="part" data-channel={channel.name}>
    <h3>{words.wait_label(channel)} <small>"by people on {channel.name}"</small></h3>
    if arrivals == 0 {
      <p>"No {channel.contact}s are expected."</p>
    } else {
      <Ladder line={line} arrivals={arrivals} people={split.on(channel)} on_duty={split.total()}/>
      <p>
        "{arrivals.with_noun(channel.contact)}: work for {queue.workload(line, arrivals).to_fixed(1)} people. "
        if queue.fewest_for_target(line, arrivals) is some(needed) {
          "The target takes {needed}."
        } else {
          "The target takes over {max_crew}."
        }
        if line.at_once > 1 {
          <span class="juggled">
            if queue.predict(line, arrivals, split.on(channel)) is :flowing(service) {
              " Juggled, each lasts {words.duration(service.conversation)}."
            }
          </span>
        }
      </p>
    }
  </div>
}

view Inbox(tally: Tally) {
  <div class="part" data-channel="email">
    <h3>"Email"</h3>
    <p class="sum">
      <span><b>{tally.carried_in.with_commas()}</b> " waiting"</span>
      " + "
      <span><b>{tally.arrived.with_commas()}</b> " new"</span>
      " = "
      <span><b>{tally.answered.with_commas()}</b> " answered"</span>
      " + "
      <span><b>{tally.carried_out.with_commas()}</b> " carried on"</span>
    </p>
  </div>
}

// Nothing above these buttons may change its height with a move. See hold_still.stet.
view Moves(hour: Hour) {
  <HoldsScroll class="moves">
    <h3>
      "Move one person"
      <small>
        if planner.day.desk.locks[hour] {
          "once this hour is unlocked"
        } else {
          "and the score changes by"
        }
      </small>
    </h3>
    for to in Channel.all {
      for from in Channel.all {
        if from != to {
          <MoveButton move={Move { hour, from, to }}/>
        }
      }
    }
  </HoldsScroll>
}

view MoveButton(move: Move) {
  live score = advice.score_after(planner.day, move)
  live change = @score.map(after => words.score_change(planner.expected.score(), after)) else ""

  <button
    class="small"
    disabled={@score is none}
    aria-label="Move one person from {move.from.name} to {move.to.name}"
    aria-description={@score.map(_ => "{@change} to the score")}
    on.click={planner.make_move(move)}
  >
    "{move.from.label} → {move.to.label} "
    <b class.success={@change.starts_with("+")} class.danger={@change.starts_with("−")}>
      {@change}
    </b>
  </button>
}
