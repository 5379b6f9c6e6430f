// The most helpful move, with what it gains and what it costs.
import icons { Icon }
import ../planner
import ../rules/advice { Advice }
import ../rules/day { Move }
import ../rules/outlook { Outlook }
import ../rules/share { whole }
import ../rules/split { Channel }
import ../words

// Its height is fixed, so if you add a line to any of its forms, make room in hold_still.css.
pub view Suggestion() {
  <section
    class="panel suggestion"
    class.stale={planner.drag is not none}
    aria-label="Best move"
    tabindex="-1"
  >
    if planner.best_move is some(best) {
      <Offer best={best}/>
    } else {
      <NoOffer/>
    }
    if planner.can_improve { <Buttons/> }
  </section>
}

view NoOffer() {
  is_restricted = advice.is_restricted(planner.kept_day)

  if planner.kept_outlook.score() == whole {
    <h2><Icon name={icons.circle_check}/>"Every target is met"</h2>
    <p class="muted">
      "Each channel reaches its target in every hour, so no move can raise the score."
    </p>
  } else {
    <h2><Icon name={icons.scale}/>"No single move helps"</h2>
    <p class="muted">
      if is_restricted { "Any move that's allowed" } else { "Moving one person or any group" }
      " would cost at least as much as it gained. It may take several changes at once to do better, or more people on duty."
    </p>
  }

  if is_restricted {
    <p class="muted restricted">
      "Advice keeps within the cover and locks, which rule out some moves."
    </p>
  }
}

view Offer(best: Advice) {
  move = best.move
  before = planner.kept_outlook
  after = outlook.of(planner.kept_day.after(move) else return)

  <h2>
    <Icon name={icons.lightbulb}/>
    if move.people == 1 { "Best single move" } else { "One person isn't enough" }
  </h2>
  <p class="instruction">
    "At {words.clock(move.hour)}, move {words.people(move.people)} from "
    <b data-channel={move.from.name}>{move.from.name}</b>
    " to "
    <b data-channel={move.to.name}>{move.to.name}</b>
    "."
  </p>
  <dl>
    for effect in effects(move, before, after) key effect.label {
      <div>
        <dt>{effect.label}</dt>
        <dd>"{effect.before} → " <b class.danger={effect.is_overload}>{effect.after}</b></dd>
      </div>
    }
  </dl>
}

// Keep improving may be pressed when there's only cover to restore, and keeps the focus if advice
// then follows.
view Buttons() {
  is_improving = planner.improve.running

  <div class="row">
    if planner.best_move is some(best) {
      <button class="primary" on.click={planner.make_move(best.move)}>"Make this move"</button>
    }
    <button on.click={if is_improving { planner.interrupt() } else { planner.improve() }}>
      <Icon name={if is_improving { icons.square } else { icons.fast_forward }}/>
      if is_improving { "Stop" } else { "Keep improving" }
    </button>
    if planner.best_move is none { <small class="muted">"It restores cover first."</small> }
  </div>
}

data Effect { label: Text, before: Text, after: Text, is_overload: Bool = false }

// There are always four, so that the button under them stays where it is.
fn effects(move: Move, before: Outlook, after: Outlook) -> List<Effect> {
  [
    effect_on(move.to, move, before, after),
    effect_on(move.from, move, before, after),
    Effect {
      ..emails_left(before.desk.closes - 1, before, after),
      label: "Emails left at closing",
    },
    Effect {
      label: "Score",
      before: words.score(before.score()),
      after: words.score(after.score()),
    },
  ]
}

fn effect_on(channel: Channel, move: Move, before: Outlook, after: Outlook) -> Effect {
  queues = (before.at(move.hour).live_queue(channel), after.at(move.hour).live_queue(channel))
  (some(was), some(will_be)) = queues else return emails_left(move.hour, before, after)
  Effect {
    label: words.wait_label(channel),
    before: words.wait(was),
    after: words.wait(will_be),
    is_overload: will_be == :overloaded,
  }
}

fn emails_left(hour: Int, before: Outlook, after: Outlook) -> Effect {
  Effect {
    label: "Emails left at {words.clock(hour + 1)}",
    before: before.at(hour).email.carried_out.with_commas(),
    after: after.at(hour).email.carried_out.with_commas(),
  }
}
