// Each channel's handling time, service target and cover.
import icons { Icon }
import widgets/toasts
import ../planner
import ../rules/queue
import ../rules/setting { Setting }
import ../rules/split { Channel }
import ../words
import ./summary { icon_of }

pub view Settings() {
  desk = planner.day.desk

  <Card
    channel={:phones}
    work={[:call_time]}
    target={[:call_target, :call_within, :call_weight]}
    minimum={:call_minimum}
  >
    "Count any notes that follow the call. At {words.duration(F64(desk.phones.handling))} each, "
    "a person finishes {an_hour(queue.workload(desk.phones, 1))}."
  </Card>
  <Card
    channel={:chat}
    work={[:chat_time, :chats_at_once, :chat_slowdown]}
    target={[:chat_target, :chat_within, :chat_weight]}
    minimum={:chat_minimum}
  >
    "With {desk.chat.at_once} open, a chat takes {words.duration(queue.slowest(desk.chat))}, "
    "and a person finishes {an_hour(queue.workload(desk.chat, 1))}."
  </Card>
  <Card
    channel={:email}
    work={[:email_time, :email_backlog]}
    target={[:email_target, :email_within, :email_weight]}
    minimum={:email_minimum}
  >
    "At {words.duration(F64(desk.email.handling))} each, "
    "a person answers {an_hour(F64(desk.email.handling) / 3600.0)}."
  </Card>
}

fn an_hour(hours_each: F64) -> Text { "{(1.0 / hours_each).to_fixed(1)} an hour" }

view Card(
  channel: Channel,
  work: [Setting],
  target: [Setting],
  minimum: Setting,
  children: view(),
) {
  <section class="panel" data-channel={channel.name} aria-label="{channel.label} settings">
    <h2><Icon name={icon_of(channel)}/>{channel.label}</h2>
    <div class="fields">
      for setting in work { <Field setting={setting}/> }
    </div>
    <p>children()</p>
    <div class="fields target">
      for setting in target { <Field setting={setting}/> }
    </div>
    <div class="fields cover">
      <Field setting={minimum}/>
      match channel {
        :phones => <OverloadSwitch
          channel={channel}
          is_on={planner.day.desk.phones.avoids_overloads}
          on.turn={planner.change_desk(desk => desk.phones.avoids_overloads = value)}
        />
        :chat => <OverloadSwitch
          channel={channel}
          is_on={planner.day.desk.chat.avoids_overloads}
          on.turn={planner.change_desk(desk => desk.chat.avoids_overloads = value)}
        />
        :email => {}
      }
    </div>
  </section>
}

view OverloadSwitch(channel: Channel, is_on: Bool, on.turn: Bool) {
  <label class="switch">
    <input
      type="checkbox"
      role="switch"
      aria-label="Avoid overloads on {channel.name}"
      checked={is_on}
      on.change={on.turn(checked)}
    />
    "Avoid overloads"
  </label>
}

fn enter(setting: Setting, text: Str) {
  if text.trim().to_int() is some(number) and setting.allows(number) {
    planner.change_desk(desk => setting.write(edit desk, number))
  } else {
    toasts.show(
      "“{setting.label}” needs a whole number from {setting.least} to {setting.most}, so it wasn't changed.",
      kind: :error,
    )
  }
}

view Field(setting: Setting) {
  <label>
    {setting.label}
    <span class="input">
      <input
        inputmode="numeric"
        aria-label={setting.label}
        aria-description={setting.unit}
        value="{setting.read(planner.day.desk)}"
        on.change={enter(setting, value)}
      />
      <span class="muted">{setting.unit}</span>
    </span>
  </label>
}
