// Saving the plan on the board, and the table in which plans are compared.
import icons { Icon }
import unicode
import extra/data_table
import widgets/toasts
import ../planner
import ../rules/comparison { Entry }
import ../rules/share { Share }
import ../rules/split { Channel, Split }
import ../words

live entries = comparison.entries(planner.workbook)
live has_locks = planner.kept_day.desk.open_hours().any(hour => planner.kept_day.desk.locks[hour])

pub view SavedPlans() {
  live columns = [
    data_table.column("name", "Plan"),
    data_table.column("shape", "Shape", sortable: false, width: 110, has_data: false),
    data_table.column("score", "Score", width: 70, numeric: true),
    data_table.column("phones", "Calls", width: 68, numeric: true),
    data_table.column("chat", "Chats", width: 72, numeric: true),
    data_table.column("email", "Emails", width: 78, numeric: true),
    data_table.column("overloaded_hours", "Overloaded", width: 106, numeric: true),
    data_table.column("hours_below_cover", "Below cover", width: 110, numeric: true),
    data_table.column("left_at_close", "Emails left", width: 100, numeric: true),
    data_table.actions_column("Actions", width: 104),
  ]
  live table = data_table.table(
    @entries,
    entry => "{entry.is_saved} {entry.name}",
    @columns,
    default_sort: "-score",
    is_paged: false,
  )

  <section class="panel saved-plans" aria-labelledby="plans-title" tabindex="-1">
    <header>
      <hgroup>
        <h2 id="plans-title">"Compare plans"</h2>
        <p>
          "All are scored on the present forecast and targets. Percentages are those answered in time."
        </p>
      </hgroup>
      <SaveForm/>
    </header>
    <data_table.Table
      table={@table}
      label="Plans"
      cell={Cell}
      class="in-pane"
      style.max-height="60rem"
    />
    if @has_locks {
      <p class="muted">
        "Locked hours are kept. Each plan is shown as it would open, with those hours as they are on the board."
      </p>
    }
    if @entries.any(entry => entry.is_fitted) {
      <p class="muted">
        "A fitted plan was saved for another crew. The difference is taken up by email, then chat, then phones."
      </p>
    }
    if planner.workbook.saved.is_empty() {
      <p class="muted">"Save this plan, and then try another to compare it with."</p>
    }
  </section>
}

view SaveForm() {
  var typed = ""
  live name = if unicode.trim(@typed).is_empty() {
    planner.workbook.unused_name()
  } else {
    unicode.trim(@typed)
  }

  live is_taken = planner.workbook.find(@name) is not none

  // Without this, a double click would save the plan again under a number.
  live is_needless = unicode.trim(@typed).is_empty() and @entries.all(entry => entry.is_saved)

  fn save() {
    planner.save_plan(@name)
    @typed = ""
  }

  <form on.submit={save()}>
    <input aria-label="Name for this plan" placeholder={@name} maxlength="40" value={edit @typed}/>
    <button disabled={@is_needless}>
      if @is_taken { "Replace plan" } else { "Save plan" }
    </button>
  </form>
}

view Cell(entry: Entry, field: Text) {
  match field {
    "name" => <Name entry={entry}/>
    "shape" => <Shape splits={entry.splits}/>
    "score" => <b class="total">{words.score(entry.score)}</b>
    "phones" => <InTime channel={:phones} share={entry.phones}/>
    "chat" => <InTime channel={:chat} share={entry.chat}/>
    "email" => <InTime channel={:email} share={entry.email}/>
    "overloaded_hours" => <BadHours count={entry.overloaded_hours}/>
    "hours_below_cover" => <BadHours count={entry.hours_below_cover}/>
    "left_at_close" => "{entry.left_at_close.with_commas()}"
    else => if entry.is_saved { <Buttons entry={entry}/> }
  }
}

view Name(entry: Entry) {
  <div class="name">
    <span class.unsaved={not entry.is_saved}>{entry.name}</span>
    if entry.is_best_of(@entries) { <span class="badge success">"Best"</span> }
    if entry.is_on_board { <span class="badge">"On the board"</span> }
    if entry.is_fitted { <span class="badge warning">"Fitted to this crew"</span> }
  </div>
}

view InTime(channel: Channel, share: Share?) {
  if share is some(on_time) {
    <span class.warning={not planner.day.desk.target(channel).is_met_by(on_time)}>
      {words.percent(on_time)}
    </span>
  } else {
    "–"
  }
}

view BadHours(count: Size) {
  <span class.danger={count > 0}>{count.with_noun("hour")}</span>
}

// A small picture of the board.
view Shape(splits: [Split]) {
  tallest = max(1, splits.map(split => split.total()).max() else 0)

  <div class="shape" aria-hidden="true">
    for i, split in splits key i {
      <div>
        for channel in Channel.all {
          <div
            data-channel={channel.name}
            style.height="{F64(split.on(channel) * 100) / F64(tallest)}%"
          ></div>
        }
      </div>
    }
  </div>
}

view Buttons(entry: Entry) {
  <div class="buttons">
    <button
      class="small"
      aria-label="Open {entry.name}"
      disabled={entry.is_on_board}
      on.click={open(entry.name)}
    >
      "Open"
    </button>
    <button class="small ghost icon" aria-label="Delete {entry.name}" on.click={delete(entry.name)}>
      <Icon name={icons.trash_2}/>
    </button>
  </div>
}

fn open(name: Text) {
  before = copy planner.kept_day
  planner.open_plan(name)
  if not @has_locks {
    toasts.show("“{name}” is on the board. Undo brings back what was there.")
  } else if planner.kept_day == before {
    toasts.show("“{name}” differs from the board only in locked hours, so nothing changed.")
  } else {
    toasts.show(
      "“{name}” is on the board, apart from locked hours. Undo brings back what was there."
    )
  }
}

fn delete(name: Text) {
  planner.delete_plan(name)
  toasts.show("Deleted “{name}”. Undo brings it back.")
}
