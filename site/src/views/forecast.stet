// The opening hours, and each hour's crew and arrivals in a grid that works like a spreadsheet.
import browser
import fields
import extra/data_table
import extra/data_table/cells { Block }
import extra/data_table/clipboard_text
import extra/data_table/grid
import ../planner
import ../rules/desk { Arrivals, Forecast, Hour, hours_a_day }
import ../rules/outlook
import ../rules/paste { Mismatch }
import ../rules/split { Channel, People }
import ../words
import ./scroll_holder { ScrollHolder }

pub view OpeningHours() {
  desk = planner.day.desk

  <div class="opening-hours">
    <HourSelect
      label="Opens"
      hour={desk.opens}
      from={0}
      to={desk.closes - 1}
      on.choose={planner.change_desk(it => it.opens = value)}
    />
    <HourSelect
      label="Closes"
      hour={desk.closes}
      from={desk.opens + 1}
      to={hours_a_day}
      on.choose={planner.change_desk(it => it.closes = value)}
    />
  </div>
}

pub view UncountedEmail() {
  emails = planner.day.desk.uncounted_emails()

  if emails > 0 {
    <p class="alert warning uncounted" role="status">
      if emails == 1 {
        "1 email isn't counted, since it's forecast for a closed hour. "
      } else {
        "{emails.with_commas()} emails aren't counted, since they're forecast for closed hours. "
      }
      "Any that will be waiting belong in “Waiting at opening”."
    </p>
  }
}

view HourSelect(label: Str, hour: Int, from: Int, to: Int, on.choose: Int) {
  <label>
    {label}
    <select value={hour} on.change={on.choose(value)}>
      for choice in from..=to { <option value="{choice}">{words.clock(choice)}</option> }
    </select>
  </label>
}

// A cell that's cleared, or blank in a paste, counts as 0.
data Row is fields.Fields {
  hour: Hour,
  time: Text,
  on_duty: People?,
  calls: Arrivals?,
  chats: Arrivals?,
  emails: Arrivals?,
}

live rows = planner.day.desk.open_hours().map(hour => {
  Forecast { on_duty, calls, chats, emails } = planner.day.desk.forecast[hour]
  Row { hour, time: words.clock(hour), on_duty, calls, chats, emails }
})

// An edit's row dates from when the edit began, so its other figures may be out of date.
fn save(edits: [grid.Edit<Row>]) {
  planner.change_desk(desk => {
    for change in edits {
      row = change.after
      edit forecast = desk.forecast[row.hour]
      for field in change.fields {
        match field {
          "on_duty" => forecast.on_duty = row.on_duty else 0
          "calls" => forecast.calls = row.calls else 0
          "chats" => forecast.chats = row.chats else 0
          "emails" => forecast.emails = row.emails else 0
          else => panic("only the forecast's own columns can be edited")
        }
      }
    }
  })
}

fn can_edit(_: Row, field: Text) -> Bool { field is not "time" | "work" }

// Hour is the first column, and the work is this one.
const work_column = 5

// What a paste puts in each row, from the top of the selected block. A lone value fills the block.
fn pasted_rows(text: Str, block: Block) -> List<List<Text>> {
  values = clipboard_text.read(text)
  [[only]] = values else return values
  List.filled(block.bottom - block.top + 1, List.filled(block.right - block.left + 1, only))
}

pub view ForecastGrid() {
  live columns = [
    data_table.column("time", "Hour", sortable: false, width: 58),
    data_table.column("on_duty", "On duty", sortable: false, width: 78, numeric: true),
    data_table.column("calls", "Calls", sortable: false, width: 68, numeric: true),
    data_table.column("chats", "Chats", sortable: false, width: 68, numeric: true),
    data_table.column("emails", "Emails", sortable: false, width: 68, numeric: true),
    data_table.column("work", "Work, in people", sortable: false, has_data: false),
  ]
  live table = data_table.table(@rows, row => "{row.hour}", @columns, is_paged: false)
  live cursor = grid.cursor(@table, can_edit: can_edit, on.edit: save(value))

  var mismatch: Mismatch? = none
  var held_scroll = 0.0

  task forget_mismatch {
    restart on @rows, @cursor.news

    @mismatch = none
  }

  // The grid pastes by position alone, so a paste over the Hour column is caught on its way there.
  fn catch_paste(event: ClipboardEvent) {
    if event.target?.as<HTMLInputElement>() is not none { return }
    @mismatch = none
    block = @cursor.block else return
    if block.left > 0 { return }
    event.prevent_default()
    event.stop_propagation()
    paste_with_hours(event.clipboard_data?.get_data("text/plain") else "", block)
  }

  fn paste_with_hours(text: Str, block: Block) {
    var pasted = pasted_rows(text, block)
    hours = @rows[block.top..].map(row => row.hour)

    // If there are more rows than hours, the grid says that they don't fit.
    landed = min(pasted.size, hours.size)
    @mismatch = paste.first_mismatch(pasted[..landed].map(row => row[0]), hours)
    if @mismatch is not none { return }

    // The grid complains of a cell that can't be edited, unless it's given what's there already.
    for i in 0..landed {
      pasted[i][0] = words.clock(hours[i])
      if pasted[i].size > work_column { pasted[i][work_column] = "" }
    }

    @cursor.paste(TextEvent { text: clipboard_text.write(pasted) })
  }

  // A finger can't begin an edit by typing, so a tap does that. The drag that the tap began has to
  // be ended, or the next tap would carry it on and drop the edit.
  fn edit_tapped_cell() {
    @cursor.end_drag()
    if @cursor.editing is none { _ = @cursor.begin() }
  }

  // The grid is about to focus its table, which would scroll all of the table into view and slide
  // other rows under the pointer. Nothing scrolls if the table has the focus already.
  fn focus_in_place() {
    if @cursor.editing is not none { return }
    document.get_element_by_id(@cursor.id)?.focus(prevent_scroll: true)
  }

  // It does the same when a key ends an edit. The field is still there, with the focus, as this
  // runs.
  task leave_field_in_place {
    run while @cursor.editing is none

    if document.active_element?.id == "{@cursor.editor_id}" { focus_in_place() }
  }

  // Tab scrolls to the table, which may leave the selected cell out of sight.
  fn show_selected_cell() {
    if @cursor.cell is some(cell) { Window.scroll_into_view(@cursor.id_of(cell)) }
  }

  <div
    role="presentation"
    class.paste-refused={@mismatch is not none}
    on.mousedown={
      @held_scroll = window.scroll_y
      focus_in_place()
    }
    on.keyup={if event.key == "Tab" { show_selected_cell() }}
    on.click={if event.touch { edit_tapped_cell() }}
    on.mount={element.on_paste(pasting => catch_paste(pasting), capture: true)}
  >
    <grid.Grid
      table={@table}
      cursor={@cursor}
      label="Crew and arrivals by hour"
      style.max-height="70rem"
    >
      view cell(row, field) {
        if field == "work" { <Workload hour={row.hour}/> } else { {@table.cell_text(row, field)} }
      }
    </grid.Grid>
    if @mismatch is some(wrong) { <Refusal wrong={wrong}/> }
    <ScrollHolder top={edit @held_scroll}/>
  </div>
}

view Refusal(wrong: Mismatch) {
  given = if wrong.given.is_blank() { "a blank" } else { "“{wrong.given}”" }
  ways = paste.spellings(wrong.hour)

  <p class="alert warning refusal" role="alert">
    "Nothing was changed. The {words.clock(wrong.hour)} row was given {given}, "
    "and its hour must be {ways[..ways.size - 1].join(", ")} or {ways[ways.size - 1]}."
  </p>
}

fn total_work(hour: Hour) -> F64 {
  Channel.all.sum(channel => outlook.workload(planner.day.desk, hour, channel))
}

live widest_bar =
  @rows.map(row => max(total_work(row.hour), F64(row.on_duty else 0))).max() else 0.0

// The bar is the work that arrives, and the mark is the crew on duty.
view Workload(hour: Hour) {
  desk = planner.day.desk
  on_duty = F64(desk.forecast[hour].on_duty)
  percent_each = 100.0 / max(1.0, @widest_bar)

  <div class="workload">
    <div class="track">
      for channel in Channel.all {
        <div
          data-channel={channel.name}
          style.width="{outlook.workload(desk, hour, channel) * percent_each}%"
        ></div>
      }
      <span style.left="{on_duty * percent_each}%"></span>
    </div>
    <b class.danger={total_work(hour) > on_duty}>{total_work(hour).to_fixed(1)}</b>
  </div>
}
