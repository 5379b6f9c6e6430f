// The forecast's columns, and what an hour has in them. The grid, its keys and its checks all
// follow this file, so it's the place to add one.
import fields
import ./desk { Arrivals, Forecast, Hour }
import ./split { People }

// They're shown in this order, so `Int(column)` is a column's place. Pasting needs the hour to come
// first, and Tab needs the figures to stand together. A figure is what can be edited. A column that
// has data shows the field of a Row that has its name.
pub table Column | label: Str        | width: Int? | is_figure: Bool | has_data: Bool {
  time           | "Hour"            | 58          | false           | true
  on_duty        | "On duty"         | 78          | true            | true
  calls          | "Calls"           | 68          | true            | true
  chats          | "Chats"           | 68          | true            | true
  emails         | "Emails"          | 68          | true            | true
  work           | "Work, in people" | none        | false           | false
}

// The places of the first and the last figure in a row.
pub const first_figure: Size =
  Column.all.find_where(column => column.is_figure) else panic("no figures")

pub const last_figure: Size =
  Column.all.find_last_where(column => column.is_figure) else panic("no figures")

// The grid knows a column by the name of its field.
pub fn Column.named(field: Str) -> Column {
  Column.from_name(field) else panic("the forecast has no such column")
}

// A figure that's cleared, or blank in a paste, is none.
pub data Row is fields.Fields {
  hour: Hour,
  time: Text,
  on_duty: People?,
  calls: Arrivals?,
  chats: Arrivals?,
  emails: Arrivals?,
}

pub fn Row.new(hour: Hour, time: Str, forecast: Forecast) -> Row {
  Forecast { on_duty, calls, chats, emails } = forecast
  Row { hour, time, on_duty, calls, chats, emails }
}

// Puts one of the row's figures into its hour's forecast, where a blank counts as 0.
pub fn Row.write(self, column: Column, edit forecast: Forecast) {
  match column {
    :on_duty => forecast.on_duty = @on_duty else 0
    :calls => forecast.calls = @calls else 0
    :chats => forecast.chats = @chats else 0
    :emails => forecast.emails = @emails else 0
    :time | :work => panic("only a figure can be edited")
  }
}
