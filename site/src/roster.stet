// The plan as a spreadsheet, for the supervisor to hand out.
import csv
import ./rules/outlook { HourOutlook, Outlook }
import ./rules/queue { Queue }
import ./words

data Row {
  hour: Text,
  on_duty: Int,
  on_phones: Int,
  on_chat: Int,
  on_email: Int,
  phone_wait_seconds: Text,
  chat_wait_seconds: Text,
  emails_answered: Int,
  emails_carried_on: Int,
}

Row is csv.Csv

pub fn as_csv(expected: Outlook) -> Text {
  var writer = csv.Writer.for_programs(',')
  writer.write_header<Row>()
  for hour in expected.hours {
    writer.write_record(row(hour)) catch _ { panic("a row of plain cells couldn't be written") }
  }

  writer.take_text()
}

fn row(hour: HourOutlook) -> Row {
  Row {
    hour: words.clock(hour.hour),
    on_duty: hour.split.total(),
    on_phones: hour.split.phones,
    on_chat: hour.split.chat,
    on_email: hour.split.email,
    phone_wait_seconds: seconds(hour.phones),
    chat_wait_seconds: seconds(hour.chat),
    emails_answered: hour.email.answered,
    emails_carried_on: hour.email.carried_out,
  }
}

fn seconds(queue: Queue) -> Text {
  match queue {
    :quiet => ""
    :flowing(service) => service.wait.to_fixed(0)
    :overloaded => "overloaded"
  }
}
