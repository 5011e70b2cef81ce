// The command: it reads the clerk's files, records the new deferrals and prints the report.
import cli
import io
import system
import time { Date }
import zone
import extra/mbox
import ./blackouts
import ./ledger { Ledger }
import ./replies
import ./report
import ./roll { Roll }
import ./sorter { Assessment, Outcome }
import ./weeks { Calendar }

// Grants jurors' emailed requests to defer their service, and lists the replies that need a clerk.
data Options {
  mailbox: cli.File,    // the jurors' replies, as an mbox file
  roll: cli.File,       // CSV with the columns summons, name, email and service_date
  blackouts: cli.File,  // a date, or DATE to DATE, on each line
  grants: cli.File,     // the record of deferrals; use the same one for every run
  today: Date?,         // grant only weeks that start after this date (default: today)
}

Options is cli.Cli { mailbox as "MAILBOX", today as "--today YYYY-MM-DD" }

// Why a run stopped, with the message for the clerk.
type Failure = bad_input(Text) | write_failed(Text)

fn bad_file(file: cli.File, reason: Str) -> Failure { :bad_input("{file.text()}: {reason}") }

fn read_text(file: cli.File) -> Text {
  io.read_text(file.path()) catch e { fail Failure.bad_input(e.unquoted()) }
}

fn read_roll(file: cli.File) -> Roll {
  text = read_text(file)
  summoned = roll.parse(text) catch e { fail bad_file(file, "{e}") }
  for line_number in summoned.lines_left_out {
    warn("{file.text()}: line {line_number} is left out, because its check digit is wrong")
  }

  summoned
}

fn read_calendar(options: Options) -> Calendar {
  text = read_text(options.blackouts)
  terms = blackouts.parse(text) catch e { fail bad_file(options.blackouts, "{e}") }
  Calendar { today: options.today else local_date(), blackouts: terms }
}

fn local_date() -> Date {
  local = zone.local(system.time_zone()) catch e { fail Failure.bad_input("{e}") }
  local.to_local(Clock.now()).date
}

// This holds one message at a time, since jurors attach scans and photos.
fn assess_mailbox(file: cli.File, summoned: Roll, calendar: Calendar) -> List<Assessment> {
  var input = io.reader(file.path()), reader = mbox.Reader.new(), assessments = List<Assessment>()
  reader.max_message_bytes = system.no_limit
  reader.trusts_content_length = false  // A sender could use it to swallow the next reply.
  while reader.next(() => input.next()) is some(message) {
    if assessments.is_empty() and message.is_folder_data() { continue }
    assessments.push(sorter.assess(replies.read(message), summoned, calendar))
  }

  assessments
}

// Other runs wait their turn, and the file is replaced whole or not at all.
fn record_grants(options: Options, assessments: [Assessment]) -> List<Outcome> {
  var outcomes = List<Outcome>()
  io.update(options.grants.path(), saved => {
    var deferrals = decode_ledger(options.grants, saved)
    outcomes = sorter.settle(assessments, edit deferrals)
    deferrals.to_csv().into_bytes()
  }) catch io.Error(e) {
    fail Failure.write_failed(e.unquoted())
  }

  outcomes
}

fn decode_ledger(file: cli.File, saved: [u8]?) -> Ledger {
  bytes = saved else return Ledger()
  text = bytes.utf8() else fail bad_file(file, "it isn't UTF-8")
  ledger.parse(text) catch e { fail bad_file(file, "{e}") }
}

fn run(options: Options) {
  summoned = read_roll(options.roll)
  calendar = read_calendar(options)
  assessments = assess_mailbox(options.mailbox, summoned, calendar) catch e {
    fail match e {
      io.Error(reason) => Failure.bad_input(reason.unquoted())
      else => bad_file(options.mailbox, "{e}")
    }
  }

  outcomes = record_grants(options, assessments)
  io.with_stdout(print => print(report.write(assessments, outcomes))) catch e {
    fail Failure.write_failed("the report is incomplete: {e.text()}")
  }
}

fn warn(message: Str) { io.print_error("deferrals: {message}") }

fn main() -> u8 {
  options = cli.read<Options>("deferrals") catch e { return cli.report(e) }
  run(options) catch failure {
    return match failure {
      :bad_input(message) => io.report(2, "deferrals: {system.unquoted_line(message)}")
      :write_failed(message) => io.report(3, "deferrals: {system.unquoted_line(message)}")
    }
  }

  0
}
