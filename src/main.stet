// The command: it reads the clerk's files, grants deferrals, confirms them and prints the report.
//
// A run saves three times: the new grants as pending, then their mails, then the grants as written.
// Each save replaces its file whole while other runs wait, and is safe to repeat. So wherever a run
// stops, the next one finishes its work, and no mail exists for a grant that isn't on record.
import cli
import io
import smtp
import system
import time { Date }
import zone
import extra/mbox
import ./blackouts
import ./clerk { Change }
import ./confirmations
import ./decisions { BadLine, Decisions }
import ./judging { Assessment }
import ./ledger { Grant, Ledger }
import ./replies
import ./report
import ./roll { Roll }
import ./settling { Outcome }
import ./weeks { Calendar }

// Nothing else writes a file.
claim never uses files except [files.read, record_grants, add_mails, record_as_written]

// Mails are written for just the weeks that this run has saved as pending.
claim before add_mails(_, confirmed, _) {
  any record_grants(_, _, _, _, _) returned saved {
    confirmed == saved.grants.flat_map(grant => grant.unconfirmed())
  }
}

// A week stays pending until its mail has been saved.
claim before record_as_written(_, marked, _) { add_mails(_, marked, _) returned _ }

// The report is of the replies that were read, and of what was recorded for them.
claim before report.write(listed, outcomes, changes, _) {
  assess_mailbox(_, _, _, _, _) returned listed
    and any record_grants(_, settled, _, _, _) returned saved {
      settled == listed and outcomes == saved.outcomes and changes == saved.changes
    }
}

// Grants jurors' emailed requests to defer their service, and lists the replies that need a clerk.
data Options {
  mailbox: cli.File,     // the jurors' replies, as an mbox file
  roll: cli.File,        // CSV with the columns summons, name, email and service_date
  blackouts: cli.File,   // a date, or DATE to DATE, on each line
  decisions: cli.File?,  // the clerk's grant, move and dismiss lines
  grants: cli.File,      // the record of deferrals; use the same one for every run
  out: cli.File,         // the mbox file that confirmations are added to
  office: Text,          // the jury office's address, which confirmations come from
  today: Date?,          // grant only weeks that start after this date (default: today)
  by_sender: Bool,       // match a reply by its sender's address if its numbers match no juror
}

Options is cli.Cli {
  mailbox as "MAILBOX", office as "--from ADDRESS", today as "--today YYYY-MM-DD"
}

fn read_options() -> Options {
  options = cli.read<Options>("deferrals", reject_repeats: true)

  // That covers only the options that take a value. What follows "--" isn't an option.
  if Env.args().split_where(arg => arg == "--")[0].count(arg => arg == "--by-sender") > 1 {
    fail cli.invalid("deferrals", "--by-sender was given twice")
  }

  options
}

// Why a run stopped, with the message for the clerk.
type Failure = bad_input(Text) | bad_decisions(List<BadLine>) | write_failed(Text)

fn bad_file(file: cli.File, reason: Str) -> Failure { :bad_input("{file.text()}: {reason}") }

fn read_text(file: cli.File) -> Text {
  io.read_text(file.path()) catch e { fail Failure.bad_input(e.unquoted()) }
}

fn read_roll(file: cli.File) -> Roll {
  text = read_text(file)
  summoned = roll.parse(text) catch e { fail bad_file(file, "{e}") }
  for line_number in summoned.lines_left_out() {
    warn("{file.text()}: line {line_number} is left out, because its check digit is wrong")
  }

  summoned
}

fn read_calendar(options: Options) -> Calendar {
  text = read_text(options.blackouts)
  terms = blackouts.parse(text) catch e { fail bad_file(options.blackouts, "{e}") }
  Calendar { today: options.today else local_date(), blackouts: terms }
}

fn read_decisions(options: Options) -> Decisions {
  decisions.parse(if options.decisions is some(file) { read_text(file) } else { "" })
}

fn local_date() -> Date {
  local = zone.local(system.time_zone()) catch e { fail Failure.bad_input("{e}") }
  local.to_local(Clock.now()).date
}

// This holds one message at a time, since jurors attach scans and photos.
fn assess_mailbox(
  file: cli.File,
  office: smtp.Address,
  summoned: Roll,
  calendar: Calendar,
  by_sender: Bool,
) -> List<Assessment> {
  var input = io.reader(file.path()), reader = mbox.Reader.new(), assessments = List<Assessment>()
  reader.max_message_bytes = system.no_limit
  reader.trusts_content_length = false  // A sender could use it to swallow the next reply.
  while reader.next(() => input.next()) is some(message) {
    if assessments.is_empty() and replies.is_folder_data(message) { continue }
    assessments.push(judging.assess(replies.read(message, office), summoned, calendar, by_sender))
  }

  assessments
}

// What the clerk's lines changed, each reply's outcome, and all the grants that are now on record.
data Recorded { changes: List<Change>, outcomes: List<Outcome>, grants: List<Grant> }

fn record_grants(
  options: Options,
  assessments: [Assessment],
  decided: Decisions,
  summoned: Roll,
  calendar: Calendar,
) -> Recorded {
  claim if succeeds { io.update returned _ }
  claim if succeeds {
    last ledger.Ledger.to_csv(saved) returned _ and saved.grants == result.grants
  }

  claim if succeeds {
    last settling.settle(settled, dismissed, against) returned due
      and settled == assessments
      and dismissed == decided.dismissed
      and against.roll == summoned
      and due == result.outcomes
  }

  claim before ledger.Ledger.to_csv(saving) {
    last decode_ledger returned was
      and clerk.changes_only_by_moves(was.grants, saving.grants, decided.orders, calendar)
  }

  // Decisions come before any reply, and a bad one stops the run before anything is saved.
  claim before settling.settle(_, _, _) {
    any clerk.carry_out(lines, _, limits, against) returned _ {
      lines == decided and limits == calendar and against.roll == summoned
    }
  }

  claim before ledger.Ledger.to_csv(_) { settling.settle returned _ }
  claim if succeeds {
    last clerk.carry_out returned made and made == result.changes
  }

  var changes = List<Change>(), outcomes = List<Outcome>(), grants = List<Grant>()
  io.update(options.grants.path(), saved => {
    var deferrals = decode_ledger(options.grants, saved, summoned)
    check_outbox(options, deferrals)
    changes = clerk.carry_out(decided, assessments, calendar, edit deferrals) catch e {
      fail Failure.bad_decisions(e.bad_lines)
    }

    outcomes = settling.settle(assessments, decided.dismissed, edit deferrals)
    grants = deferrals.grants
    deferrals.to_csv().into_bytes()
  }) catch io.Error(e) {
    fail Failure.write_failed(e.unquoted())
  }

  Recorded { changes, outcomes, grants }
}

// A lost or misnamed ledger would give every juror a second deferral. The outbox may show that.
fn check_outbox(options: Options, deferrals: Ledger) {
  outbox = io.read(options.out.path()) catch e {
    if e.reason is :missing { return }
    fail Failure.bad_input(e.unquoted())
  }

  stamps = confirmations.stamps_in(outbox) catch e { fail bad_file(options.out, "{e}") }
  if stamps.first_where(stamp => deferrals.find_for_summons(stamp.summons) is none) is some(stray) {
    reason = "it confirms summons {stray.summons}, which {options.grants.text()} has no record of"
    fail bad_file(options.out, "{reason}. Is that the right --grants file?")
  }
}

fn write_confirmations(options: Options, pending: [Grant], office: smtp.Address, summoned: Roll) {
  add_mails(options, pending, office)
  if not pending.is_empty() { record_as_written(options, pending, summoned) }
}

fn add_mails(options: Options, pending: [Grant], office: smtp.Address) {
  claim if succeeds { io.update returned _ }
  claim before confirmations.add_missing(_, confirmed, _, _) { confirmed == pending }

  now = Clock.now()
  io.update(
    options.out.path(),
    outbox => confirmations.add_missing(outbox else [], pending, office, now),
  )
}

fn record_as_written(options: Options, pending: [Grant], summoned: Roll) {
  claim before decode_ledger(_, saved, _) { saved is not none }  // A lost record isn't begun again.
  claim before ledger.Ledger.mark_written(_, marked, move_count) {
    pending.any(grant => grant.summons == marked and grant.move_count() == move_count)
  }

  claim before ledger.Ledger.to_csv(saving) {
    last decode_ledger returned was and ledger.keeps(was.grants, saving.grants)
  }

  io.update(options.grants.path(), saved => {
    if saved is none { fail io.error(options.grants.path(), :missing) }
    var deferrals = decode_ledger(options.grants, saved, summoned)
    for grant in pending { deferrals.mark_written(grant.summons, grant.move_count()) }
    deferrals.to_csv().into_bytes()
  })
}

fn decode_ledger(file: cli.File, saved: [u8]?, summoned: Roll) -> Ledger {
  from summoned

  bytes = saved else return Ledger(summoned)
  text = bytes.utf8() else fail bad_file(file, "it isn't UTF-8")
  ledger.parse(text, summoned) catch e { fail bad_file(file, "{e}") }
}

// The record and the outbox are each read and then replaced, so each needs a file of its own.
fn check_outputs(options: Options) {
  var inputs: List<cli.File> = [options.mailbox, options.roll, options.blackouts]
  if options.decisions is some(file) { inputs.push(file) }
  for output in [options.grants, options.out] {
    if io.stat(output.path()) is some(found) and found.kind is not :file {
      fail bad_file(output, "it isn't an ordinary file")
    }

    for input in inputs {
      if io.is_same_file(input.path(), output.path()) {
        fail bad_file(output, "it's one of the inputs, so it can't be saved to")
      }
    }
  }

  // Unlike is_same_file, this works before the first run has made them.
  if io.is_within(options.out.path(), options.grants.path()) {
    fail Failure.bad_input("--grants and --out name the same file")
  }
}

fn run(options: Options) {
  claim before judging.assess(_, _, _, by_sender) { by_sender == options.by_sender }

  office =
    smtp.Address.parse(options.office) else fail Failure.bad_input("--from isn't an email address")
  check_outputs(options) catch io.Error(e) { fail Failure.bad_input(e.unquoted()) }

  summoned = read_roll(options.roll)
  calendar = read_calendar(options)
  decided = read_decisions(options)
  assessments = assess_mailbox(
    options.mailbox, office, summoned, calendar, options.by_sender,
  ) catch e {
    fail match e {
      io.Error(reason) => Failure.bad_input(reason.unquoted())
      else => bad_file(options.mailbox, "{e}")
    }
  }

  Recorded { changes, outcomes, grants } =
    record_grants(options, assessments, decided, summoned, calendar)
  warn_of_new_blackouts(grants, calendar)
  pending = grants.flat_map(grant => grant.unconfirmed())
  var unfinished: Text? = none
  write_confirmations(options, pending, office, summoned) catch e {
    unfinished = match e {
      Failure(:bad_input(reason) | :write_failed(reason)) => reason
      else => "{e}"
    }
  }

  // The grants stand even if their mails failed, and only this run lists them.
  has_decisions = options.decisions is not none
  io.with_stdout(
    print => print(report.write(assessments, outcomes, changes, has_decisions))
  ) catch e {
    fail Failure.write_failed("the report is incomplete: {e.text()}")
  }

  if unfinished is some(reason) {
    fail Failure.write_failed("{reason}. Run this again to finish writing the confirmations.")
  }
}

// The juror has been given that week, so it's for the clerk to move them.
fn warn_of_new_blackouts(grants: [Grant], calendar: Calendar) {
  for grant in grants {
    if grant.granted_week > calendar.today and calendar.is_blacked_out(grant.granted_week) {
      warn("{grant.summons} was granted the week of {grant.granted_week}, which is now blacked out")
    }
  }
}

fn warn(message: Str) { io.print_error("deferrals: {message}") }

pub fn main() -> u8 {
  options = read_options() catch e { return cli.report(e) }
  run(options) catch failure {
    return match failure {
      :bad_input(message) => io.report(2, "deferrals: {system.unquoted_line(message)}")
      :bad_decisions(lines) => {
        for line in lines {
          warn("{options.decisions?.text() else "--decisions"}: {line}")
        }

        2
      }
      :write_failed(message) => io.report(3, "deferrals: {system.unquoted_line(message)}")
    }
  }

  0
}
