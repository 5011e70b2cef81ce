// What the tests in this folder share. They run the real main on a simulated machine.
import extra/mbox
import extra/mime
import server/scenarios { CommandResult, read_file, run_command, write_file }
import ../confirmations
import ../ledger { Grant }
import ../main
import ../samples

pub const example_mailbox: [u8] = embed "../../example/replies.mbox"
pub const example_roll: [u8] = embed "../../example/roll.csv"
pub const example_blackouts: [u8] = embed "../../example/blackouts.txt"
pub const example_report: [u8] = embed "../../test/report.txt"
pub const example_stamps: List<Text> = ["123456782 2027-04-05", "234567899 2027-06-28"]

// The machine starts with the files in example/. Ann and Bo, who are first on its roll, are both
// summoned for Monday 1 March.
pub fn with_example(scene: fn()) {
  files = [("replies", example_mailbox), ("roll", example_roll), ("blackouts", example_blackouts)]
  scenarios.run(main.main, autostart: false, files: files, scene)
}

pub const office_roll = """
  summons,name,email,service_date
  410000004,Ann Lee,ann@example.com,2027-03-01
  410001374,Bo Diaz,bo@example.com,2027-03-01
  410002745,Cy Park,cy@example.com,2027-03-01
  410004113,Di Shah,di@example.com,2027-03-01
  410005482,Ed Ray,ed@example.com,2027-03-01
  410006852,Flo Kent,flo@example.com,2027-03-01
  410008221,Gus Hall,gus@example.com,2027-03-01
  410009591,Hal Moss,hal@example.com,2027-03-01
  """

pub const recess = "2027-07-05 to 2027-08-13\n"

// The machine starts with that roll and that recess, and no mailbox.
pub fn with_office(scene: fn()) {
  files = [("roll", office_roll.bytes), ("blackouts", recess.bytes)]
  scenarios.run(main.main, autostart: false, files: files, scene)
}

// A reply has no From or Subject if that's empty. Each of its other headers ends its own line.
pub data Mail { sender: Text, subject: Text, text: Text, other_headers: Text = "" }

pub fn Mail.new(sender: Str, subject: Str, text: Str) -> Mail { Mail { sender, subject, text } }

// A reply's Message-ID, and so its code, depends on its place in the mailbox.
pub fn write_mailbox(mails: [Mail]) {
  var text = ""
  for index, mail in mails {
    text.add("From -\n")
    if mail.sender != "" { text.add("From: {mail.sender}\n") }
    if mail.subject != "" { text.add("Subject: {mail.subject}\n") }
    text.add("Message-ID: <r{index + 1}@example.com>\n{mail.other_headers}\n{mail.text}\n\n")
  }

  write_file("replies", text)
}

// For replies of which only the text matters.
pub fn write_replies(texts: [Str]) {
  write_mailbox(texts.map(text => Mail("a@example.com", "", text)))
}

pub data Command {
  mailbox: Text = "replies",
  office: Text = "jury@court.example",
  today: Text? = "2027-01-07",
  grants: Text = "grants",
  out: Text = "outbox",
  decisions: Text? = none,
  by_sender: Bool = false,
}

// Each option, with its value.
pub fn Command.options(self) -> List<Text> {
  var options: List<Text> = [
    "--roll roll",
    "--blackouts blackouts",
    "--from {@office}",
    "--grants {@grants}",
    "--out {@out}",
  ]
  if @today is some(today) { options.push("--today {today}") }
  if @decisions is some(file) { options.push("--decisions {file}") }
  if @by_sender { options.push("--by-sender") }
  options
}

pub fn Command.line(self) -> Text { "{@mailbox} {@options().join(" ")}" }

pub fn Command.run(self) -> CommandResult { run_command(@line()) }

pub fn sort_replies() -> CommandResult { Command {}.run() }

// Runs the command with these lines as its decisions.
pub fn decide(lines: Str, command: Command = Command {}) -> CommandResult {
  write_file("decisions", lines)
  Command { ..command, decisions: "decisions" }.run()
}

// It's in a folder that doesn't exist, so a run saves its grants and fails to confirm them.
pub const lost_outbox = "nowhere/outbox"

// The report of a run that has to succeed, without its last line end.
pub fn report_of(run: CommandResult) -> Text {
  expect run.exit_code == 0
  run.stdout.trim_suffix("\n")
}

pub fn recorded() -> List<Grant> {
  ledger.parse(read_file("grants") else return [], samples.empty_roll).grants
}

// What each mail in the outbox confirms.
pub fn confirmed() -> List<Text> {
  confirmations.stamps_in(read_file("outbox") else "").map(stamp => "{stamp.summons} {stamp.week}")
}

// Whom each mail in the outbox goes to, and what it confirms.
pub fn outgoing() -> List<Text> {
  mbox.parse(read_file("outbox") else "").map(message => {
    headers = mime.Headers.parse(message.bytes)
    recipients = mime.parse_mailboxes_strict(headers.get("to") else []).map(to => to.address)
    "{recipients.join(", ")}: {headers.get_text("x-deferral") else ""}"
  })
}

pub fn refusal(message: Str) -> CommandResult {
  CommandResult { exit_code: 2, stderr: "deferrals: {message}\n" }
}

// An earlier version wrote this, when it read the first and the last of its replies otherwise.
pub const earlier_record = """
  summons,juror_id,name,email,service_date,requested_week,granted_week,reply,confirmation
  410000004,,Ann Lee,ann@example.com,2027-03-01,2027-04-05,2027-04-05,a68091d7f65d1656,written
  410001374,,Bo Diaz,bo@example.com,2027-03-01,2027-04-05,2027-04-05,7d49c9f2fdffc5a5,written
  410002745,,Cy Park,cy@example.com,2027-03-01,2027-05-24,2027-05-24,78810869265bfec7,written
  """
