// A plain model of the whole command, for the sample roll and the example's blackouts. It counts
// weeks from the one of 1 March 2027, and its last week is the last that's within six months.
import time { Date }
import extra/mbox
import server/scenarios { CommandResult, read_file, write_file }
import ../replies
import ../samples { date }
import ./harness {
  Command, Mail, decide, lost_outbox, outgoing, recorded, with_example, write_mailbox,
}

table Summons | digits: Str | person: Str | address: Str      | own_week: Int | last_week: Int {
  ann         | "123456782" | "Ann"       | "ann@example.com" | 0             | 25
  ann_anew    | "345678908" | "Ann"       | "ann@example.com" | 5             | 30
  bo          | "234567899" | "Bo"        | "bo@example.com"  | 0             | 26
  cy          | "012345674" | "Cy"        | ""                | 1             | 26
  mistyped    | "123456783" | ""          | ""                | 0             | 0
}

type Week = Int where -2 <= it <= 32

type Step =
  | ask(Summons, Week)
  | ask_from(Summons, Week)
  | doubt(Summons, Week)
  | wait_until(Week)
  | sort
  | sort_without_outbox
  | send

type Steps = List<Step> where it.size <= 16

// The day that's written is so many days after the Monday of the week that's meant.
table Wording | words: Str              | days: Int {
  asks        | "Please defer me to"    | 0
  asks_from   | "I'm available from"    | -4
  doubts      | "I doubt I could serve" | 0
}

// The roll has Ann's address for both of her summonses, and so only Bo's for exactly one.
table Sender | address: Str {
  home       | "home@example.com"
  ann        | "ann@example.com"
  bo         | "bo@example.com"
  bo_shouted | "BO@Example.com"
}

data ModelReply { summons: Summons?, week: Week, wording: Wording, sender: Sender = :home }
data ModelDeferral { summons: Summons, address: Text, week: Int, reply: Int?, unmailed: List<Int> }

// Whose reply it is, and whether that goes by its sender.
fn model_match(reply: ModelReply, by_sender: Bool) -> (Summons, Bool)? {
  if reply.summons is some(summons) {
    return if summons is :mistyped { none } else { (summons, false) }
  }

  if by_sender and reply.sender is :bo | :bo_shouted { (Summons.bo, true) } else { none }
}

fn model_address(summons: Summons, reply: ModelReply?) -> Text? {
  if summons.address != "" { "{summons.address}" } else { "{(try reply).sender.address}" }
}

// A line of the decisions names a reply by its place in the mailbox.
type Place = Int where 0 <= it <= 3
type ModelLine = grant(Summons, Week, Place?) | move(Summons, Week, Place?) | dismiss(Place)

fn ModelLine.reply(self) -> Int? {
  match self {
    :grant(_, _, place) | :move(_, _, place) => place.map(at => Int(at))
    :dismiss(place) => Int(place)
  }
}

fn monday_of(week: Int) -> Date {
  date("2027-03-01").plus_days(7 * week) else panic("that's in 2027")
}

fn model_allowed(summons: Summons, this_week: Int) -> List<Int> {
  var allowed = List<Int>()
  for week in max(this_week, summons.own_week) + 1..=summons.last_week {
    if week is not 4 | 18..=23 { allowed.push(week) }
  }

  allowed
}

fn model_week(reply: ModelReply, summons: Summons, this_week: Int) -> Int? {
  written_week = if reply.wording is :asks_from { reply.week - 1 } else { reply.week }
  if reply.wording is :doubts or written_week <= summons.own_week { return none }
  allowed = model_allowed(summons, this_week)
  if reply.wording is :asks_from { return allowed.first_where(week => week >= reply.week) }
  allowed.min_by(week => ((week - reply.week).abs(), -week))
}

// Returns the lines that the report gives as decided, and the positions of the bad ones.
fn model_decide(
  lines: [ModelLine],
  mailbox: [ModelReply],
  this_week: Int,
  edit deferrals: List<ModelDeferral>,
) -> (List<Text>, List<Int>) {
  var decided = List<Text>(), bad = List<Int>(), named = List<Summons>()
  for at, line in lines {
    (summons, week) = match line {
      :grant(summons, week, _) | :move(summons, week, _) => (summons, Int(week))
      :dismiss(_) => continue
    }

    is_repeated = named.has(summons)
    named.push(summons)
    if not is_repeated and deferrals.any(it => it.summons == summons and it.week == week) {
      continue
    }

    named_reply = if line.reply() is some(place) and place < mailbox.size {
      some(mailbox[place])
    } else {
      none
    }

    if is_repeated or not model_allowed(summons, this_week).has(week) {
      bad.push(at)
    } else if line is :grant(_, _, _)
        and model_address(summons, named_reply) is some(address)
        and not deferrals.any(it => it.summons.person == summons.person) {
      deferrals.push(ModelDeferral { summons, address, week, reply: none, unmailed: [week] })
      decided.push("  Line {at + 1}")
    } else if line is :move(_, _, _)
        and deferrals.find_where(it => it.summons == summons and it.week > this_week) is some(row) {
      deferrals[row].week = week
      deferrals[row].unmailed.push(week)
      decided.push("  Line {at + 1}")
    } else {
      bad.push(at)
    }
  }

  (decided, bad)
}

// Returns the report's headings, each followed by the replies that it lists.
fn model_run(
  mailbox: [ModelReply],
  dismissed: [Int],
  by_sender: Bool,
  this_week: Int,
  edit deferrals: List<ModelDeferral>,
) -> List<Text> {
  var granted = List<Text>(), not_matched = List<Text>(), not_granted = List<Text>()
  for index, reply in mailbox {
    if dismissed.has(index) { continue }
    var line = "  Reply {index + 1} from {reply.sender.address}, \"Number {index + 1}\""
    (summons, is_by_sender) = model_match(reply, by_sender) else {
      not_matched.push(line)
      continue
    }

    if is_by_sender { line.add(sender_note) }
    if deferrals.first_where(it => it.summons.person == summons.person) is some(earlier) {
      if earlier.reply != index { not_granted.push(line) }
    } else if model_week(reply, summons, this_week) is some(week) {
      address = model_address(summons, reply) else panic("every reply has a sender")
      deferrals.push(ModelDeferral { summons, address, week, reply: index, unmailed: [week] })
      granted.push(line)
    } else {
      not_granted.push(line)
    }
  }

  under("Granted:", granted)
    + under("Not matched:", not_matched)
    + under("Matched, but not granted:", not_granted)
}

fn under(heading: Text, lines: List<Text>) -> List<Text> {
  if lines.is_empty() { [] } else { [heading] + lines }
}

fn ModelReply.mail(self, index: Int) -> Mail {
  day = monday_of(@week).plus_days(@wording.days) else panic("that's in 2027")
  number = if @summons is some(summons) { "Summons {summons.digits}. " } else { "" }
  Mail(@sender.address, "Number {index + 1}", "{number}{@wording.words} {day}.")
}

const sender_note = " (matched by sender)"

// The report's headings, its replies without their codes, and the numbers of the clerk's lines. A
// reply's heading is given the note from the line under it.
fn listed_in(printed: Str) -> List<Text> {
  var listed = List<Text>()
  for line in printed.lines() {
    if line.ends_with(sender_note) { listed[listed.size - 1].add(sender_note) }
    if line.starts_with("  Line") { listed.push(line.cut(':').0) }
    if line.ends_with(":") or line.starts_with("  Reply") {
      listed.push(line.cut_text(" [").0 + (line.cut(']').1 else ""))
    }
  }

  listed
}

// The decisions file, where a reply that hasn't come yet has a code that no reply has.
fn model_decisions(lines: [ModelLine]) -> Text {
  codes = mbox.parse(read_file("replies") else "")
    .map(message => replies.read(message, samples.office()).code())
  var text = ""
  for line in lines {
    code = line.reply().map(at => "{codes.get(at) else "0123456789abcdef"}") else ""
    text.add(match line {
      :grant(summons, week, _) => "grant {summons.digits} {monday_of(week)} {code}\n"
      :move(summons, week, _) => "move {summons.digits} {monday_of(week)} {code}\n"
      :dismiss(_) => "dismiss {code}\n"
    })
  }

  text
}

data Model {
  mailbox: List<ModelReply> = [],
  lines: List<ModelLine>? = none,  // none if the clerk keeps no decisions
  deferrals: List<ModelDeferral> = [],
  by_sender: Bool = false,
  this_week: Int = -8,
  due: List<Text> = [],   // the mails that there should have been so far
  sent: List<Text> = [],  // those that were taken from the outbox
}

fn Model.play(edit self, step: Step) {
  match step {
    :ask(summons, week) => @mailbox.push(ModelReply { summons, week, wording: :asks })
    :ask_from(summons, week) => @mailbox.push(ModelReply { summons, week, wording: :asks_from })
    :doubt(summons, week) => @mailbox.push(ModelReply { summons, week, wording: :doubts })
    :wait_until(week) => @this_week = max(@this_week, week)
    :send => {
      @sent.append(outgoing())
      scenarios.remove_file("outbox")
    }
    :sort => @check_run(has_outbox: true)
    :sort_without_outbox => @check_run(has_outbox: false)
  }
}

fn Model.run_command(self, has_outbox: Bool) -> CommandResult {
  var mails = List<Mail>()
  for index, reply in @mailbox { mails.push(reply.mail(index)) }
  write_mailbox(mails)

  var command = Command { today: "{monday_of(@this_week)}", by_sender: @by_sender }
  if not has_outbox { command.out = lost_outbox }
  if @lines is some(lines) { decide(model_decisions(lines), command) } else { command.run() }
}

fn Model.check_run(edit self, has_outbox: Bool) {
  before = (read_file("grants"), read_file("outbox"))
  run = @run_command(has_outbox)
  lines = @lines else []
  var deferrals = @deferrals
  (decided, bad) = model_decide(lines, @mailbox, @this_week, edit deferrals)
  if not bad.is_empty() {
    expect run.exit_code == 2 and run.stdout == ""
    expect run.stderr.lines().map(line => "{line.split(':').get(2) else ""}")
      == bad.map(at => " line {at + 1}")
    expect (read_file("grants"), read_file("outbox")) == before

    // The clerk takes those lines out, and tries again.
    var kept = copy lines
    for at in reverse bad { _ = kept.remove(at) }
    @lines = kept
    @check_run(has_outbox)
    return
  }

  expect run.exit_code == if has_outbox { 0 } else { 3 }
  dismissed = lines.filter_map(line => line.reply())
  expect listed_in(run.stdout)
    == under("Decided by the clerk:", decided)
      + model_run(@mailbox, dismissed, @by_sender, @this_week, edit deferrals)
  expect recorded().map(grant => (grant.summons, grant.granted_week))
    == deferrals.map(it => ("{it.summons.digits}", monday_of(it.week)))
  if has_outbox {
    for edit it in deferrals {
      for week in replace(edit it.unmailed, []) {
        @due.push("{it.address}: {it.summons.digits} {monday_of(week)}")
      }
    }

    mails = @sent + outgoing()
    expect mails == @due
    for grant in recorded() {
      expect mails.last_where(mail => mail.contains(grant.summons))
        == "{grant.email}: {grant.summons} {grant.granted_week}"
    }
  }

  @deferrals = deferrals
}

test "the command agrees with a plain model, run after run" (steps: Steps) with scenarios {
  set_time_limit(120s)
  with_example(() => {
    write_file("roll", samples.roll_text)
    var model = Model {}
    for step in steps + [:sort, :send, :sort] { model.play(step) }
  })
}

// In each round something happens, and then the clerk writes the decisions anew and runs the tool.
type ModelLines = List<ModelLine> where it.size <= 4
data Round { step: Step, lines: ModelLines, has_outbox: Bool }
type Rounds = List<Round> where it.size <= 6

test "the command agrees with the model as the clerk decides" (rounds: Rounds) with scenarios {
  set_time_limit(120s)
  with_example(() => {
    write_file("roll", samples.roll_text)
    var model = Model {}
    model.play(:ask(:bo, 7))
    model.play(:sort_without_outbox)
    for round in rounds {
      model.play(round.step)
      model.lines = round.lines
      model.check_run(round.has_outbox)
    }

    for step in [Step.sort, :send, :sort] { model.play(step) }
  })
}

// In each round a reply comes from any address, and the office may or may not use --by-sender.
data SenderRound { reply: ModelReply, by_sender: Bool, lines: ModelLines?, has_outbox: Bool }
type SenderRounds = List<SenderRound> where it.size <= 6

test "the command agrees with the model by sender" (rounds: SenderRounds) with scenarios {
  set_time_limit(120s)
  with_example(() => {
    write_file("roll", samples.roll_text)
    var model = Model {}
    for round in rounds {
      model.mailbox.push(round.reply)
      model.by_sender = round.by_sender
      model.lines = round.lines
      model.check_run(round.has_outbox)
    }

    for by_sender in [true, false] {
      model.by_sender = by_sender
      model.play(:sort)
    }
  })
}
