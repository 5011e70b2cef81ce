import ./blackouts
import ./judging { assess }
import ./replies { Reply }
import ./samples { date, reply }
import ./weeks { Calendar }

fn sort(
  mailbox: [Reply],
  edit deferrals: Ledger,
  today: Str = "2027-01-07",
  dismissed: [Reply] = [],
) -> List<Outcome> {
  calendar = Calendar { today: date(today), blackouts: blackouts.parse("2027-04-12") }
  codes = Set.of(dismissed.map(it => it.code()))
  settle(mailbox.map(it => assess(it, samples.summoned, calendar)), codes, edit deferrals)
}

// What becomes of a reply when the record is empty.
pub fn sort_alone(only: Reply, today: Str = "2027-01-07") -> Outcome {
  var deferrals = Ledger(samples.summoned)
  sort([only], edit deferrals, today)[0]
}

test "a deferral on record stands, even if its reply wouldn't be granted now" {
  earlier = reply(each("Defer me to 5 April 2026", "I doubt I could serve 5 April"), "123456782")
  :granted(grant) = sort_alone(reply("Defer 123456782 to 8 March")) else panic("not granted")
  on_record = Grant { ..grant, reply_code: earlier.code() }
  var deferrals = Ledger(samples.summoned)
  deferrals.add(on_record)
  expect sort([earlier], edit deferrals) is [:seen_before]
  expect deferrals.grants == [on_record]
}

test "a juror's first clear request wins, even over one under another summons" {
  var deferrals = Ledger(samples.summoned)
  mailbox = [
    reply("Defer 123456782 please"),
    reply("Defer 123456782 to 5 April"),
    reply("Defer 123456782 to 5 April"),
    reply("Defer 123456782 to 3 May"),
    reply("Defer 345678908 to 3 May"),
    reply("Never mind about 123456782"),
  ]
  expect sort(mailbox, edit deferrals) is [
    :not_granted(_, _),
    :granted(_),
    :seen_before,
    :already_deferred(_),
    :already_deferred(_),
    :already_deferred(_),
  ]
  expect deferrals.grants.map(grant => grant.granted_week) == [date("2027-04-05")]
}

test "a dismissed reply gives way to the juror's next, and undoes no deferral" {
  var deferrals = Ledger(samples.summoned)
  mailbox = [reply("Defer 123456782 to 5 April"), reply("Defer 123456782 to 3 May"), reply("Hi")]
  expect sort(mailbox, edit deferrals, dismissed: mailbox[..1])
    is [:dismissed, :granted(_), :not_matched(_)]
  expect sort(mailbox, edit deferrals, dismissed: mailbox[1..])
    is [:already_deferred(_), :dismissed, :dismissed]
  expect deferrals.grants.map(grant => grant.granted_week) == [date("2027-05-03")]
}

table Summons | digits: Str | person: Str {
  ann         | "123456782" | "Ann Lee"
  ann_anew    | "345678908" | "Ann Lee"
  cy          | "012345674" | "Cy Park"
  mistyped    | "123456783" | ""
}

test "each person gets one deferral, and a later run grants nothing" (
  requests: List<(Summons, u8)>,
  days_later: u8,
) {
  mailbox = requests.map(((which, days)) => {
    wanted = date("2027-04-12").plus_days(days) else panic("that's in 2027")
    reply("Defer {which.digits} to {wanted}")
  })

  var people = List<Text>(), deferrals = Ledger(samples.summoned)
  for (which, _) in requests {
    if which != :mistyped { _ = people.push_unique(which.person) }
  }

  _ = sort(mailbox, edit deferrals)
  expect deferrals.grants.map(grant => grant.name) == people

  var reloaded = ledger.parse(deferrals.to_csv(), samples.summoned)
  later = date("2027-01-07").plus_days(days_later) else panic("that's in 2027")
  expect not sort(mailbox, edit reloaded, "{later}").any(outcome => outcome is :granted(_))
  expect reloaded.grants == deferrals.grants
}

// One run's roll has each of three summonses at one of two addresses, or not at all. A new reply
// comes from one of those, with one of the numbers or none.
type Row = u8 where it <= 2
data Run { homes: [Bool?; 3], from: Bool, number: Row? }
type Runs = List<Run> where it.size <= 6

test "no reply gets a second deferral by its sender, however the roll changes" (runs: Runs) {
  numbers = ["123456782", "234567899", "345678908"]
  calendar = Calendar { today: date("2027-01-07"), blackouts: [] }
  var mailbox = List<Reply>(), saved = Ledger(samples.empty_roll).to_csv()
  for run in runs {
    var text = "summons,name,email,service_date\n"
    for row, home in run.homes {
      if home is some(at) { text.add("{numbers[row]},Kim,{at}@example.com,2027-03-01\n") }
    }

    summoned = roll.parse(text)
    subject = "Reply {mailbox.size}. {run.number.map(row => "{numbers[row]}") else ""}"
    mailbox.push(reply("Please defer me to 5 April.", subject, "{run.from}@example.com"))
    assessments = mailbox.map(it => assess(it, summoned, calendar, by_sender: true))
    var deferrals = ledger.parse(saved, summoned)
    granted_before = deferrals.grants.map(grant => grant.reply_code)
    for at, outcome in settle(assessments, Set(), edit deferrals) {
      assessment = assessments[at]
      :grantable(grant) = assessment.finding else continue
      if deferrals.find_for_summons(grant.summons) is some(deferral) {
        expect outcome is not :granted(_)
          or not (assessment.is_by_sender() and granted_before.has(deferral.reply_code))
      } else {
        expect assessment.is_by_sender() and granted_before.has(grant.reply_code)
        expect outcome is :not_matched(why)
          and assess(mailbox[at], summoned, calendar).finding is :unmatched(usual)
          and why == usual
      }
    }

    saved = deferrals.to_csv()
  }
}
