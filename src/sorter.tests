import ./blackouts { Term }
import ./body
import ./samples { date }

fn reply(text: Str, subject: Str = "", sender: Str = "home@example.com") -> Reply {
  Reply { sender, subject, body: body.split(text) }
}

fn sort(
  mailbox: [Reply],
  edit deferrals: Ledger,
  today: Str = "2027-01-07",
  dismissed: [Reply] = [],
) -> List<Outcome> {
  sample = roll.parse(samples.roll_text)
  calendar = Calendar { today: date(today), blackouts: blackouts.parse("2027-04-12") }
  codes = Set.of(dismissed.map(it => it.fingerprint()))
  settle(mailbox.map(it => assess(it, sample, calendar)), codes, sample, edit deferrals)
}

fn sort_alone(only: Reply, today: Str = "2027-01-07") -> Outcome {
  var deferrals = Ledger()
  sort([only], edit deferrals, today)[0]
}

test "a request for a blackout week gets the nearest, at the roll's address" {
  :granted(grant) =
    sort_alone(reply("Defer me to 13 April", "Summons 123456782")) else panic("not granted")
  expect grant.requested_week == date("2027-04-12") and grant.granted_week == date("2027-04-19")
  expect grant.email == "ann@example.com" and grant.confirmation == :pending
}

test "the sender's address is used only if the roll has none" {
  text = "Defer 012345674 to 5 April"
  expect sort_alone(reply(text)) is :granted(Grant { email: "home@example.com", .. })
  expect sort_alone(reply(text, sender: "root")) is :not_granted(_, :no_address)
}

test "a quotation may give the number, but never the week" {
  quotation = "\n> Summons 123456782. You may defer to 3 May."
  expect sort_alone(reply("I'd like 5 April{quotation}")) is :granted(_)
  expect sort_alone(reply("Thanks{quotation}")) is :not_granted(_, :unclear(:no_week))
  expect sort_alone(reply("Defer 123456783 to 5 April{quotation}"))
    is :not_matched(:mismatch(:bad_check_digit(_)))
}

test "the court's own words don't ask for a week, however they're quoted" {
  offer = "You can request the week of 5 April."
  text: Text = each(
    "I will attend.\n\n-------- Original message --------From: Jury Office\n{offer}",
    "I will attend.\n\nOn Monday, the court wrote:\u{a0}\n\n{offer}",
    "I will attend.\n\nOn Monday, the court wrote: Dear juror,\n\n{offer}",
    "I will attend.\n\nDe: Jury Office\nEnviado: lunes\n\n{offer}",
    body.html_to_text(
      "I will attend.<blockquote><table><tr><td>{offer}</td></tr></table></blockquote>"
    ),
    body.html_to_text("<pre>I will attend.\n\n&gt; {offer}</pre>"),
  )
  expect sort_alone(reply(text, "Summons 123456782")) is :not_granted(_, :unclear(:no_week))
}

test "an HTML reply gets the week that a reader would see" {
  page =
    each("Defer me to <s>3 May</s> April 1", "<h4>Defer me to April 1</h4><h4>2 Elm Street</h4>")
  :granted(grant) =
    sort_alone(reply(body.html_to_text(page), "123456782")) else panic("not granted")
  expect grant.requested_week == date("2027-03-29")
}

test "only the juror's own number may come before the date" {
  expect sort_alone(reply("Defer 1234 5678 2 to 5 April")) is :granted(_)
  expect sort_alone(reply("Defer 555 0100 to 5 April", "Summons 123456782"))
    is :not_granted(_, :unclear(:no_week))
}

test "a doubted reply, or one that comes too late, gets nothing" {
  asking = reply("Defer 123456782 to 5 April")
  expect sort_alone(Reply { ..asking, doubt: :automatic }) is :not_matched(:doubted(:automatic))
  expect sort_alone(asking, today: "2027-09-01") is :not_granted(_, :no_week_left)
}

test "a later week that isn't allowed gets the nearest one that is" {
  (wanted, today, week) =
    each(("6 December 2027", "2027-01-07", "2027-08-23"), ("8 March", "2027-03-09", "2027-03-15"))
  :granted(grant) =
    sort_alone(reply("Defer 123456782 to {wanted}"), today) else panic("not granted")
  expect grant.granted_week == date(week)
}

test "a Sunday that leads into the original week isn't an earlier week" {
  expect sort_alone(reply("Defer 234567899 to 28 February")) is :not_granted(_, :unclear(:no_week))
}

test "a deferral on record stands, even if its reply wouldn't be granted now" {
  earlier = reply(each("Defer me to 5 April 2026", "I doubt I could serve 5 April"), "123456782")
  :granted(grant) = sort_alone(reply("Defer 123456782 to 8 March")) else panic("not granted")
  on_record = Grant { ..grant, reply: earlier.fingerprint() }
  var deferrals = Ledger()
  deferrals.add(on_record)
  expect sort([earlier], edit deferrals) is [:seen_before]
  expect deferrals.grants == [on_record]
}

test "a juror's first clear request wins, even over one under another summons" {
  var deferrals = Ledger()
  mailbox = [
    reply("Defer 123456782 please"),
    reply("Defer 123456782 to 5 April"),
    reply("Defer 123456782 to 5 April"),
    reply("Defer 123456782 to 3 May"),
    reply("Defer 345678908 to 3 May"),
    reply("Never mind about 123456782"),
  ]
  expect sort(mailbox, edit deferrals) is [
    :not_granted(_, _),
    :granted(_),
    :seen_before,
    :already_deferred(_),
    :already_deferred(_),
    :already_deferred(_),
  ]
  expect deferrals.grants.map(grant => grant.granted_week) == [date("2027-04-05")]
}

test "a dismissed reply gives way to the juror's next, and undoes no deferral" {
  var deferrals = Ledger()
  mailbox = [reply("Defer 123456782 to 5 April"), reply("Defer 123456782 to 3 May"), reply("Hi")]
  expect sort(mailbox, edit deferrals, dismissed: mailbox[..1])
    is [:dismissed, :granted(_), :not_matched(_)]
  expect sort(mailbox, edit deferrals, dismissed: mailbox[1..])
    is [:already_deferred(_), :dismissed, :dismissed]
  expect deferrals.grants.map(grant => grant.granted_week) == [date("2027-05-03")]
}

table Summons | digits: Str | person: Str {
  ann         | "123456782" | "Ann Lee"
  ann_anew    | "345678908" | "Ann Lee"
  cy          | "012345674" | "Cy Park"
  mistyped    | "123456783" | ""
}

test "each person gets one deferral, and a later run grants nothing" (
  requests: List<(Summons, u8)>,
  days_later: u8,
) {
  mailbox = requests.map(((which, days)) => {
    wanted = date("2027-04-12").plus_days(days) else panic("that's in 2027")
    reply("Defer {which.digits} to {wanted}")
  })

  var people = List<Text>(), deferrals = Ledger()
  for (which, _) in requests {
    if which != :mistyped { _ = people.push_unique(which.person) }
  }

  _ = sort(mailbox, edit deferrals)
  expect deferrals.grants.map(grant => grant.name) == people

  var reloaded = ledger.parse(deferrals.to_csv())
  later = date("2027-01-07").plus_days(days_later) else panic("that's in 2027")
  expect not sort(mailbox, edit reloaded, "{later}").any(outcome => outcome is :granted(_))
  expect reloaded.grants == deferrals.grants
}

// These count days from Monday 1 March 2027.
type ServiceDay = Int where 0 <= it <= 6
type FreeDay = Int where 12 <= it <= 200
type Today = Int where -50 <= it <= 100
type Terms = List<(FreeDay, u8)> where it.size <= 3

fn day_at(days: Int) -> Date {
  date("2027-03-01").plus_days(days) else panic("that's near 2027")
}

const earliest_wordings: List<Text> = [
  "I'm available from DAY.",
  "Please defer me until DAY",
  "Could you postpone it till\nthe DAY?",
  "I am free starting on Tuesday, DAY.",
  "I could serve beginning Wed DAY.",
  "Commencing on Friday the DAY, please",
  "From DAY would suit me",
  "Please defer me to the week of MONDAY. I'm available from DAY.",
  "My boss says I'm free from DAY. Please defer me to MONDAY.",
  "Please defer me until the week of MIDWEEK.",
  "Please defer me until the week commencing Wednesday, MIDWEEK.",
  "I'm available from w/c MIDWEEK.",
]

test "a juror gets the first allowed week on or after their earliest day" (
  service: ServiceDay,
  free: FreeDay,
  today: Today,
  terms: Terms,
) {
  summoned = roll.parse("summons,name,email,service_date\n123456782,Ann,,{day_at(service)}\n")
  closed =
    terms.map(((first, days)) => Term { first: day_at(first), last: day_at(first + days / 4) })
  calendar = Calendar { today: day_at(today), blackouts: closed }

  // Each service date here is in March, so its six months end 184 days later.
  var first_allowed: Date? = none
  for start in reverse max(free, today + 1)..=service + 180 {
    is_open = terms.all(((first, days)) => start + 4 < first or first + days / 4 < start)
    if start % 7 == 0 and is_open { first_allowed = day_at(start) }
  }

  monday = free.round_up(7)
  for wording in earliest_wordings {
    text = wording
      .replace("MONDAY", "{day_at(monday)}")
      .replace("MIDWEEK", "{day_at(monday + 2)}")
      .replace("DAY", "{day_at(free)}")
    finding = assess(reply(text, "Summons 123456782"), summoned, calendar).finding
    if finding is :grantable(grant) {
      expect grant.granted_week >= day_at(free)
      expect grant.granted_week == first_allowed and grant.requested_week == day_at(monday)
    } else {
      expect first_allowed is none and finding is :ungrantable(_, :no_week_left)
    }
  }
}

type NineDigits = Int where 0 <= it <= 999_999_999

// The two numbers that a reply is listed for.
fn clash_in(text: Str, subject: Str) -> Text? {
  :not_matched(:mismatch(:two_numbers(first, second))) =
    sort_alone(reply(text, subject)) else return none
  "{first} {second}"
}

test "a second unbroken number defers nobody, wherever it's written" (drawn: NineDigits) {
  other = drawn.zero_pad(9)
  if other == "123456782" { return }
  request = "Please defer me to 5 April.\n\n> Summons 123456782"
  for own in ["123456782", "1234-5678-2", "123 456 782"] {
    for (first, second, in_order) in [
      ("{own}", other, "123456782 {other}"),
      (other, "{own}", "{other} 123456782"),
    ] {
      expect clash_in("{second}. {request}", first) == in_order
      expect clash_in(request, "{first} and {second}") == in_order
      expect clash_in("{request}\n\n{first}, J{second}, {first}", "") == in_order
    }
  }

  for joint in [" ", "\n", "/", ".", "-", " 1 ", "x", ", +44 "] {
    expect clash_in("123456782{joint}{other}. {request}", "Summons 123456782")
      == "123456782 {other}"
  }
}

test "a number that's broken up, quoted or of another length doesn't get in the way" {
  other = each(
    "62704-1234",
    "555 010 011",
    "555.010.011",
    "555'010'011",
    "987654321-01",
    "98765432",
    "2175550100",
    "123456782",
    "> 987654321",
  )
  expect sort_alone(reply("Please defer me to 5 April.\n\n{other}", "123456782")) is :granted(_)
}

const left_out = "567890125"  // Its check digit fails.

// What becomes of a reply from Bo's address, with --by-sender and without.
fn from_bo(text: Str, subject: Str = "") -> (Assessment, Assessment) {
  sample = roll.parse("{samples.roll_text}\n{left_out},Ed Ray,ed@example.com,2027-03-01,")
  calendar = Calendar { today: date("2027-01-07"), blackouts: [] }
  sent = reply(text, subject, "bo@example.com")
  (assess(sent, sample, calendar, by_sender: true), assess(sent, sample, calendar))
}

test "two unbroken numbers defer nobody, whoever sent them" (drawn: NineDigits) {
  other = drawn.zero_pad(9)
  request = "Please defer me to 5 April."
  for first in ["234567899", "123456782", "123456783", "456789015"] {
    if first == other { continue }
    for (text, subject) in [
      ("{request} {other}", "{first}"),
      ("{other} and {first}. {request}", ""),
      (request, "{first}-{other}"),
      (request, "{first} {first} {other}"),
    ] {
      (with_option, without) = from_bo(text, subject)
      expect with_option.finding is :unmatched(why)
        and without.finding is :unmatched(usual)
        and why == usual
      expect not with_option.is_by_sender()
    }
  }
}

test "the sender decides if the numbers are nobody else's" {
  numbers = each(
    "456789015, I repeat, 456789015",
    "456789015\nSpringfield, IL 62704-1234",
    "456789015\n> 234567899",
    "1234567820 or 9123456782",
    "Box 1234, room 5678, floor 2",
  )
  (with_option, without) = from_bo("Please defer me to 5 April.\n\n{numbers}")
  expect without.finding is :unmatched(:mismatch(_)) and with_option.is_by_sender()
  expect with_option.finding is :grantable(Grant { summons: "234567899", .. })
}

test "the sender doesn't decide if a number may be someone else's" {
  numbers = each(
    "234567890",
    "456789015\n> 123456782",
    "234567890 and 1234-5678-2",
    "2345-6789-9 and 1234-5678-2",
    "> 234567899 and 123456782",
  )
  (with_option, _) = from_bo("Please defer me to 5 April.\n\n{numbers}")
  expect with_option.finding is :unmatched(:mismatch(_)) and not with_option.is_by_sender()
}

table Joint | text: Str {
  space     | " "
  hyphen    | "-"
  dash      | " – "
  dot       | "."
  slash     | "/"
  comma     | ","
  bracket   | ") "
  line      | "\n"
}

// What may be beside a number. A month takes the group next to it for a day.
table Neighbor | text: Str {
  word         | "number"
  digit        | "1"
  phone        | "555 0100"
  zip          | "62704-1234"
  old_number   | "456789015"
  month        | "May"
  day          | "4/19"
}

// How a number is typed: what comes after each digit but the last, and what's on either side.
data Typing { joints: [Joint?; 8], before: (Neighbor, Joint), after: (Joint, Neighbor) }

// Bo's request, with the number in its subject, in his own words, and in a quotation.
fn from_bo_with(digits: Str, typing: Typing) -> List<Assessment> {
  var typed = "{typing.before.0.text}{typing.before.1.text}"
  for at, joint in typing.joints { typed.add("{digits[at..at + 1]}{joint?.text else ""}") }
  typed.add("{digits[8..]}{typing.after.0.text}{typing.after.1.text}")

  request = "Please defer me to 5 April.\n\n"
  [
    from_bo(request, typed.replace("\n", " ")).0,
    from_bo("{request}{typed}").0,
    from_bo("{request}62704-1234\n> {typed.replace("\n", "\n> ")}").0,
  ]
}

test "no reply with another row's number is matched by its sender" (typing: Typing) {
  for digits in ["123456782", "012345674", left_out] {
    for joints in [typing.joints, [none; 8]] {
      expect not from_bo_with(digits, Typing { ..typing, joints }).any(it => it.is_by_sender())
    }
  }
}

test "the sender's own number doesn't stop the match, however it's typed" (typing: Typing) {
  expect from_bo_with("234567899", typing)[2].finding
    is :grantable(Grant { summons: "234567899", .. })
}

test "a wrong check digit stops the match if it's unbroken and not quoted" (drawn: NineDigits) {
  request = "Please defer me to 5 April.\n\n"
  for last in 0..=9 {
    digits = (drawn / 10 * 10 + last).zero_pad(9)
    if digits == left_out or samples.roll_text.replace("-", "").contains(digits) { continue }
    is_old = summons.Number.parse(digits) is not none
    expect from_bo(request, "Summons {digits}").0.is_by_sender() == is_old
    expect from_bo("{request}J{digits} 555 0100").0.is_by_sender() == is_old
    expect from_bo("{request}> {digits}").0.is_by_sender()
    expect from_bo("{request}{digits[..5]}-{digits[5..]}").0.is_by_sender()
  }
}

test "an old number before the date isn't part of asking, even from the juror's address" {
  (with_option, _) = from_bo("Please defer summons 456789015 to 5 April.")
  expect with_option.finding is :ungrantable(_, :unclear(:no_week)) and with_option.is_by_sender()
}

// One run's roll has each of three summonses at one of two addresses, or not at all. A new reply
// comes from one of those, with one of the numbers or none.
type Row = u8 where it <= 2
data Run { homes: [Bool?; 3], from: Bool, number: Row? }
type Runs = List<Run> where it.size <= 6

test "no reply gets a second deferral by its sender, however the roll changes" (runs: Runs) {
  numbers = ["123456782", "234567899", "345678908"]
  calendar = Calendar { today: date("2027-01-07"), blackouts: [] }
  var mailbox = List<Reply>(), deferrals = Ledger()
  for run in runs {
    var text = "summons,name,email,service_date\n"
    for row, home in run.homes {
      if home is some(at) { text.add("{numbers[row]},Kim,{at}@example.com,2027-03-01\n") }
    }

    summoned = roll.parse(text)
    subject = "Reply {mailbox.size}. {run.number.map(row => "{numbers[row]}") else ""}"
    mailbox.push(reply("Please defer me to 5 April.", subject, "{run.from}@example.com"))
    assessments = mailbox.map(it => assess(it, summoned, calendar, by_sender: true))
    deferrals = ledger.parse(deferrals.to_csv())
    granted_before = deferrals.grants.map(grant => grant.reply)
    for at, outcome in settle(assessments, Set(), summoned, edit deferrals) {
      assessment = assessments[at]
      :grantable(grant) = assessment.finding else continue
      if deferrals.find(grant.summons, none) is some(deferral) {
        expect outcome is not :granted(_)
          or not (assessment.is_by_sender() and granted_before.has(deferral.reply))
      } else {
        expect assessment.is_by_sender() and granted_before.has(grant.reply)
        expect outcome is :not_matched(why)
          and assess(mailbox[at], summoned, calendar).finding is :unmatched(usual)
          and why == usual
      }
    }
  }
}

table Salutation | words: Str {
  dear           | "Dear"
  hi             | "Hi"
  hello          | "hello,"
  morning        | "Good morning"
  afternoon      | "Good Afternoon,"
  evening        | "GOOD EVENING"
  honor          | "Your Honor"
}

table NameWord | word: Str {
  title        | "Ms"
  dotted       | "Dr."
  initials     | "U.S."
  of           | "of"
  irish        | "O’Neil"
  hyphenated   | "Ki-moon"
  accented     | "Émile"
  combining    | "Nu\u{301}n\u{303}ez"
  month        | "May"
  like_i       | "Ian"
}

type Name = List<NameWord> where it.size <= 4

fn greeting_of(salutation: Salutation, name: Name) -> Text {
  salutation.words + name.map(part => " {part.word}").join("")
}

// The week that the text gets by itself, if it gets one.
fn week_for(text: Str) -> Date? {
  if sort_alone(reply(text, "Summons 123456782")) is :granted(grant) {
    grant.granted_week
  } else {
    none
  }
}

test "a reply gets the same week with a greeting as without" (salutation: Salutation, name: Name) {
  above = each("", "\u{a0}\n", "> Your summons\n\n")
  for text in [
    "I would like to defer my jury service to 5 April.",
    "Week of 5 April",
    "5 April would suit me",
    "19 would suit me",
    "I doubt\nI could serve 5 April",
    "Dates I cannot do:\nWeek of 5 April",
  ] {
    for ending in ["", ":", ",", " -", "—", "!", "...", ":\n", ":\u{a0}\r"] {
      expect week_for("{above}{greeting_of(salutation, name)}{ending}\n{text}") == week_for(text)
    }
  }
}

test "no other line is taken for a greeting" (salutation: Salutation, name: Name) {
  greeting = "{greeting_of(salutation, name.first_items(2))} Smith"
  for line in [
    "{greeting} I",
    "{greeting}/I'm",
    "{greeting} I’D",
    "{greeting} I've",
    "{greeting} doubts",
    "{greeting}—unsure",
    "{greeting} 77",
    "{greeting} Smith Smith Smith Smith",
    "Oh {greeting}",
    "Dearest Smith",
    "Good Smith",
    "Thanks.\n{greeting}",
  ] {
    expect week_for("{line}\nI could serve 5 April") is none
  }
}
