import ./blackouts { Term }
import ./body
import ./samples { date, reply }
import ./settling { sort_alone }

test "a request for a blackout week gets the nearest, at the roll's address" {
  :granted(grant) =
    sort_alone(reply("Defer me to 13 April", "Summons 123456782")) else panic("not granted")
  expect grant.requested_week == date("2027-04-12") and grant.granted_week == date("2027-04-19")
  expect grant.email == "ann@example.com" and grant.confirmation == :pending
}

test "the sender's address is used only if the roll has none" {
  text = "Defer 012345674 to 5 April"
  expect sort_alone(reply(text)) is :granted(Grant { email: "home@example.com", .. })
  expect sort_alone(reply(text, sender: "root")) is :not_granted(_, :no_address)
}

test "a quotation may give the number, but never the week" {
  quotation = "\n> Summons 123456782. You may defer to 3 May."
  expect sort_alone(reply("I'd like 5 April{quotation}")) is :granted(_)
  expect sort_alone(reply("Thanks{quotation}")) is :not_granted(_, :unclear(:no_week))
  expect sort_alone(reply("Defer 123456783 to 5 April{quotation}"))
    is :not_matched(:mismatch(:bad_check_digit(_)))
}

test "the court's own words don't ask for a week, however they're quoted" {
  offer = "You can request the week of 5 April."
  text: Text = each(
    "I will attend.\n\n-------- Original message --------From: Jury Office\n{offer}",
    "I will attend.\n\nOn Monday, the court wrote:\u{a0}\n\n{offer}",
    "I will attend.\n\nOn Monday, the court wrote: Dear juror,\n\n{offer}",
    "I will attend.\n\nDe: Jury Office\nEnviado: lunes\n\n{offer}",
    body.html_to_text(
      "I will attend.<blockquote><table><tr><td>{offer}</td></tr></table></blockquote>"
    ),
    body.html_to_text("<pre>I will attend.\n\n&gt; {offer}</pre>"),
  )
  expect sort_alone(reply(text, "Summons 123456782")) is :not_granted(_, :unclear(:no_week))
}

test "an HTML reply gets the week that a reader would see" {
  page =
    each("Defer me to <s>3 May</s> April 1", "<h4>Defer me to April 1</h4><h4>2 Elm Street</h4>")
  :granted(grant) =
    sort_alone(reply(body.html_to_text(page), "123456782")) else panic("not granted")
  expect grant.requested_week == date("2027-03-29")
}

test "only the juror's own number may come before the date" {
  expect sort_alone(reply("Defer 1234 5678 2 to 5 April")) is :granted(_)
  expect sort_alone(reply("Defer 555 0100 to 5 April", "Summons 123456782"))
    is :not_granted(_, :unclear(:no_week))
}

test "a doubted reply, or one that comes too late, gets nothing" {
  asking = reply("Defer 123456782 to 5 April")
  expect sort_alone(Reply { ..asking, doubt: :automatic }) is :not_matched(:doubted(:automatic))
  expect sort_alone(asking, today: "2027-09-01") is :not_granted(_, :no_week_left)
}

test "a later week that isn't allowed gets the nearest one that is" {
  (wanted, today, week) =
    each(("6 December 2027", "2027-01-07", "2027-08-23"), ("8 March", "2027-03-09", "2027-03-15"))
  :granted(grant) =
    sort_alone(reply("Defer 123456782 to {wanted}"), today) else panic("not granted")
  expect grant.granted_week == date(week)
}

test "a Sunday that leads into the original week isn't an earlier week" {
  expect sort_alone(reply("Defer 234567899 to 28 February")) is :not_granted(_, :unclear(:no_week))
}

// These count days from Monday 1 March 2027.
type ServiceDay = Int where 0 <= it <= 6
type FreeDay = Int where 12 <= it <= 200
type Today = Int where -50 <= it <= 100
type Terms = List<(FreeDay, u8)> where it.size <= 3

fn day_at(days: Int) -> Date {
  date("2027-03-01").plus_days(days) else panic("that's near 2027")
}

const earliest_wordings: List<Text> = [
  "I'm available from DAY.",
  "Please defer me until DAY",
  "Could you postpone it till\nthe DAY?",
  "I am free starting on Tuesday, DAY.",
  "I could serve beginning Wed DAY.",
  "Commencing on Friday the DAY, please",
  "From DAY would suit me",
  "Please defer me to the week of MONDAY. I'm available from DAY.",
  "My boss says I'm free from DAY. Please defer me to MONDAY.",
  "Please defer me until the week of MIDWEEK.",
  "Please defer me until the week commencing Wednesday, MIDWEEK.",
  "I'm available from w/c MIDWEEK.",
]

test "a juror gets the first allowed week on or after their earliest day" (
  service: ServiceDay,
  free: FreeDay,
  today: Today,
  terms: Terms,
) {
  summoned = roll.parse("summons,name,email,service_date\n123456782,Ann,,{day_at(service)}\n")
  closed =
    terms.map(((first, days)) => Term { first: day_at(first), last: day_at(first + days / 4) })
  calendar = Calendar { today: day_at(today), blackouts: closed }

  // Each service date here is in March, so its six months end 184 days later.
  var first_allowed: Date? = none
  for start in reverse max(free, today + 1)..=service + 180 {
    is_open = terms.all(((first, days)) => start + 4 < first or first + days / 4 < start)
    if start % 7 == 0 and is_open { first_allowed = day_at(start) }
  }

  monday = free.round_up(7)
  for wording in earliest_wordings {
    text = wording
      .replace("MONDAY", "{day_at(monday)}")
      .replace("MIDWEEK", "{day_at(monday + 2)}")
      .replace("DAY", "{day_at(free)}")
    finding = assess(reply(text, "Summons 123456782"), summoned, calendar).finding
    if finding is :grantable(grant) {
      expect grant.granted_week >= day_at(free)
      expect grant.granted_week == first_allowed and grant.requested_week == day_at(monday)
    } else {
      expect first_allowed is none and finding is :ungrantable(_, :no_week_left)
    }
  }
}

table Salutation | words: Str {
  dear           | "Dear"
  hi             | "Hi"
  hello          | "hello,"
  morning        | "Good morning"
  afternoon      | "Good Afternoon,"
  evening        | "GOOD EVENING"
  honor          | "Your Honor"
}

table NameWord | word: Str {
  title        | "Ms"
  dotted       | "Dr."
  initials     | "U.S."
  of           | "of"
  irish        | "O’Neil"
  hyphenated   | "Ki-moon"
  accented     | "Émile"
  combining    | "Nu\u{301}n\u{303}ez"
  month        | "May"
  like_i       | "Ian"
}

type Name = List<NameWord> where it.size <= 4

fn greeting_of(salutation: Salutation, name: Name) -> Text {
  salutation.words + name.map(part => " {part.word}").join("")
}

// The week that the text gets by itself, if it gets one.
fn week_for(text: Str) -> Date? {
  if sort_alone(reply(text, "Summons 123456782")) is :granted(grant) {
    grant.granted_week
  } else {
    none
  }
}

test "a reply gets the same week with a greeting as without" (salutation: Salutation, name: Name) {
  above = each("", "\u{a0}\n", "> Your summons\n\n")
  for text in [
    "I would like to defer my jury service to 5 April.",
    "Week of 5 April",
    "5 April would suit me",
    "19 would suit me",
    "I doubt\nI could serve 5 April",
    "Dates I cannot do:\nWeek of 5 April",
  ] {
    for ending in ["", ":", ",", " -", "—", "!", "...", ":\n", ":\u{a0}\r"] {
      expect week_for("{above}{greeting_of(salutation, name)}{ending}\n{text}") == week_for(text)
    }
  }
}

test "no other line is taken for a greeting" (salutation: Salutation, name: Name) {
  greeting = "{greeting_of(salutation, name.first_items(2))} Smith"
  for line in [
    "{greeting} I",
    "{greeting}/I'm",
    "{greeting} I’D",
    "{greeting} I've",
    "{greeting} doubts",
    "{greeting}—unsure",
    "{greeting} 77",
    "{greeting} Smith Smith Smith Smith",
    "Oh {greeting}",
    "Dearest Smith",
    "Good Smith",
    "Thanks.\n{greeting}",
  ] {
    expect week_for("{line}\nI could serve 5 April") is none
  }
}
