import ./judging { Assessment, assess }
import ./ledger { Grant }
import ./samples { date, reply }
import ./settling { sort_alone }
import ./weeks { Calendar }

fn name_for(text: Str) -> Text {
  find_juror(candidates(tokens.read(text), samples.summoned), samples.summoned).name
}

test "a number is found however it's typed" {
  typed = each(
    "123456782",
    "1234-5678-2",
    "123 456 782",
    "J123456782.",
    "123456782 5 April",
    "123456782 555 0100",
  )
  expect name_for("My summons is {typed}") == "Ann Lee"
  expect name_for("012345674, I repeat, 012345674") == "Cy Park"
}

test "a mistyped number isn't matched, even to a near one" {
  expect name_for("123456783") fails Mismatch.bad_check_digit("123456783")
  expect name_for("213456782") fails Mismatch.bad_check_digit("213456782")
  expect name_for("456789015") fails Mismatch.not_on_roll("456789015")
}

test "part of a longer number isn't matched" {
  expect name_for(each("", "1234567820", "9-123456782", "12345678")) fails Mismatch.no_number
}

test "a phone number doesn't get in the way, but a second juror's number does" {
  expect name_for("Call 555-010-011 about 123456782") == "Ann Lee"
  expect name_for("123456782 and 012345674") fails Mismatch.two_numbers("123456782", "012345674")
}

type NineDigits = Int where 0 <= it <= 999_999_999

// The two numbers that a reply is listed for.
fn clash_in(text: Str, subject: Str) -> Text? {
  :not_matched(:mismatch(:two_numbers(first, second))) =
    sort_alone(reply(text, subject)) else return none
  "{first} {second}"
}

test "a second unbroken number defers nobody, wherever it's written" (drawn: NineDigits) {
  other = drawn.zero_pad(9)
  if other == "123456782" { return }
  request = "Please defer me to 5 April.\n\n> Summons 123456782"
  for own in ["123456782", "1234-5678-2", "123 456 782"] {
    for (first, second, in_order) in [
      ("{own}", other, "123456782 {other}"),
      (other, "{own}", "{other} 123456782"),
    ] {
      expect clash_in("{second}. {request}", first) == in_order
      expect clash_in(request, "{first} and {second}") == in_order
      expect clash_in("{request}\n\n{first}, J{second}, {first}", "") == in_order
    }
  }

  for joint in [" ", "\n", "/", ".", "-", " 1 ", "x", ", +44 "] {
    expect clash_in("123456782{joint}{other}. {request}", "Summons 123456782")
      == "123456782 {other}"
  }
}

test "a number that's broken up, quoted or of another length doesn't get in the way" {
  other = each(
    "62704-1234",
    "555 010 011",
    "555.010.011",
    "555'010'011",
    "987654321-01",
    "98765432",
    "2175550100",
    "123456782",
    "> 987654321",
  )
  expect sort_alone(reply("Please defer me to 5 April.\n\n{other}", "123456782")) is :granted(_)
}

const left_out = "567890125"  // Its check digit fails.

// What becomes of a reply from Bo's address, with --by-sender and without.
fn from_bo(text: Str, subject: Str = "") -> (Assessment, Assessment) {
  sample = roll.parse("{samples.roll_text}\n{left_out},Ed Ray,ed@example.com,2027-03-01,")
  calendar = Calendar { today: date("2027-01-07"), blackouts: [] }
  sent = reply(text, subject, "bo@example.com")
  (assess(sent, sample, calendar, by_sender: true), assess(sent, sample, calendar))
}

test "two unbroken numbers defer nobody, whoever sent them" (drawn: NineDigits) {
  other = drawn.zero_pad(9)
  request = "Please defer me to 5 April."
  for first in ["234567899", "123456782", "123456783", "456789015"] {
    if first == other { continue }
    for (text, subject) in [
      ("{request} {other}", "{first}"),
      ("{other} and {first}. {request}", ""),
      (request, "{first}-{other}"),
      (request, "{first} {first} {other}"),
    ] {
      (with_option, without) = from_bo(text, subject)
      expect with_option.finding is :unmatched(why)
        and without.finding is :unmatched(usual)
        and why == usual
      expect not with_option.is_by_sender()
    }
  }
}

test "the sender decides if the numbers are nobody else's" {
  numbers = each(
    "456789015, I repeat, 456789015",
    "456789015\nSpringfield, IL 62704-1234",
    "456789015\n> 234567899",
    "1234567820 or 9123456782",
    "Box 1234, room 5678, floor 2",
  )
  (with_option, without) = from_bo("Please defer me to 5 April.\n\n{numbers}")
  expect without.finding is :unmatched(:mismatch(_)) and with_option.is_by_sender()
  expect with_option.finding is :grantable(Grant { summons: "234567899", .. })
}

test "the sender doesn't decide if a number may be someone else's" {
  numbers = each(
    "234567890",
    "456789015\n> 123456782",
    "234567890 and 1234-5678-2",
    "2345-6789-9 and 1234-5678-2",
    "> 234567899 and 123456782",
  )
  (with_option, _) = from_bo("Please defer me to 5 April.\n\n{numbers}")
  expect with_option.finding is :unmatched(:mismatch(_)) and not with_option.is_by_sender()
}

table Joint | text: Str {
  space     | " "
  hyphen    | "-"
  dash      | " – "
  dot       | "."
  slash     | "/"
  comma     | ","
  bracket   | ") "
  line      | "\n"
}

// What may be beside a number. A month takes the group next to it for a day.
table Neighbor | text: Str {
  word         | "number"
  digit        | "1"
  phone        | "555 0100"
  zip          | "62704-1234"
  old_number   | "456789015"
  month        | "May"
  day          | "4/19"
}

// How a number is typed: what comes after each digit but the last, and what's on either side.
data Typing { joints: [Joint?; 8], before: (Neighbor, Joint), after: (Joint, Neighbor) }

// Bo's request, with the number in its subject, in his own words, and in a quotation.
fn from_bo_with(digits: Str, typing: Typing) -> List<Assessment> {
  var typed = "{typing.before.0.text}{typing.before.1.text}"
  for at, joint in typing.joints { typed.add("{digits[at..at + 1]}{joint?.text else ""}") }
  typed.add("{digits[8..]}{typing.after.0.text}{typing.after.1.text}")

  request = "Please defer me to 5 April.\n\n"
  [
    from_bo(request, typed.replace("\n", " ")).0,
    from_bo("{request}{typed}").0,
    from_bo("{request}62704-1234\n> {typed.replace("\n", "\n> ")}").0,
  ]
}

test "no reply with another row's number is matched by its sender" (typing: Typing) {
  for digits in ["123456782", "012345674", left_out] {
    for joints in [typing.joints, [none; 8]] {
      expect not from_bo_with(digits, Typing { ..typing, joints }).any(it => it.is_by_sender())
    }
  }
}

test "the sender's own number doesn't stop the match, however it's typed" (typing: Typing) {
  expect from_bo_with("234567899", typing)[2].finding
    is :grantable(Grant { summons: "234567899", .. })
}

test "a wrong check digit stops the match if it's unbroken and not quoted" (drawn: NineDigits) {
  request = "Please defer me to 5 April.\n\n"
  for last in 0..=9 {
    digits = (drawn / 10 * 10 + last).zero_pad(9)
    if digits == left_out or samples.roll_text.replace("-", "").contains(digits) { continue }
    is_old = summons.Number.parse(digits) is not none
    expect from_bo(request, "Summons {digits}").0.is_by_sender() == is_old
    expect from_bo("{request}J{digits} 555 0100").0.is_by_sender() == is_old
    expect from_bo("{request}> {digits}").0.is_by_sender()
    expect from_bo("{request}{digits[..5]}-{digits[5..]}").0.is_by_sender()
  }
}

test "an old number before the date isn't part of asking, even from the juror's address" {
  (with_option, _) = from_bo("Please defer summons 456789015 to 5 April.")
  expect with_option.finding is :ungrantable(_, :unclear(:no_week)) and with_option.is_by_sender()
}
