import printf
import ./replies
import ./samples { date }

fn grant_for(summons: Str, name: Str = "Bo Núñez, Jr.") -> Grant {
  Grant {
    summons,
    juror_id: none,
    name,
    email: "bo@example.com",
    service_date: date("2027-03-01"),
    requested_week: date("2027-07-12"),
    granted_week: date("2027-06-28"),
    reply_code: "f1",
    confirmation: :pending,
  }
}

fn add(outbox: [u8], grants: [Grant]) -> List<u8> {
  add_missing(outbox, grants, samples.office(), date("2027-01-07").start_of_day())
}

test "a confirmation is addressed to the juror, and gives the new week" {
  [message] = mbox.parse(add([], [grant_for("018")])) else panic("expected one mail")
  (mail, problems) = mime.parse(message.bytes, mime.Limits {})
  expect problems.is_empty() and not message.bytes.has('\r')
  expect mime.parse_mailboxes_strict(mail.headers.get("to") else [])
    == [mime.Mailbox { name: "Bo Núñez, Jr.", address: "bo@example.com" }]
  expect mail.text_strict().replace("\r\n", "\n") == """
    Dear Bo Núñez, Jr.,

    Your jury service has been deferred.

      Summons number: 018
      Original date:  Monday 1 March 2027
      New week:       starts on Monday 28 June 2027

    We can't offer the week of Monday 12 July 2027,
    so this is the nearest week that we can.
    Service can be deferred only once.

    Jury Office

    """

  // If it finds its way into the reply mailbox, it isn't taken for a request.
  expect replies.read(message, samples.office()).doubt == :automatic
}

test "a juror who gets the week that they asked for is told so" {
  outbox = add([], [Grant { ..grant_for("18", "Bo"), requested_week: date("2027-06-28") }])
  expect outbox.contains("This is the week that you asked for.") and not outbox.contains("nearest")
}

test "a juror whose week the clerk set is told so" {
  outbox = add([], [Grant { ..grant_for("18", "Bo"), requested_week: none, reply_code: "" }])
  expect outbox.contains(
    "28 June 2027\n\nThe jury office has set this week.\nService can be deferred only once.\n"
  )
}

fn headers_of(grant: Grant, day: Str) -> mime.Headers {
  outbox = add_missing([], [grant], samples.office(), date(day).start_of_day())
  mime.Headers.parse(mbox.parse(outbox)[0].bytes)
}

test "a confirmation is from the office, and keeps its Message-ID if it's written again" {
  first = headers_of(grant_for("18"), "2027-01-07")
  expect mime.parse_mailboxes_strict(first.get("from") else [])
    == [mime.Mailbox { name: "Jury Office", address: "jury@court.example" }]
  expect first.get_text("message-id")
    == headers_of(grant_for("18"), "2027-01-08").get_text("message-id")
  expect first.get_text("message-id")
    != headers_of(grant_for("26"), "2027-01-07").get_text("message-id")
}

test "each move gets a mail of its own, even a move back" {
  var versions: List<Grant> = [grant_for("18", "Bo")]
  for at, week in ["2027-08-16", "2027-06-28", "2027-08-16"] {
    versions.push(versions[at].moved_to(date(week)))
  }

  outbox = add(add([], versions[..2]), versions)
  expect stamps_in(outbox) == versions.map(it => stamp_of(it)) and add(outbox, versions) == outbox
  expect Set.of(versions.map(it => headers_of(it, "2027-01-07").get_text("message-id"))).size == 4
  expect mbox.parse(outbox)[1].bytes.contains(
    "Monday 16 August 2027\n\nThis replaces the week of Monday 28 June 2027.\nService can"
  )
}

test "only the missing confirmations are added" {
  grants = [grant_for("018"), grant_for("26")]
  first = add([], grants[..1])
  both = add(first, grants)
  expect both.starts_with(first) and stamps_in(both) == grants.map(grant => stamp_of(grant))
  expect add(both, grants) == both
}

test "other mail is kept, even if its last line is unfinished" {
  other = "From -\nSubject: Hi\n\nX-Deferral: 18 2027-06-28"
  outbox = add(other, [grant_for("18")])
  expect outbox.starts_with(other) and mbox.parse(outbox).size == 2
}

test "any name that the roll accepts can go in a mail" (name: Text, repeats: u8) {
  long_name = "A" + printf.replace_control_chars(name).repeat(repeats)
  expect stamps_in(add([], [grant_for("18", long_name)])).size == 1
}

test "a name can't add a header" {
  expect add([], [grant_for("18", "Bo\nBcc: eve@example.com")]) fails Unaddressable {
    summons: "18",
  }
}
