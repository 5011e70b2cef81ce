// Writes confirmation mails into the outgoing mbox, and finds the ones that it already has.
import codec
import sha256
import smtp
import time { Date }
import zone
import extra/mbox
import extra/mime
import ./ledger { Grant }
import ./summons { summons_key }

// Each confirmation has a header that says what it confirms, so that a run can pick up where an
// interrupted one stopped.
const stamp_header = "X-Deferral"

// A move's also says which move it is, since a juror may be moved back to a week that they had.
const move_header = "X-Deferral-Move"

pub data Stamp { summons: Text, week: Date, move_count: Int }

pub fn stamp_of(grant: Grant) -> Stamp {
  Stamp {
    summons: summons_key(grant.summons),
    week: grant.granted_week,
    move_count: grant.move_count(),
  }
}

// The outbox may hold other mail too.
pub fn stamps_in(outbox: [u8]) -> List<Stamp> {
  mbox.parse(outbox).filter_map(message => {
    headers = mime.Headers.parse(message.bytes)
    value = try headers.get_text(stamp_header)
    (summons, week) = value.cut(' ')
    move_count = try (headers.get_text(move_header) else "0").to_int()
    Stamp { summons: summons_key(summons), week: try Date.parse(try week), move_count }
  })
}

// The roll's names and addresses have been checked, so this takes an edit of the ledger.
pub data Unaddressable { summons: Text }

Unaddressable is Shown {
  fn text(self) -> Text {
    "the name or address for summons {@summons} can't go in a mail"
  }
}

// Returns the outbox, followed by a confirmation for each grant that it doesn't have one for.
pub fn add_missing(outbox: [u8], grants: [Grant], office: smtp.Address, now: Moment) -> List<u8> {
  claim if succeeds { result.starts_with(outbox) }
  claim before compose(grant, _, _) {
    grants.has(grant) and stamps_in(outbox) returns found and not found.has(stamp_of(grant))
  }

  claim if succeeds {
    stamps_in(outbox) returns found and every grant in grants {
      found.has(stamp_of(grant)) or compose(grant, _, _) returned _
    }
  }

  present = Set.of(stamps_in(outbox))
  var extended = copy outbox
  for grant in grants {
    if present.has(stamp_of(grant)) { continue }
    while not (extended.is_empty() or extended.ends_with("\n\n")) { extended.push('\n') }
    mbox.write(compose(grant, office, now), edit extended)
  }

  extended
}

fn compose(grant: Grant, office: smtp.Address, now: Moment) -> mbox.Message {
  address = smtp.Address.parse(grant.email) else fail Unaddressable { summons: grant.summons }
  stamp = "{grant.summons} {grant.granted_week}"
  var mail = smtp.Mail {
    sender: smtp.Mailbox { name: "Jury Office", address: office },
    to: [smtp.Mailbox { name: grant.name, address }],
    subject: "Your jury service has been deferred (summons {grant.summons})",
    text: letter(grant),
    headers: [
      smtp.Header { name: "Auto-Submitted", value: "auto-replied" },
      smtp.Header { name: stamp_header, value: stamp },
    ],
  }

  // The Message-ID depends only on the grant, so a mail server can tell a copy that's sent again.
  var identity = "{stamp} {grant.reply_code}"
  if grant.move_count() > 0 {
    mail.headers.push(smtp.Header { name: move_header, value: "{grant.move_count()}" })
    identity.add(" move {grant.move_count()}")
  }

  unique_id = codec.hex(sha256.sha256(identity)[..16])
  var text = ""
  mail.write(now, unique_id, edit text) catch _ { fail Unaddressable { summons: grant.summons } }
  mbox.Message {
    bytes: text.replace("\r\n", "\n").into_bytes(),
    sender: office.as_str(),
    received_at: now,
  }
}

fn explain_week(grant: Grant) -> Text {
  if grant.week_before() is some(before) { return "This replaces the week of {long_date(before)}." }
  asked = grant.requested_week else return "The jury office has set this week."
  if asked == grant.granted_week { return "This is the week that you asked for." }
  "We can't offer the week of {long_date(asked)},\nso this is the nearest week that we can."
}

fn letter(grant: Grant) -> Text {
  """
    Dear {grant.name},

    Your jury service has been deferred.

      Summons number: {grant.summons}
      Original date:  {long_date(grant.service_date)}
      New week:       starts on {long_date(grant.granted_week)}

    {explain_week(grant)}
    Service can be deferred only once.

    Jury Office

    """
}

fn long_date(date: Date) -> Text { zone.format("%A %-d %B %Y", date.start_of_day()) }
