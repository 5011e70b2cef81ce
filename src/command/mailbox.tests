// Mailboxes that are damaged, or that hold more than replies.
import codec
import tasks
import time { Date }
import extra/mbox
import server/scenarios { CommandResult, read_file, write_file }
import ../judging
import ../replies
import ../roll
import ../samples { date }
import ../weeks { Calendar }
import ./harness {
  Mail, confirmed, report_of, with_office, write_mailbox, example_mailbox, example_report,
  example_roll, recorded, sort_replies, with_example,
}

const folder_data = """
  From MAILER-DAEMON Mon Jan  4 09:00:00 2027
  From: Mail System Internal Data <MAILER-DAEMON@court.example>
  Subject: DON'T DELETE THIS MESSAGE -- FOLDER INTERNAL DATA
  X-IMAP: 1799053200 0000000005

  This text is part of the internal format of your mail folder.


  """

test "a mail server's own data at the top of the mailbox isn't a reply" with scenarios {
  with_example(() => {
    write_file("replies", concat([folder_data, example_mailbox]))
    expect sort_replies() == CommandResult { stdout: example_report.utf8_lossy() }
    write_file("replies", concat([example_mailbox, folder_data]))
    expect sort_replies().stdout.contains("Reply 6 from MAILER-DAEMON@court.example")
  })
}

test "no header hides a reply, or the one after it" with scenarios {
  with_example(() => {
    second = "From -\n\nDefer 234567899 to 3 May\n"
    text = "Defer 123456782 to 5 April\n\n{second}"
    header = each("X-IMAP: 1799053200 0000000005", "Content-Length: {text.size}")
    write_file("replies", "From -\n{header}\n\n{text}")
    expect sort_replies().exit_code == 0
    expect confirmed() == ["123456782 2027-04-05", "234567899 2027-05-03"]
  })
}

test "a reply that's cut short is listed" with scenarios {
  with_example(() => {
    write_file("replies", "From -\n\nDefer 123456782 to April 26\n\n".trim_suffix("6\n\n"))
    expect sort_replies().stdout.lines()[2] == "    it's damaged, so some of it may be missing"
    expect recorded() == []
  })
}

test "only the whole reply of a juror is granted, among a folder's other messages" with scenarios {
  with_office(() => {
    request = "Please defer me to 5 April."
    write_mailbox([
      Mail {
        ..Mail("ann@example.com", "Summons 410000004", request),
        other_headers: "X-Status: D\n",
      },
      Mail("jury@court.example", "Summons 410001374", request),
      Mail("MAILER-DAEMON@example.com", "Summons 410002745", request),
      Mail("di@example.com", "Summons 410004113", request),
      Mail("ed@example.com", "Summons 410005482", "Please defer me to April 26"),
    ])
    whole = read_file("replies") else panic("it was just written")
    write_file("replies", folder_data + whole.trim_suffix("6\n\n"))
    expect report_of(sort_replies()) == """
      Granted:
        Reply 4 from di@example.com, "Summons 410004113"
          410004113 Di Shah: week of 2027-04-05, confirmation to di@example.com

      Not matched:
        Reply 1 from ann@example.com, "Summons 410000004"
          it's marked as deleted
        Reply 2 from jury@court.example, "Summons 410001374"
          it's from the jury office's own address
        Reply 3 from MAILER-DAEMON@example.com, "Summons 410002745"
          it's an automatic reply or a bounce
        Reply 5 from ed@example.com, "Summons 410005482"
          it's damaged, so some of it may be missing

      5 replies: 1 granted, 0 granted before, 4 not matched, 0 matched but not granted
      """
  })
}

test "what's struck out, quoted or attached asks for no week" with scenarios {
  with_office(() => {
    write_mailbox([
      Mail {
        sender: "ann@example.com",
        subject: "Jury duty",
        other_headers: "Content-Type: text/html\n",
        text: "<p>Please defer me to <s>3 May</s> 12 April.</p>"
          + "<blockquote>Summons 410000004. You may ask for 7 June.</blockquote>",
      },
      Mail {
        sender: "bo@example.com",
        subject: "Summons 410001374",
        other_headers: "Content-Type: multipart/mixed; boundary=b\n",
        text: """
          --b
          Content-Transfer-Encoding: base64

          {codec.base64("Could I serve 19 April?")}
          --b
          Content-Disposition: attachment; filename=note.txt

          Please defer me to 7 June.
          --b--
          """,
      },
      Mail(
        "cy@example.com",
        "Summons 410002745",
        "I will attend.\n\n-----Original Message-----\nPreferred week: 5 April",
      ),
    ])
    expect report_of(sort_replies()) == """
      Granted:
        Reply 1 from ann@example.com, "Jury duty"
          410000004 Ann Lee: week of 2027-04-12, confirmation to ann@example.com
        Reply 2 from bo@example.com, "Summons 410001374"
          410001374 Bo Diaz: week of 2027-04-19, confirmation to bo@example.com

      Matched, but not granted:
        Reply 3 from cy@example.com, "Summons 410002745"
          410002745 Cy Park: it doesn't clearly ask for a new week

      3 replies: 2 granted, 0 granted before, 0 not matched, 1 matched but not granted
      """
  })
}

// Changes one byte of the mailbox, or cuts it off there.
test "a damaged mailbox doesn't hang or crash the program" (position: u16, new_byte: u8?) {
  var mailbox = copy example_mailbox
  index = Int(position) % mailbox.size
  if new_byte is some(byte) { mailbox[index] = byte } else { mailbox.truncate(index) }
  summoned = roll.parse(example_roll.utf8_lossy())
  calendar = Calendar { today: time.date(Moment.epoch()), blackouts: [] }
  messages = mbox.parse(mailbox) catch mbox.FormatError(_) { return }
  _ = tasks.isolated(
    limits: tasks.Limits { cpu: :total(1s), memory: 1 << 28 },
    () => messages.map(
      message => judging.assess(replies.read(message, samples.office()), summoned, calendar)
    ).size,
  )
}

test "wherever a mailbox is cut inside a line, it gets no other week than it would whole" {
  text = "Summons 123456782. Please defer me to April 26, 2027"
  mailbox: Text = each(
    "From -\n\n{text}\n\n",
    "From -\r\nContent-Type: text/html\r\n\r\n<p>{text}</p>\r\n\r\n",
    "From -\nContent-Transfer-Encoding: base64\n\n{codec.base64(text)}\n\n",
  )
  summoned = roll.parse(example_roll.utf8_lossy())
  calendar = Calendar { today: date("2027-01-07"), blackouts: [] }
  for size in "From -\r\n".size..=mailbox.size {
    var weeks_granted = List<Date>()
    for message in mbox.parse(mailbox[..size]) {
      reply = replies.read(message, samples.office())
      if judging.assess(reply, summoned, calendar).finding is :grantable(grant) {
        weeks_granted.push(grant.granted_week)
      }
    }

    expect weeks_granted == [date("2027-04-26")] or (weeks_granted == [] and size < mailbox.size)
  }
}
