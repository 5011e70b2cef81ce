import ./samples

// This ends the last line, as a mailbox does.
fn read_text(text: Str) -> Reply {
  read(mbox.Message { bytes: concat([text, "\n"]) }, samples.office())
}

test "headers and text are decoded" {
  reply = read_text("""
    From: "Lee, Ann" <ann@example.com>
    Subject: =?utf-8?Q?Caf=C3=A9?=
    Message-ID: <1@example.com>
    Content-Type: text/plain; charset=iso-8859-1
    Content-Transfer-Encoding: quoted-printable

    N=BA 1234=
    56782
    > Dear juror
    """)
  expect reply == Reply {
    sender: "ann@example.com",
    subject: "Café",
    body: Body { own: "Nº 123456782", quoted: "> Dear juror" },
    message_id: "1@example.com",
  }
}

const with_attachment = """
  Content-Type: multipart/mixed; boundary=b

  --b
  Content-Type: text/html
  Content-Transfer-Encoding: base64

  PHA+SGVsbG88L3A+
  --b
  Content-Disposition: attachment; filename=note.txt

  A doctor's note
  """

test "HTML is read, and attachments aren't" {
  expect read_text("{with_attachment}\n--b--\n")
    == Reply { sender: "", subject: "", body: Body { own: "Hello" } }
}

test "a message that may not be a request is doubted" {
  expect read_text(with_attachment).doubt == :damaged
  expect read_text("From: Clerk <Jury@Court.example>\n\nYou could do 5 April").doubt == :from_office
  expect read_text("X-Status: D\n\nHello").doubt == :deleted
  header = each(
    "Auto-Submitted: auto-replied",
    "X-Autoreply: yes",
    "Precedence: auto_reply",
    "Content-Type: multipart/report",
  )
  expect read_text("{header}\n\nHello").doubt == :automatic
  expect read_text("Auto-Submitted: No\n\nHello").doubt is none
}

test "a code survives another export" {
  first = read_text("Subject: Hi\n\nOne\nTwo\n").code()
  expect read_text("Status: RO\r\nSubject: Hi\r\n\r\nOne\r\nTwo\r\n\r\n").code() == first
  expect read_text("Subject: Hi\n\nOne\nThree\n").code() != first
}

// It's saved with each deferral, and a reply that has the same one is left off the clerk's lists.
test "a code covers the sender, the Message-ID, the subject and the text" {
  reply = read_text("From: ann@example.com\nMessage-ID: <1@example.com>\nSubject: Hi\n\nOne\n")
  expect reply.code() == "815f1912e9a1548a"  // from sha256sum, of those four lines
}

test "a reply from two addresses has no sender to confirm to" {
  expect read_text("From: ann@example.com, eve@example.com\n\nHello").sender_address() is none
}

test "text that can't all be decoded is damage, but a flaw that loses nothing isn't" {
  expect read_text(
    "Content-Transfer-Encoding: base64\n\n{each("SGVsbG8gd", "SGVs#G8gdGhlcmUh")}\n"
  ).doubt == :damaged
  expect read_text("Content-Transfer-Encoding: quoted-printable\n\n1 = 1\n").doubt is none
  expect read_text("Content-Type: text/plain; charset=unheard-of\n\nHello\n").doubt is none
}

test "an out-of-office notice is doubted, though only its subject shows what it is" {
  notice =
    "Subject: Automatic reply: Summons 123456782\n\nI'm on leave, and available from 5 April."
  expect read_text(notice).doubt == :automatic
}

// A mail's header, and what it shows by itself.
const marks: List<(Text, Doubt?)> = [
  ("Subject: AUTO-REPLY: Your summons", :automatic),
  ("Subject: Auto reply", :automatic),
  ("Subject: =?utf-8?Q?Autoreply:_Summons?=", :automatic),
  ("Subject: Out of Office: Your summons", :automatic),
  ("Return-Path: <>", :automatic),
  ("X-Autorespond: Your summons", :automatic),
  ("From: Mail Delivery <MAILER-DAEMON@example.com>", :automatic),
  ("X-Mozilla-Status: 0009", :deleted),
  ("X-Gmail-Labels: Opened,Trash,Category Personal", :deleted),
  ("Subject: Re: Automatic reply: Your summons", none),
  ("Subject: I'll be out of office in March", none),
  ("Return-Path: <ann@example.com>", none),
  ("X-Gmail-Labels: Inbox,Trash talk", none),
]

test "each common mark of an automatic or deleted mail is enough, and a juror's mail has none" {
  (header, doubt) = marks[each(0..marks.size)]
  expect read_text("{header}\n\nDefer 123456782 to 5 April").doubt == doubt
}
