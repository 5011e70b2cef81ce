// Reads a juror's reply out of a message in the mailbox.
import codec
import sha256
import smtp
import extra/mbox
import extra/mime
import ./body { Body }

pub data Reply {
  sender: Text,  // the address in From, or "" if there isn't exactly one
  subject: Text,
  body: Body,
  message_id: Text? = none,
  doubt: Doubt? = none,
}

// Why a message shouldn't be taken for a juror's request, whatever it says.
pub table Doubt | message: Str {
  automatic     | "it's an automatic reply or a bounce"
  from_office   | "it's from the jury office's own address"
  deleted       | "it's marked as deleted"
  damaged       | "it's damaged, so some of it may be missing"
}

// Whether this is the message that some mail servers put first in a folder, to hold their own data.
// mbox goes by a header that a juror's mail may have too, so the subject has to say so as well.
pub fn is_folder_data(message: mbox.Message) -> Bool {
  message.is_folder_data()
    and mime.Headers.parse(message.bytes).get_text("subject") is some(subject)
    and subject.ends_with("FOLDER INTERNAL DATA")
}

pub fn read(take message: mbox.Message, office: smtp.Address) -> Reply {
  is_deleted = message.take_flags().standard.has(:deleted)
  (mail, problems) = mime.parse(message.bytes, mime.Limits {})
  senders = mime.parse_mailboxes_lossy(mail.headers.get("from") else [])
  parts = mail.body_parts("text/plain")
  is_cut_short = not message.bytes.ends_with("\n")
  doubt: Doubt? = if is_deleted or is_in_trash(mail.headers) {
    :deleted
  } else if is_automatic(mail.headers)
      or senders.any(sender => sender.address.lower_ascii().starts_with("mailer-daemon@")) {
    :automatic
  } else if senders.any(sender => sender.address.equals_no_case_ascii(office.as_str())) {
    :from_office
  } else if not problems.is_empty() or is_cut_short or parts.any(part => has_lost_bytes(part)) {
    :damaged
  } else {
    none
  }

  Reply {
    sender: if senders is [only] { only.address } else { "" },
    subject: mail.headers.get_text("subject") else "",
    body: body.split(parts.map(part => shown_text(part)).join("\n\n")),
    message_id: mime.parse_message_ids(mail.headers.get("message-id") else []).first(),
    doubt,
  }
}

// A flaw in quoted-printable or in a charset shows in the text, but one in base64 drops or shifts
// it.
fn has_lost_bytes(part: mime.Part) -> Bool {
  if part.headers.transfer_encoding() is not :base64 { return false }
  _ = part.decoded_body_strict() catch _ { return true }
  false
}

fn shown_text(part: mime.Part) -> Text {
  text = part.text_lossy()
  if part.headers.content_type() == "text/html" { body.html_to_text(text) } else { text }
}

// Gmail exports deleted mail with a label, and not a flag.
fn is_in_trash(headers: mime.Headers) -> Bool {
  (headers.get_text("x-gmail-labels") else "").split(',').any(label => label.trim() == "Trash")
}

const automatic_subjects: List<Text> = [
  "automatic reply", "auto reply", "auto-reply", "autoreply", "out of office:",
]

// RFC 3834, and what some mail servers write instead.
fn is_automatic(headers: mime.Headers) -> Bool {
  submitted = (headers.get_text("auto-submitted") else "no").lower_ascii()
  subject = (headers.get_text("subject") else "").lower_ascii()
  not submitted.starts_with("no")
    or automatic_subjects.any(start => subject.starts_with(start))
    or headers.get_text("return-path") == "<>"
    or headers.get("x-autorespond") is not none
    or headers.content_type() == "multipart/report"
    or headers.get("x-autoreply") is not none
    or (headers.get_text("precedence") else "").lower_ascii() == "auto_reply"
}

pub fn Reply.sender_address(self) -> smtp.Address? { smtp.Address.parse(@sender) }

// Tells this reply from the juror's others. It leaves out the headers that change from one export
// of the mailbox to the next.
pub fn Reply.code(self) -> Text {
  parts: List<Str> = [@sender, @message_id else "", @subject, @body.own]
  codec.hex(sha256.sha256(parts.join("\n"))[..8])
}
