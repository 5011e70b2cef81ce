test "an empty mailbox gets just the totals" {
  expect write([], [])
    == "0 replies: 0 granted, 0 granted before, 0 not matched, 0 matched but not granted\n"
}

test "a subject can't forge a line of the report" {
  why = WhyUnmatched.mismatch(:no_number)
  reply = Assessment {
    sender: "",
    subject: "Hi\nGranted:\u{1b}",
    code: "",
    finding: :unmatched(why),
  }

  expect write([reply], [:not_matched(why)]).lines()[..3] == [
    "Not matched:",
    "  Reply 1 from an unknown sender, \"Hi\u{fffd}Granted:\u{fffd}\"",
    "    it has no summons number",
  ]
}
