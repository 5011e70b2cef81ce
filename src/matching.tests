import ./samples

fn name_for(text: Str) -> Text {
  sample = roll.parse(samples.roll_text)
  find_juror(candidates(tokens.read(text), sample), sample).name
}

test "a number is found however it's typed" {
  typed = each(
    "123456782",
    "1234-5678-2",
    "123 456 782",
    "J123456782.",
    "123456782 5 April",
    "123456782 555 0100",
  )
  expect name_for("My summons is {typed}") == "Ann Lee"
  expect name_for("012345674, I repeat, 012345674") == "Cy Park"
}

test "a mistyped number isn't matched, even to a near one" {
  expect name_for("123456783") fails Mismatch.bad_check_digit("123456783")
  expect name_for("213456782") fails Mismatch.bad_check_digit("213456782")
  expect name_for("456789015") fails Mismatch.not_on_roll("456789015")
}

test "part of a longer number isn't matched" {
  expect name_for(each("", "1234567820", "9-123456782", "12345678")) fails Mismatch.no_number
}

test "a phone number doesn't get in the way, but a second juror's number does" {
  expect name_for("Call 555-010-011 about 123456782") == "Ann Lee"
  expect name_for("123456782 and 012345674") fails Mismatch.two_numbers("123456782", "012345674")
}
