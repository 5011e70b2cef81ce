import ./samples { date }

test "a line is a date or a term" {
  expect parse("\u{feff}# 2027\r\n2027-04-05\r\n\r\n 2027-07-03 to 2027-08-29  # recess") == [
    Term { first: date("2027-04-05"), last: date("2027-04-05") },
    Term { first: date("2027-07-03"), last: date("2027-08-29") },
  ]
  expect parse("").is_empty()
}

test "a line that can't be read is refused, and not skipped" {
  line = each("5 April", "2027-02-30", "2027-04-05 to", "2027-04-05 2027-04-12")
  expect parse("# terms\n{line}") fails BadLine { line_number: 2, problem: :bad_dates }
}

test "a term that would black out nothing is refused" {
  expect parse("2027-04-12 to 2027-04-05") fails BadLine { problem: :backwards, .. }
  expect parse(each("2027-04-04", "2027-04-03 to 2027-04-04")) fails BadLine {
    problem: :only_weekend,
    ..,
  }

  expect parse("2027-04-04 to 2027-04-05").size == 1
}
