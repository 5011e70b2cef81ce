const code = "e2ab24f92a4bd6b0"

test "blank lines and comments are skipped" {
  decided = parse("\u{feff}# Thursday\r\n\r\n  dismiss \t{code}# a bounce\r\ndismiss {code}")
  expect decided.dismissed.keys() == [code] and decided.bad_lines == []
  expect parse("").dismissed.is_empty() and parse("").bad_lines == []
}

test "a line that can't be read is bad, and the next is still read" {
  (line, problem) = each(
    ("dismiss", Problem.bad_form),
    ("dismiss {code} {code}", Problem.bad_form),
    ("forget {code}", Problem.bad_form),
    ("dismiss 12345", Problem.bad_code),
    ("dismiss {code}0", Problem.bad_code),
    ("dismiss e2ab24f92a4bd6bO", Problem.bad_code),
    ("dismiss {code.upper_ascii()}", Problem.bad_code),
  )
  decided = parse("# Thursday\n{line}\n\n{line}")
  expect decided.bad_lines
    == [BadLine { line_number: 2, problem }, BadLine { line_number: 4, problem }]
  expect decided.dismissed.is_empty()
}
