import ./samples { date }

const code = "e2ab24f92a4bd6b0"

test "blank lines and comments are skipped" {
  decided = parse("\u{feff}# Thursday\r\n\r\n  dismiss \t{code}# a bounce\r\ndismiss {code}")
  expect decided.dismissed.keys() == [code] and decided.bad_lines == []
  expect parse("").dismissed.is_empty() and parse("").bad_lines == []
}

test "a line that can't be read is bad, and the next is still read" {
  (line, problem) = each(
    ("dismiss", Problem.bad_form),
    ("dismiss {code} {code}", Problem.bad_form),
    ("forget {code}", Problem.bad_form),
    ("grant", Problem.bad_form),
    ("grant 18", Problem.bad_form),
    ("grant 18 2027-04-05 {code} please", Problem.bad_form),
    ("grant J18 2027-04-05", Problem.bad_summons),
    ("grant 18 2027-02-30", Problem.bad_date),
    ("grant 18 2027-04-05 12345", Problem.bad_code),
    ("dismiss 12345", Problem.bad_code),
    ("dismiss {code}0", Problem.bad_code),
    ("dismiss e2ab24f92a4bd6bO", Problem.bad_code),
    ("dismiss {code.upper_ascii()}", Problem.bad_code),
  )
  decided = parse("# Thursday\n{line}\n\n{line.replace("18", "26")}")
  expect decided.bad_lines
    == [BadLine { line_number: 2, problem }, BadLine { line_number: 4, problem }]
  expect decided.dismissed.is_empty() and decided.orders == []
}

test "a code on an order dismisses its reply" {
  action = each(Action.all)
  decided = parse("{action.name} 0-18 2027-04-05 {code}")
  expect decided.orders == [
    Order { line_number: 1, action, summons: "018", week: date("2027-04-05"), code: some(code) },
  ]
  expect decided.dismissed.keys() == [code]
}

test "a line is bad if an earlier one has its summons, however that's written" {
  first = each("grant 18 2027-04-05", "move 0-18 2027-04-12", "grant 18 April")
  expect parse("{first}\n{each("grant", "move")} 18 2027-04-05").bad_lines.last()
    == BadLine { line_number: 2, problem: :repeated_summons }
}
