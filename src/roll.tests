import ./samples { date }

const header = "summons,name,email,service_date\n"

test "each row is a juror" {
  roll = parse(samples.roll_text)
  expect roll.jurors.size == 4 and roll.lines_left_out().is_empty()
  expect roll.number_lengths.keys() == [9]
  ann = roll.jurors["123456782"]
  expect ann.name == "Ann Lee" and ann.id == "J1" and ann.service_date == date("2027-03-01")
  cy = roll.jurors["012345674"]
  expect cy.email is none and cy.id is none
}

test "a spreadsheet's export is read" {
  roll = parse(
    "\u{feff}Name,Court,Summons,Service Date,Email\r\nAnn,4, 123456782 ,2027-03-01, \r\n,,,,\r\n"
  )
  expect roll.jurors.keys() == ["123456782"]
}

test "a row whose check digit fails is left out" {
  roll = parse("{header}123456783,Ann,,2027-03-01\n18,Bo,,2027-03-01\n")
  expect roll.jurors.keys() == ["18"] and roll.lines_left_out() == [2]
}

test "rows that are left out are given in order, even if they share a number" {
  rows = ["19", "27", "19"].map(digits => "{digits},Ann,,2027-03-01\n")
  expect parse(header + rows.join("")).lines_left_out() == [2, 3, 4]
}

test "any other fault refuses the roll" {
  expect parse("summons,name\n") fails BadLine { line_number: 1, problem: :missing_columns }
  expect parse("{header}1.2E+08,Ann,,2027-03-01") fails BadLine { problem: :bad_number, .. }
  expect parse("{header}18,\"A\nB\",,2027-03-01") fails BadLine { problem: :bad_name, .. }
  expect parse("{header}18,Ann,ann,2027-03-01") fails BadLine { problem: :bad_email, .. }
  expect parse("{header}18,Ann,,3/1/2027") fails csv.RecordError { line: 2, .. }
  expect parse("{header}18,Ann,,2027-03-01\n1-8,Bo,,2027-03-01") fails BadLine {
    line_number: 3,
    problem: :repeated_number,
  }
}

test "an address has to be the same whole, but may be in capitals" {
  roll = parse("{header}18,Kim,Kim@example.com,2027-03-01\n26,Cy,,2027-03-01\n")
  expect roll.sole_juror_at(each("kim@example.com", "KIM@Example.COM"))?.name == "Kim"
  for other in ["", "kim", "im@example.com", "kim+jury@example.com", "kim@example.com.au"] {
    expect roll.sole_juror_at(other) is none
  }

  // Unicode's lower case of the Kelvin sign is k.
  expect roll.sole_juror_at("\u{212a}im@example.com") is none
}

type Home = u8 where it <= 2
type Rows = List<(Home?, Bool, Bool)> where it.size <= 6

test "an address finds a juror only if no other row has it, even one that's left out" (rows: Rows) {
  var text = copy header
  for at, (home, is_valid, in_capitals) in rows {
    number = if is_valid { ["18", "26", "34", "42", "59", "67"][at] } else { "19" }
    address = home.map(it => "home{it}@example.com") else ""
    text.add(
      "{number},Row {at},{if in_capitals { address.upper_ascii() } else { address }},2027-03-01\n"
    )
  }

  roll = parse(text)
  for home in 0..=2 {
    found = roll.sole_juror_at("home{home}@example.com")
    if rows.filter(row => row.0 == u8(home)) is [(_, true, _)] {
      expect found?.name == rows.find_where(row => row.0 == u8(home)).map(at => "Row {at}")
    } else {
      expect found is none
    }
  }
}
