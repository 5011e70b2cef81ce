import ./samples { date, empty_roll }

// A record has these columns if it was saved before weeks could be moved.
const header =
  "summons,juror_id,name,email,service_date,requested_week,granted_week,reply,confirmation\r\n"

const new_header = header.replace("\r", ",moved_from\r")

const cy = "012345674,J3,Cy Park,cy@example.com,2027-03-08,2027-04-05,2027-04-12,f1,written\r\n"

fn opened(text: Str) -> Ledger { parse(text, empty_roll) }

test "a ledger is read, and saved so that a spreadsheet keeps its zeros" {
  ledger = opened(header + cy)
  expect ledger.grants[0].granted_week == date("2027-04-12")
  saved = `"'012345674","J3","Cy Park","cy@example.com","2027-03-08","2027-04-05","2027-04-12",`
  expect ledger.to_csv() == new_header + saved + `"f1","written",""` + "\r\n"
  expect opened(ledger.to_csv()).grants == ledger.grants
  expect opened(Ledger(empty_roll).to_csv()).grants.is_empty()
}

test "a juror is found by their summons, with or without its zeros, or by their id" {
  ledger = opened(header + cy)
  expect ledger.find_for_summons(each("012345674", "12345674")) == ledger.grants[0]
  expect ledger.find_for_juror("18", "J3") == ledger.grants[0]
  expect ledger.find_for_juror("18", "J4") is none
    and ledger.find_for_juror("123456740", none) is none
}

test "a juror is found by the id that the roll has given their other summons since" {
  text = header + cy.replace("012345674,J3", "123456782,")
  ledger = parse(text, samples.summoned)
  expect ledger.find_for_juror("345678908", "J1") == ledger.grants[0]
  expect ledger.find_for_summons("345678908") is none
  expect opened(text).find_for_juror("345678908", "J1") is none
}

test "two deferrals that only the roll links both stand" {
  rows = ["123456782", "345678908"].map(digits => cy.replace("012345674,J3", "{digits},"))
  expect parse(header + rows.join(""), samples.summoned).grants.size == 2
}

test "a deferral that no reply asked for survives a save" {
  grant = Grant { ..opened(header + cy).grants[0], requested_week: none, reply_code: "" }
  expect reloaded([grant]) == [grant]
}

test "any name and address survive a save" (name: Text, email: Text) {
  var ledger = Ledger(empty_roll)
  ledger.add(Grant { ..opened(header + cy).grants[0], name, email })
  expect opened(ledger.to_csv()).grants == ledger.grants
}

fn reloaded(grants: [Grant]) -> List<Grant> {
  var ledger = Ledger(empty_roll)
  for grant in grants {
    if ledger.find_for_juror(grant.summons, grant.juror_id) is none { ledger.add(grant) }
  }

  opened(ledger.to_csv()).grants
}

test "every deferral survives a save, in its place" (grants: List<Grant>) {
  var distinct = List<Grant>()
  for at, grant in grants {
    juror_id = grant.juror_id.map(id => "{id}#{at}")
    distinct.push(Grant { ..grant, summons: with_check_digit("0{at}"), juror_id })
  }

  expect reloaded(distinct) == distinct
}

// If an id came back changed, its juror could be deferred again under another summons.
test "a code that a spreadsheet would change survives a save" {
  code = each(
    "007",
    "'007",
    "''7",
    "=1+1",
    "'=1",
    "-5",
    "+44",
    "1e5",
    "true",
    "123456789012345678",
    "J,1",
    " 7",
    "7\r\n",
  )
  grant = Grant { ..opened(header + cy).grants[0], juror_id: code, reply_code: code }
  expect reloaded([grant]) == [grant]
}

test "a summons that a spreadsheet would change survives a save" {
  number = with_check_digit(each("0", "007", "12345678901", "123456789012345678"))
  expect opened(record_with(number)).grants.map(grant => grant.summons) == [number]
}

test "a sender's address can't run as a formula" {
  var ledger = Ledger(empty_roll)
  ledger.add(Grant { ..opened(header + cy).grants[0], email: "=1+1@example.com" })
  expect ledger.to_csv().contains(`,"'=1+1@example.com",`)
}

test "a damaged ledger is refused" {
  expect opened(header + cy + cy) fails Damaged.second_deferral(3)
  expect opened(header + cy + cy.replace("012345674", "18")) fails Damaged.second_deferral(3)
  expect opened(each("", "summons,name\n", "note,{header}")) fails Damaged.other_columns
  expect opened(header + cy.replace("2027-04-12", "4/12/2027")) fails csv.RecordError {
    line: 2,
    ..,
  }
}

test "a record with a damaged list of earlier weeks is refused" {
  cell = each("2027-04-05", "2027-04-05 sent", "5 April written", "2027-04-05 written;")
  expect opened(new_header + cy.replace("\r", ",{cell}\r")) fails csv.RecordError { line: 2, .. }
}

test "each week of a deferral that's moved is pending until it's marked itself" {
  var ledger = opened(header + cy)
  var versions = List<Grant>()
  for week in ["2027-05-03", "2027-04-12", "2027-05-03"] {
    ledger.move("12345674", date(week))
    versions.push(ledger.grants[0])
  }

  expect ledger.to_csv()
    .ends_with(`"pending","2027-04-12 written; 2027-05-03 pending; 2027-04-12 pending"` + "\r\n")
  expect reloaded(ledger.grants)[0].unconfirmed() == versions
  for marked in 1..=3 {
    ledger.mark_written("012345674", marked)
    expect ledger.grants[0].unconfirmed().map(it => (it.granted_week, it.week_before()))
      == versions[marked..].map(it => (it.granted_week, it.week_before()))
  }
}

// The summons number that begins with these digits.
fn with_check_digit(start: Str) -> Text {
  for last in 0..=9 {
    if summons.Number.parse("{start}{last}") is some(number) { return number.digits }
  }

  panic("one of the ten is right")
}

fn record_with(summons: Str) -> Text {
  var ledger = Ledger(empty_roll)
  ledger.add(Grant { ..opened(header + cy).grants[0], summons })
  ledger.to_csv()
}

type Digit = Int where 0 <= it <= 9
type Digits = List<Digit> where 1 <= it.size <= 20

test "a record opens with any summons number, whatever zeros it has lost" (start: Digits) {
  number = with_check_digit(start.map(digit => "{digit}").join(""))
  for lost in 0..=min(number.skip(0, "0"), number.size - 1) {
    expect opened(record_with(number[lost..])).find_for_summons(number) is not none
  }
}

test "a record that opens still has its juror, whatever was typed into the summons" (
  start: Digits,
  place: u8,
  typed: Char,
) {
  number = with_check_digit(start.map(digit => "{digit}").join(""))
  at = Int(place) % number.size
  var altered: List<Text> = ["{number[..at]}{typed}{number[at + 1..]}"]
  if typed is not '0'..='9' {
    altered += ["{number[..at]}{typed}{number[at..]}", "{number}{typed}"]
  }

  for written in altered {
    ledger = opened(record_with(written)) catch e {
      expect e is Damaged(:bad_summons(2))
      continue
    }

    expect ledger.find_for_summons(number) is not none
  }
}
