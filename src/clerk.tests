import ./samples { date }
import ./blackouts

const cy_code = "00000000000000c1"
const anonymous_code = "00000000000000c2"

fn reply_from(sender: Str, code: Str) -> Assessment {
  Assessment { sender, subject: "", code, finding: :unmatched(:mismatch(:no_number)) }
}

// The week of 12 April is blacked out.
fn decide(lines: Str, edit deferrals: Ledger, today: Str = "2027-01-07") -> List<Change> {
  mailbox = [reply_from("", anonymous_code), reply_from("home@example.com", cy_code)]
  calendar = Calendar { today: date(today), blackouts: blackouts.parse("2027-04-12") }
  carry_out(decisions.parse(lines), mailbox, calendar, edit deferrals)
}

fn problems_in(
  lines: Str,
  take deferrals: Ledger = Ledger(samples.summoned),
  today: Str = "2027-01-07",
) -> List<(Int, Problem)> {
  _ = decide(lines, edit deferrals, today) catch Refused(refused) {
    return refused.bad_lines.map(line => (line.line_number, line.problem))
  }

  []
}

// The record, as a later run would open it.
fn reopened(deferrals: Ledger, summoned: Roll) -> Ledger {
  from summoned

  ledger.parse(deferrals.to_csv(), summoned)
}

test "a grant goes to the roll's address, or else to the named reply's sender" {
  var deferrals = Ledger(samples.summoned)
  lines = "grant 1234-5678-2 2027-04-05 {cy_code}\n\ngrant 012345674 2027-05-03 {cy_code}"
  changes = decide(lines, edit deferrals)
  expect changes.map(it => (it.line_number, it.grant.email, it.grant.granted_week))
    == [(1, "ann@example.com", date("2027-04-05")), (3, "home@example.com", date("2027-05-03"))]
  expect deferrals.grants == changes.map(it => it.grant)
}

test "a grant that can't be made has its reason" {
  (line, problem) = each(
    ("123456782 2027-04-06", Problem.not_allowed(:not_monday)),
    ("123456782 2027-04-12", Problem.not_allowed(:blacked_out)),
    ("123456783 2027-04-05", Problem.not_on_roll),
    ("12345674 2027-04-05 {cy_code}", Problem.not_on_roll),
    ("012345674 2027-04-05", Problem.no_address),
    ("012345674 2027-04-05 {anonymous_code}", Problem.no_address),
    ("012345674 2027-04-05 0123456789abcdef", Problem.no_address),
  )
  expect problems_in("dismiss {cy_code}\ngrant {line}\nnonsense") == [(2, problem), (3, :bad_form)]
}

test "no grant gives a juror a second deferral, under any summons" {
  first = "grant 123456782 2027-05-03"
  problem = Problem.already_deferred("123456782", date("2027-05-03"))
  expect problems_in("{first}\ngrant 345678908 2027-05-03") == [(2, problem)]
  expect problems_in("grant 123456782 2027-05-04\ngrant 345678908 2027-05-03")
    == [(1, :not_allowed(:not_monday))]

  // The roll may have linked the two summonses only since the first was deferred.
  earlier_roll = roll.parse(samples.roll_text.replace("J1", each("J1", "")))
  var deferrals = Ledger(earlier_roll)
  _ = decide(first, edit deferrals)
  second = "grant {each("123456782", "345678908")} 2027-05-10"
  expect problems_in(second, reopened(deferrals, samples.summoned)) == [(1, problem)]
}

test "a line whose week is on record changes nothing, whatever the roll and the date now say" {
  var deferrals = Ledger(samples.summoned)
  granted = decide("grant 012345674 2027-04-05 {cy_code}", edit deferrals)[0].grant
  line = "{each("grant", "move")} {each("012345674", "12345674")} 2027-04-05"
  var later = reopened(deferrals, samples.empty_roll)
  expect decide(line, edit later, "2028-01-01") == []
  expect later.grants == [granted]
}

test "a move goes by the record, whatever the roll now says" {
  var deferrals = Ledger(samples.summoned)
  granted = decide("grant 123456782 2027-04-05", edit deferrals)[0].grant
  row = each("", "123456782,A,a@example.com,2027-06-07")
  later_roll = roll.parse("summons,name,email,service_date\n{row}")
  var later = reopened(deferrals, later_roll)
  changes = decide("move 123456782 2027-03-08", edit later)
  expect changes == [Change { line_number: 1, grant: granted.moved_to(date("2027-03-08")) }]
  expect later.grants == [changes[0].grant]
}

test "a move that can't be made has its reason" {
  var deferrals = Ledger(samples.summoned)
  _ = decide("grant 123456782 2027-04-05", edit deferrals)
  (line, today, problem) = each(
    ("123456782 2027-08-30", "2027-01-07", Problem.not_allowed(:too_late)),
    ("123456782 2027-04-12", "2027-01-07", Problem.not_allowed(:blacked_out)),
    ("123456782 2027-03-29", "2027-03-29", Problem.not_allowed(:begun)),
    ("123456782 2027-05-03", "2027-04-05", Problem.has_begun(date("2027-04-05"))),
    ("234567899 2027-05-03", "2027-01-07", Problem.not_on_record),
    ("345678908 2027-05-03", "2027-01-07", Problem.not_on_record),
  )
  expect problems_in("move {line}", deferrals, today) == [(1, problem)]
  expect problems_in("move 123456782 2027-05-03", deferrals, "2027-04-04") == []
}
