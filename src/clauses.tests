// Each test holds one way in which a clause and a lead-in differ, by an answer that it changes.
import ./request { Unclear }
import ./samples { date }

fn week_in(text: Str) -> Text {
  "{request.requested_week(tokens.read(text), "123456782", date("2027-03-01")).week}"
}

test "a request after a weekday's comma sheds a reason, but not a refusal" {
  expect week_in("I teach on Monday, could I serve 5 April?") == "2027-04-05"
  expect week_in("I can't do Monday, could I serve 5 April?") fails Unclear.no_week
}

test "a date after the if of a doubt isn't granted, but counts as a second week" {
  doubt = "I'm not sure if I could serve 5 April."
  expect week_in(doubt) fails Unclear.no_week
  expect week_in("{doubt} Please defer me to 12 April.") fails Unclear.several_weeks(_, _)
}

test "an aside's number has to be the juror's own" {
  expect week_in("Defer my service (summons 123456782) to 5 April") == "2027-04-05"
  expect week_in("Defer my service (summons 18) to 5 April") fails Unclear.no_week
}

test "an aside just after a weekday ends a clause, but not a lead-in" {
  aside = "Monday, summons 123456782,"
  expect week_in("Move me from {aside} to 5 April") fails Unclear.no_week
  expect week_in("Move me from 1 March, summons 123456782, to 5 April") == "2027-04-05"
  expect week_in("I teach on {aside} could I serve 5 April?") fails Unclear.no_week
}

test "a please just after an aside ends a lead-in, but not a clause" {
  aside = "(summons 123456782)"
  expect week_in("Could I {aside} please have 5 April?") == "2027-04-05"
  expect week_in("Having thought I {aside} please would like 5 April") == "2027-04-05"
  expect week_in("Having thought I please would like 5 April") fails Unclear.no_week
}
