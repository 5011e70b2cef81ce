import ./samples { date }

fn granted(
  wanted: Str,
  service: Str = "2027-03-01",
  today: Str = "2027-01-07",
  terms: Str = "",
) -> Text {
  calendar = Calendar { today: date(today), blackouts: blackouts.parse(terms) }
  monday = nearest_allowed(Wish { week: date(wanted) }, date(service), calendar) else return "none"
  "{monday}"
}

test "an allowed week is granted as asked" { expect granted("2027-04-05") == "2027-04-05" }

test "a blackout week gives way to the nearest, and a tie goes to the later" {
  expect granted("2027-04-05", terms: "2027-04-09") == "2027-04-12"
  expect granted("2027-04-05", terms: "2027-04-05 to 2027-04-12") == "2027-03-29"
  expect granted("2027-04-05", terms: "2027-04-12\n2027-03-29 to 2027-04-04") == "2027-04-05"
}

test "the whole week is within six months" {
  expect granted("9999-12-27") == "2027-08-23"  // The week of 30 August ends on 3 September.
  expect granted("2027-08-30", service: "2027-03-03") == "2027-08-30"
  expect granted("2028-02-28", service: "2027-08-31") == "2028-02-21"
}

test "service is never brought forward, or moved to a week that has begun" {
  expect granted("2027-02-01") == "2027-03-08"
  expect granted("2027-04-05", today: "2027-04-05") == "2027-04-12"
}

test "there may be no week left" {
  expect granted("2027-04-05", terms: "2027-03-08 to 2027-08-23") == "none"
  expect granted("2027-04-05", today: "2027-08-23") == "none"
}

test "a date that isn't the Monday of an allowed week has its reason" {
  calendar = Calendar { today: date("2027-03-08"), blackouts: blackouts.parse("2027-04-09") }
  starts = ["03-15", "08-23", "03-16", "03-01", "03-08", "08-30", "04-05"]
  expect starts.map(start => objection_to(date("2027-{start}"), date("2027-03-01"), calendar))
    == [none, none, :not_monday, :not_later, :begun, :too_late, :blacked_out]
}
