// The court's blackout terms, and the file that lists them.
import time { Date }
import ./entries

// A run of days, including both ends. A week is blacked out if any of its weekdays is in a term.
pub data Term { first: Date, last: Date }

pub table Problem | message: Str {
  bad_dates       | "expected a date such as 2027-04-05, or 2027-07-05 to 2027-08-27"
  backwards       | "the term ends before it begins"
  only_weekend    | "that's a weekend, so give a weekday of the week to black out"
}

pub data BadLine { line_number: Int, problem: Problem }

BadLine is Shown {
  fn text(self) -> Text { "line {@line_number}: {@problem.message}" }
}

// Each line has one date, or two with "to" between them.
pub fn parse(text: Str) -> List<Term> {
  entries.read(text).map(entry => {
    parse_term(entry.text) catch problem {
      fail BadLine { line_number: entry.line_number, problem }
    }
  })
}

fn parse_term(entry: Str) -> Term {
  (start, end) = entry.cut_text(" to ")
  first = Date.parse(start.trim()) else fail Problem.bad_dates
  last = Date.parse((end else start).trim()) else fail Problem.bad_dates
  if last < first { fail Problem.backwards }

  // Such a term would black out nothing, which can't be what the clerk meant.
  if first.weekday() > 5 and first.weekday() + time.days_between(first, last) <= 7 {
    fail Problem.only_weekend
  }

  Term { first, last }
}
