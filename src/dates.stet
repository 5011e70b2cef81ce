// The forms in which a date may be written. None joins a month's name to a number across a divider,
// as in "1: June" or "May - the 2nd", so each form asks `is_divided` of the pieces between the two.
import time
import ./pieces { Piece, has_mark_at, is_divided, numeral_at, word_at }

// A date such as 4/5/2027 has two readings. A reading needn't be a day that exists.
pub data WrittenDate {
  readings: List<MonthDay>,
  year: Int?,
  short_year: Int? = none,  // the 26 of "5 April 26", which may just as well be a house number
  role: Role = :names_week,
}

// What a date means if it's asked for, going by the words just before it.
pub type Role =
  | names_week     // "to 8 April", or "the week starting 8 April"
  | earliest_day   // "from Thursday 8 April"
  | earliest_week  // "until the week of 8 April"

pub data MonthDay { month: Int, day: Int }

// Returns the date that these pieces begin with, and how many of them it takes. One that's all in a
// single numeral is for `read_numeric`.
pub fn read(pieces: [Piece]) -> (WrittenDate, Int)? {
  read_day_first(pieces) else read_month_first(pieces) else read_two_days(pieces)
}

// Reads 2027-04-05, 5.4.2027, 4/5/27 or 4/5.
pub fn read_numeric(numeral: Str) -> WrittenDate? {
  parts = numeral.split_in(ascii_set("-/.")).list()
  if parts is [first, month, day] and read_year(first) is some(year) {
    return WrittenDate {
      readings: [MonthDay { month: try read_day(month), day: try read_day(day) }],
      year,
    }
  }

  year: Int? = match parts {
    [_, _] if numeral.has('/') => none
    [_, _, last] if last.trim_prefix("'").size == 2 and numeral.has('/') =>
      some(try read_year("20{last.trim_prefix("'")}"))
    [_, _, last] => some(try read_year(last))
    else => return none
  }

  (a, b) = (try read_day(parts[0].trim_prefix("'")), try read_day(parts[1]))
  var readings = List<MonthDay>()
  if a <= 12 { readings.push(MonthDay { month: a, day: b }) }
  if b <= 12 and a != b {
    readings.push(MonthDay { month: b, day: try read_day(parts[0]) })
  }

  if readings.is_empty() { none } else { WrittenDate { readings, year } }
}

// Reads "5 April" or "5th of Apr. 2027".
pub fn read_day_first(pieces: [Piece]) -> (WrittenDate, Int)? {
  (day, day_size) = try read_ordinal(pieces)
  at = if word_at(pieces, day_size) == "of" { day_size + 1 } else { day_size }
  month = try month_at(pieces, at)
  if is_divided(pieces[..at + 1]) { return none }
  with_year(MonthDay { month, day }, pieces, at + 1)
}

// Reads "April 5" or "Apr. 5th, 2027".
fn read_month_first(pieces: [Piece]) -> (WrittenDate, Int)? {
  month = try month_at(pieces, 0)
  at = if word_at(pieces, 1) == "the" or is_abbreviated(pieces) { 2 } else { 1 }
  if read_day_first(pieces[at..]) is not none { return none }  // "…in Mar. 5 April would do."
  (day, day_size) = try read_ordinal(pieces[at..])
  if is_divided(pieces[..at + 1]) { return none }
  with_year(MonthDay { month, day }, pieces, at + day_size)
}

// Adds any year that follows the day and the month, which take the pieces up to `end`.
fn with_year(reading: MonthDay, pieces: [Piece], end: Int) -> (WrittenDate, Int) {
  at = if has_mark_at(pieces, end, ',') or is_abbreviated(pieces[end - 1..]) {
    end + 1
  } else {
    end
  }

  date = WrittenDate { readings: [reading], year: none }
  numeral = numeral_at(pieces, at) else return (date, end)

  // "5 April - 2028" has no year, but "April 5 - 2028" does.
  if is_divided(pieces[end - 1..at + 1]) and month_at(pieces, end - 1) is not none {
    return (date, end)
  }

  if read_year(numeral) is some(year) { return (WrittenDate { ..date, year }, at + 1) }
  (WrittenDate { ..date, short_year: read_short_year(pieces[at..]) }, end)
}

// Whether these begin like "Apr.". Any other full stop ends a date.
fn is_abbreviated(pieces: [Piece]) -> Bool {
  has_mark_at(pieces, 1, '.')
    and word_at(pieces, 0) is some(word)
    and read_month(word) is some(month)
    and word.size < time.month_names[month - 1].size
}

// Reads two digits, unless they begin a time or another day.
fn read_short_year(pieces: [Piece]) -> Int? {
  digits = try numeral_at(pieces, 0)
  if digits.strip_prefix("'") is some(year) { return year.to_int() }
  is_time_or_day = match pieces.get(1)?.kind {
    some(:numeral(minutes)) => minutes.size == 2
    some(:word(word)) if is_suffix(word) or word is "am" | "pm" | "or" | "of" => true
    else => has_month_next(pieces)
  }

  if digits.size == 2 and not is_time_or_day { digits.to_int() } else { none }
}

// "7/14 June" isn't 14 July. It names no single day, so it has no readings.
fn read_two_days(pieces: [Piece]) -> (WrittenDate, Int)? {
  numeral = try numeral_at(pieces, 0)
  if not has_month_next(pieces)
      or read_numeric(numeral) is not some(WrittenDate { year: none, .. }) {
    return none
  }

  (WrittenDate { readings: [], year: none }, 2)
}

fn has_month_next(pieces: [Piece]) -> Bool {
  month_at(pieces, 1) is not none and not is_divided(pieces[..2])
}

fn read_ordinal(pieces: [Piece]) -> (Int, Int)? {
  numeral = try numeral_at(pieces, 0)
  has_suffix = word_at(pieces, 1) is some(word) and is_suffix(word)
  (first, last) = numeral.cut('-')  // "5-9 April" is read as the day that it starts.
  if last is some(digits) and try read_day(digits) <= try read_day(first) { return none }
  (try read_day(first), if has_suffix { 2 } else { 1 })
}

fn is_suffix(word: Str) -> Bool { word is "st" | "nd" | "rd" | "th" }

fn month_at(pieces: [Piece], at: Int) -> Int? { read_month(try word_at(pieces, at)) }

fn read_month(word: Str) -> Int? {
  index = try time.month_names.find_where(name => {
    word.equals_no_case_ascii(name)
      or word.equals_no_case_ascii(name[..3])
      or (word == "sept" and name == "September")
  })

  index + 1
}

fn read_day(digits: Str) -> Int? {
  if digits.size <= 2 and digits.to_int() is some(day) and 1 <= day <= 31 { day } else { none }
}

// Other four-digit numbers are likelier to be part of a summons number.
fn read_year(digits: Str) -> Int? {
  if digits.size == 4 and digits.to_int() is some(year) and 1900 <= year <= 2099 {
    year
  } else {
    none
  }
}
