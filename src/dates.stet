// The forms in which a date may be written.
import time
import ./pieces { Piece }

// A date such as 4/5/2027 has two readings. A reading needn't be a day that exists.
pub data WrittenDate {
  readings: List<MonthDay>,
  year: Int?,
  short_year: Int? = none,  // the 26 of "5 April 26", which may just as well be a house number
  role: Role = :names_week,
}

// What a date means if it's asked for, going by the words just before it.
pub type Role =
  | names_week     // "to 8 April", or "the week starting 8 April"
  | earliest_day   // "from Thursday 8 April"
  | earliest_week  // "until the week of 8 April"

pub data MonthDay { month: Int, day: Int }

// Returns the date that these pieces begin with, and how many of them it takes. One that's all in a
// single numeral is for `read_numeric`.
pub fn read(pieces: [Piece]) -> (WrittenDate, Int)? {
  read_day_first(pieces) else read_month_first(pieces) else read_two_days(pieces)
}

// Keeps a divider only between a number and a month's name, as in "1: June" or "May - the 2nd",
// where it stops them from being read as one date.
pub fn without_idle_dividers(take pieces: List<Piece>) -> List<Piece> {
  var kept = List<Piece>(), previous: Int? = none, is_divided = false
  for piece in take pieces {
    if piece is :divider {
      is_divided = true
      continue
    }

    if not may_link_date(piece) {
      if is_divided and previous is some(at) and are_number_and_month(kept[at], piece) {
        kept.push(:divider)
      }

      previous = kept.size
      is_divided = false
    }

    kept.push(piece)
  }

  kept
}

// Whether this may come between a date's month and its day or year.
fn may_link_date(piece: Piece) -> Bool {
  piece is :word("st" | "nd" | "rd" | "th" | "of" | "the") | :mark('.' | ',')
}

fn are_number_and_month(one: Piece, other: Piece) -> Bool {
  (one is :numeral(_) and read_month(other) is not none)
    or (other is :numeral(_) and read_month(one) is not none)
}

// Reads 2027-04-05, 5.4.2027, 4/5/27 or 4/5.
pub fn read_numeric(numeral: Str) -> WrittenDate? {
  parts = numeral.split_in(ascii_set("-/.")).list()
  if parts is [first, month, day] and read_year(first) is some(year) {
    return WrittenDate {
      readings: [MonthDay { month: try read_day(month), day: try read_day(day) }],
      year,
    }
  }

  year: Int? = match parts {
    [_, _] if numeral.has('/') => none
    [_, _, last] if last.trim_prefix("'").size == 2 and numeral.has('/') =>
      some(try read_year("20{last.trim_prefix("'")}"))
    [_, _, last] => some(try read_year(last))
    else => return none
  }

  (a, b) = (try read_day(parts[0].trim_prefix("'")), try read_day(parts[1]))
  var readings = List<MonthDay>()
  if a <= 12 { readings.push(MonthDay { month: a, day: b }) }
  if b <= 12 and a != b {
    readings.push(MonthDay { month: b, day: try read_day(parts[0]) })
  }

  if readings.is_empty() { none } else { WrittenDate { readings, year } }
}

// Reads "5 April" or "5th of Apr. 2027". Returns the date, and how many pieces it took.
pub fn read_day_first(pieces: [Piece]) -> (WrittenDate, Int)? {
  (day, day_size) = try read_ordinal(pieces)
  at = if pieces[day_size..] is [:word("of"), ..] { day_size + 1 } else { day_size }
  month = try read_month(try pieces.get(at))
  with_year(MonthDay { month, day }, pieces, at + 1)
}

// Reads "April 5" or "Apr. 5th, 2027".
fn read_month_first(pieces: [Piece]) -> (WrittenDate, Int)? {
  month = try read_month(try pieces.first())
  at = if pieces[1..] is [:word("the"), ..] or is_abbreviated(pieces) { 2 } else { 1 }
  if read_day_first(pieces[at..]) is not none { return none }  // "…in Mar. 5 April would do."
  (day, day_size) = try read_ordinal(pieces[at..])
  with_year(MonthDay { month, day }, pieces, at + day_size)
}

fn with_year(reading: MonthDay, pieces: [Piece], end: Int) -> (WrittenDate, Int) {
  at = if pieces[end..] is [:mark(','), ..] or is_abbreviated(pieces[end - 1..]) {
    end + 1
  } else {
    end
  }

  year = if pieces[at..] is [:numeral(numeral), ..] { read_year(numeral) } else { none }
  if year is not none { return (WrittenDate { readings: [reading], year }, at + 1) }

  (WrittenDate { readings: [reading], year, short_year: read_short_year(pieces[at..]) }, end)
}

// Whether these begin like "Apr.". Any other full stop ends a date.
fn is_abbreviated(pieces: [Piece]) -> Bool {
  pieces is [:word(word), :mark('.'), ..]
    and read_month(pieces[0]) is some(month)
    and word.size < time.month_names[month - 1].size
}

// Reads two digits, unless they begin a time or another day.
fn read_short_year(pieces: [Piece]) -> Int? {
  [:numeral(digits), ..] = pieces else return none
  if digits.strip_prefix("'") is some(year) { return year.to_int() }
  is_time_or_day = match pieces[1..] {
    [:numeral(minutes), ..] => minutes.size == 2
    [:word("am" | "pm" | "st" | "nd" | "rd" | "th" | "or" | "of"), ..] => true
    [next, ..] => read_month(next) is not none
    [] => false
  }

  if digits.size == 2 and not is_time_or_day { digits.to_int() } else { none }
}

// "7/14 June" isn't 14 July. It names no single day, so it has no readings.
fn read_two_days(pieces: [Piece]) -> (WrittenDate, Int)? {
  [:numeral(numeral), month, ..] = pieces else return none
  if read_month(month) is none
      or read_numeric(numeral) is not some(WrittenDate { year: none, .. }) {
    return none
  }

  (WrittenDate { readings: [], year: none }, 2)
}

fn read_ordinal(pieces: [Piece]) -> (Int, Int)? {
  [:numeral(numeral), ..] = pieces else return none
  has_suffix = pieces[1..] is [:word("st" | "nd" | "rd" | "th"), ..]
  (first, last) = numeral.cut('-')  // "5-9 April" is read as the day that it starts.
  if last is some(digits) and try read_day(digits) <= try read_day(first) { return none }
  (try read_day(first), if has_suffix { 2 } else { 1 })
}

fn read_month(piece: Piece) -> Int? {
  :word(word) = piece else return none
  index = try time.month_names.find_where(name => {
    word.equals_no_case_ascii(name)
      or word.equals_no_case_ascii(name[..3])
      or (word == "sept" and name == "September")
  })

  index + 1
}

fn read_day(digits: Str) -> Int? {
  if digits.size <= 2 and digits.to_int() is some(day) and 1 <= day <= 31 { day } else { none }
}

// Other four-digit numbers are likelier to be part of a summons number.
fn read_year(digits: Str) -> Int? {
  if digits.size == 4 and digits.to_int() is some(year) and 1900 <= year <= 2099 {
    year
  } else {
    none
  }
}
