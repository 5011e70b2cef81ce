// Splits what a juror wrote into words, numbers, dates and punctuation.
import time
import unicode
import ./wording

pub type Token =
  | word(Text)  // in lower case, without apostrophes
  | number(WrittenNumber)
  | date(WrittenDate)
  | pause  // a comma or a bracket
  | stop   // the end of a sentence

// 62704-1234 has nine digits, in two parts. An unbroken number has no parts.
pub data WrittenNumber { digits: Text, parts: List<Text> = [] }

// A date such as 4/5/2027 has two readings. A reading needn't be a day that exists.
pub data WrittenDate {
  readings: List<MonthDay>,
  year: Int?,
  short_year: Int? = none,  // the 26 of "5 April 26", which may just as well be a house number
  role: Role = :names_week,
}

// What a date means if it's asked for, going by the words just before it.
pub type Role =
  | names_week     // "to 8 April", or "the week starting 8 April"
  | earliest_day   // "from Thursday 8 April"
  | earliest_week  // "until the week of 8 April"

pub data MonthDay { month: Int, day: Int }

// A numeral is digits that may have hyphens, slashes, dots or apostrophes between them. It keeps
// the apostrophe of "'27" too. A gap is a blank line, or the start of a form's field. A divider is
// a colon, or a dash with a space beside it.
type Piece = word(Text) | numeral(Text) | mark(Char) | gap | divider

pub fn read(text: Str) -> List<Token> {
  pieces = without_idle_dividers(split_pieces(text))
  var tokens = List<Token>(), at = 0
  while at < pieces.size {
    rest = pieces[at..]
    if (read_day_first(rest) else read_month_first(rest) else read_two_days(rest))
        is some((date, size)) {
      tokens.push(:date(date))
      at += size
      continue
    }

    if number_sign_size(rest) is some(size) {
      at += size
      continue
    }

    match rest[0] {
      :word(word) => tokens.push(:word(word))
      :numeral(numeral) => tokens.append(read_numeral(numeral))
      :mark(mark) => tokens.push(if mark is ',' | '(' | ')' { :pause } else { :stop })
      :gap => tokens.push(:stop)
      :divider => {}
    }

    at += 1
  }

  for index in 0..tokens.size {
    if tokens[index] is not :date(_) { continue }
    role = role_after(tokens[..index])
    if edit tokens[index] is :date(date) { date.role = role }
  }

  tokens
}

// Returns the text's groups of digits, in runs that have no word between them. Unlike `read`, it
// doesn't choose where a number ends, or take the 4 of "1234 5678 4 May" for a day.
pub fn digit_runs(text: Str) -> List<List<Text>> {
  var runs = List<List<Text>>(), run = List<Text>()
  for piece in split_pieces(text) {
    if piece is :numeral(numeral) {
      for group in numeral.split_in(ascii_set("-/.'")) {
        if not group.is_empty() { run.push(group) }
      }
    } else if piece is :word(_) and not run.is_empty() {
      runs.push(replace(edit run, []))
    }
  }

  runs.push(run)
  runs
}

fn role_after(before: [Token]) -> Role {
  lead = without_day_words(before)
  if leads_to_earliest(lead) { return :earliest_day }
  naming_size = match lead {
    [.., :word("week"), :word(word)] if word == "of" or wording.marks_earliest(word) => 2
    [.., :word("w"), :word("c")] => 2
    [.., :word("week")] => 1
    else => return :names_week
  }

  before_week = without_day_words(lead[..lead.size - naming_size])
  if leads_to_earliest(before_week) { :earliest_week } else { :names_week }
}

fn leads_to_earliest(lead: [Token]) -> Bool {
  lead is [.., :word(word)] and wording.marks_earliest(word) and lead is not [.., :word("week"), _]
}

// Drops the "on Tuesday, the" from the end of "starting on Tuesday, the".
fn without_day_words(before: [Token]) -> [Token] {
  var end = before.size
  while match before[..end] {
    [.., :word(word)] => word is "on" | "the" or wording.is_weekday(word)
    [.., :word(word), :pause] => wording.is_weekday(word)
    else => false
  } {
    end -= 1
  }

  before[..end]
}

// The "no." of "summons no. 18" is neither a refusal nor the end of a sentence.
fn number_sign_size(pieces: [Piece]) -> Int? {
  [:word("no"), ..] = pieces else return none
  size = if pieces[1..] is [:mark('.') | :gap, ..] { 2 } else { 1 }
  [:numeral(numeral), ..] = pieces[size..] else return none

  // Before a date, as in "no 5 April" or "no 19/4", it's a refusal.
  if read_day_first(pieces[size..]) is none and read_numeric_date(numeral) is none {
    size
  } else {
    none
  }
}

fn split_pieces(text: Str) -> List<Piece> {
  var pieces = List<Piece>(), follows_colon = false, is_in_form = false
  for line in text.lines() {
    // "I" has its capital in mid-sentence too, so it can't begin a form.
    is_in_form = is_field(line) and (is_in_form or not begins_with_i(line))

    // A paragraph ends a sentence, and so does a form's field, unless a colon led up to them.
    if (line.is_blank() or is_in_form) and not follows_colon { pieces.push(:gap) }
    if not line.is_blank() { follows_colon = line.trim().ends_with(":") }
    split_line(line, edit pieces)
  }

  pieces
}

// Whether the line is like "Preferred week: 5 April".
fn is_field(line: Str) -> Bool {
  (label, some(_)) = line.trim().cut(':') else return false
  label.get(0) is some('A'..='Z') and label.words().count() <= 3
}

fn begins_with_i(line: Str) -> Bool {
  line.trim().strip_prefix("I") is some(rest) and rest.get(0) is not some('a'..='z' | 'A'..='Z')
}

fn split_line(line: Str, edit pieces: List<Piece>) {
  chars = plain_chars(line)
  var at = 0
  while at < chars.size {
    var run = ""
    if chars[at] is '0'..='9' | '\'' {
      while at < chars.size and continues_numeral(chars[at..]) {
        run.push_char(chars[at])
        at += 1
      }

      pieces.push(:numeral(run))
    } else if unicode.is_letter(chars[at]) {
      while at < chars.size and unicode.is_letter(chars[at]) {
        run.push_char(chars[at].lower_ascii())
        at += 1
      }

      pieces.push(:word(run))
    } else {
      if chars[at] is '.' | '?' | '!' | ';' | ',' | '(' | ')' { pieces.push(:mark(chars[at])) }
      if is_divider(chars, at) { pieces.push(:divider) }
      at += 1
    }
  }
}

fn is_divider(chars: [Char], at: Int) -> Bool {
  if chars[at] is not '-' | '\u{2014}' | '\u{2015}' | '\u{2212}' { return chars[at] == ':' }
  [at - 1, at + 1].any(beside => chars.get(beside) is some(c) and c.is_space())
}

// Keeps a divider only between a number and a month's name, as in "1: June" or "May - the 2nd",
// where it stops them from being read as one date.
fn without_idle_dividers(take pieces: List<Piece>) -> List<Piece> {
  var kept = List<Piece>(), previous: Int? = none, is_divided = false
  for piece in take pieces {
    if piece is :divider {
      is_divided = true
      continue
    }

    if not may_link_date(piece) {
      if is_divided and previous is some(at) and are_number_and_month(kept[at], piece) {
        kept.push(:divider)
      }

      previous = kept.size
      is_divided = false
    }

    kept.push(piece)
  }

  kept
}

// Whether this may come between a date's month and its day or year.
fn may_link_date(piece: Piece) -> Bool {
  piece is :word("st" | "nd" | "rd" | "th" | "of" | "the") | :mark('.' | ',')
}

fn are_number_and_month(one: Piece, other: Piece) -> Bool {
  (one is :numeral(_) and read_month(other) is not none)
    or (other is :numeral(_) and read_month(one) is not none)
}

// Drops each apostrophe, unless it's between digits or just before two.
fn plain_chars(line: Str) -> List<Char> {
  chars = line.char_list().filter_map(c => plain_char(c))
  var kept = List<Char>()
  for at, c in chars {
    if c is not '\'' | '‘' {
      kept.push(c)
    } else if starts_with_two_digits(chars[at + 1..])
        or (kept is [.., '0'..='9'] and chars[at + 1..] is ['0'..='9', ..]) {
      kept.push('\'')
    } else if c == '‘' {
      kept.push(' ')  // It opens a quotation, and so isn't part of a word.
    }
  }

  kept
}

// Drops invisible characters, straightens an apostrophe, and turns each kind of dash into a hyphen.
fn plain_char(c: Char) -> Char? {
  match c {
    '\u{ad}' | '\u{200b}'..='\u{200f}' => none
    '’' => some('\'')
    '\u{2010}'..='\u{2013}' => some('-')
    else => c
  }
}

fn starts_with_two_digits(rest: [Char]) -> Bool {
  rest is ['0'..='9', '0'..='9', ..] and rest is not [_, _, '0'..='9', ..]
}

fn continues_numeral(rest: [Char]) -> Bool {
  rest is ['0'..='9' | '\'', ..] | ['-' | '/' | '.', '0'..='9' | '\'', ..]
}

fn read_numeral(numeral: Str) -> List<Token> {
  if read_numeric_date(numeral) is some(date) { return [:date(date)] }
  numeral.split_in(ascii_set("/.")).map(typed => Token.number(read_number(typed)))
}

fn read_number(typed: Str) -> WrittenNumber {
  if typed.bytes.all(byte => byte.is_digit()) { return WrittenNumber { digits: typed } }
  parts = typed.split_in(ascii_set("-'")).map(part => "{part}")
  WrittenNumber { digits: parts.join(""), parts }
}

// Reads 2027-04-05, 5.4.2027, 4/5/27 or 4/5.
fn read_numeric_date(numeral: Str) -> WrittenDate? {
  parts = numeral.split_in(ascii_set("-/.")).list()
  if parts is [first, month, day] and read_year(first) is some(year) {
    return WrittenDate {
      readings: [MonthDay { month: try read_day(month), day: try read_day(day) }],
      year,
    }
  }

  year: Int? = match parts {
    [_, _] if numeral.has('/') => none
    [_, _, last] if last.trim_prefix("'").size == 2 and numeral.has('/') =>
      some(try read_year("20{last.trim_prefix("'")}"))
    [_, _, last] => some(try read_year(last))
    else => return none
  }

  (a, b) = (try read_day(parts[0].trim_prefix("'")), try read_day(parts[1]))
  var readings = List<MonthDay>()
  if a <= 12 { readings.push(MonthDay { month: a, day: b }) }
  if b <= 12 and a != b {
    readings.push(MonthDay { month: b, day: try read_day(parts[0]) })
  }

  if readings.is_empty() { none } else { WrittenDate { readings, year } }
}

// Reads "5 April" or "5th of Apr. 2027". Returns the date, and how many pieces it took.
fn read_day_first(pieces: [Piece]) -> (WrittenDate, Int)? {
  (day, day_size) = try read_ordinal(pieces)
  at = if pieces[day_size..] is [:word("of"), ..] { day_size + 1 } else { day_size }
  month = try read_month(try pieces.get(at))
  with_year(MonthDay { month, day }, pieces, at + 1)
}

// Reads "April 5" or "Apr. 5th, 2027".
fn read_month_first(pieces: [Piece]) -> (WrittenDate, Int)? {
  month = try read_month(try pieces.first())
  at = if pieces[1..] is [:word("the"), ..] or is_abbreviated(pieces) { 2 } else { 1 }
  if read_day_first(pieces[at..]) is not none { return none }  // "…in Mar. 5 April would do."
  (day, day_size) = try read_ordinal(pieces[at..])
  with_year(MonthDay { month, day }, pieces, at + day_size)
}

fn with_year(reading: MonthDay, pieces: [Piece], end: Int) -> (WrittenDate, Int) {
  at = if pieces[end..] is [:mark(','), ..] or is_abbreviated(pieces[end - 1..]) {
    end + 1
  } else {
    end
  }

  year = if pieces[at..] is [:numeral(numeral), ..] { read_year(numeral) } else { none }
  if year is not none { return (WrittenDate { readings: [reading], year }, at + 1) }

  (WrittenDate { readings: [reading], year, short_year: read_short_year(pieces[at..]) }, end)
}

// Whether these begin like "Apr.". Any other full stop ends a date.
fn is_abbreviated(pieces: [Piece]) -> Bool {
  pieces is [:word(word), :mark('.'), ..]
    and read_month(pieces[0]) is some(month)
    and word.size < time.month_names[month - 1].size
}

// Reads two digits, unless they begin a time or another day.
fn read_short_year(pieces: [Piece]) -> Int? {
  [:numeral(digits), ..] = pieces else return none
  if digits.strip_prefix("'") is some(year) { return year.to_int() }
  is_time_or_day = match pieces[1..] {
    [:numeral(minutes), ..] => minutes.size == 2
    [:word("am" | "pm" | "st" | "nd" | "rd" | "th" | "or" | "of"), ..] => true
    [next, ..] => read_month(next) is not none
    [] => false
  }

  if digits.size == 2 and not is_time_or_day { digits.to_int() } else { none }
}

// "7/14 June" isn't 14 July. It names no single day, so it has no readings.
fn read_two_days(pieces: [Piece]) -> (WrittenDate, Int)? {
  [:numeral(numeral), month, ..] = pieces else return none
  if read_month(month) is none
      or read_numeric_date(numeral) is not some(WrittenDate { year: none, .. }) {
    return none
  }

  (WrittenDate { readings: [], year: none }, 2)
}

fn read_ordinal(pieces: [Piece]) -> (Int, Int)? {
  [:numeral(numeral), ..] = pieces else return none
  has_suffix = pieces[1..] is [:word("st" | "nd" | "rd" | "th"), ..]
  (first, last) = numeral.cut('-')  // "5-9 April" is read as the day that it starts.
  if last is some(digits) and try read_day(digits) <= try read_day(first) { return none }
  (try read_day(first), if has_suffix { 2 } else { 1 })
}

fn read_month(piece: Piece) -> Int? {
  :word(word) = piece else return none
  index = try time.month_names.find_where(name => {
    word.equals_no_case_ascii(name)
      or word.equals_no_case_ascii(name[..3])
      or (word == "sept" and name == "September")
  })

  index + 1
}

fn read_day(digits: Str) -> Int? {
  if digits.size <= 2 and digits.to_int() is some(day) and 1 <= day <= 31 { day } else { none }
}

// Other four-digit numbers are likelier to be part of a summons number.
fn read_year(digits: Str) -> Int? {
  if digits.size == 4 and digits.to_int() is some(year) and 1900 <= year <= 2099 {
    year
  } else {
    none
  }
}
