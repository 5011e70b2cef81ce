// Reads what a juror wrote as words, numbers, dates and punctuation. pieces.stet splits the text,
// and dates.stet knows the forms of a date.
import ./dates { Role, WrittenDate }
import ./pieces { Piece, numeral_at, word_at }
import ./wording

pub type Token =
  | word(Text)  // in lower case, without apostrophes
  | number(WrittenNumber)
  | date(WrittenDate)
  | pause  // a comma or a bracket
  | stop   // the end of a sentence

// 62704-1234 has nine digits, in two parts. An unbroken number has no parts.
pub data WrittenNumber { digits: Text, parts: List<Text> = [] }

pub fn read(text: Str) -> List<Token> {
  written = pieces.split(text)
  var tokens = List<Token>(), at = 0
  while at < written.size {
    rest = written[at..]
    if dates.read(rest) is some((date, size)) {
      tokens.push(:date(date))
      at += size
      continue
    }

    if number_sign_size(rest) is some(size) {
      at += size
      continue
    }

    match rest[0].kind {
      :word(word) => tokens.push(:word(word))
      :numeral(numeral) => tokens.append(read_numeral(numeral))
      :mark(mark) => tokens.push(if mark is ',' | '(' | ')' { :pause } else { :stop })
      :gap => tokens.push(:stop)
    }

    at += 1
  }

  for index in 0..tokens.size {
    if tokens[index] is not :date(_) { continue }
    role = role_after(tokens[..index])
    if edit tokens[index] is :date(date) { date.role = role }
  }

  tokens
}

fn role_after(before: [Token]) -> Role {
  lead = without_day_words(before)
  if leads_to_earliest(lead) { return :earliest_day }
  naming_size = match lead {
    [.., :word("week"), :word(word)] if word == "of" or wording.marks_earliest(word) => 2
    [.., :word("w"), :word("c")] => 2
    [.., :word("week")] => 1
    else => return :names_week
  }

  before_week = without_day_words(lead[..lead.size - naming_size])
  if leads_to_earliest(before_week) { :earliest_week } else { :names_week }
}

fn leads_to_earliest(lead: [Token]) -> Bool {
  lead is [.., :word(word)] and wording.marks_earliest(word) and lead is not [.., :word("week"), _]
}

// Drops the "on Tuesday, the" from the end of "starting on Tuesday, the".
fn without_day_words(before: [Token]) -> [Token] {
  var end = before.size
  while match before[..end] {
    [.., :word(word)] => word is "on" | "the" or wording.is_weekday(word)
    [.., :word(word), :pause] => wording.is_weekday(word)
    else => false
  } {
    end -= 1
  }

  before[..end]
}

// The "no." of "summons no. 18" is neither a refusal nor the end of a sentence.
fn number_sign_size(rest: [Piece]) -> Int? {
  if word_at(rest, 0) != "no" { return none }
  size = if rest.get(1)?.kind is some(:mark('.') | :gap) { 2 } else { 1 }
  numeral = try numeral_at(rest, size)

  // Before a date, as in "no 5 April" or "no 19/4", it's a refusal.
  if dates.read_day_first(rest[size..]) is none and dates.read_numeric(numeral) is none {
    size
  } else {
    none
  }
}

fn read_numeral(numeral: Str) -> List<Token> {
  if dates.read_numeric(numeral) is some(date) { return [:date(date)] }
  numeral.split_in(ascii_set("/.")).map(typed => Token.number(read_number(typed)))
}

fn read_number(typed: Str) -> WrittenNumber {
  if typed.bytes.all(byte => byte.is_digit()) { return WrittenNumber { digits: typed } }
  parts = typed.split_in(ascii_set("-'")).map(part => "{part}")
  WrittenNumber { digits: parts.join(""), parts }
}
