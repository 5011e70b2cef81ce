// Where a clause ends, and where it carries on. There are two views of that. request.stet looks for
// a request or a refusal in each whole clause, and lead_in.stet checks each word before a date.
//
// Both carry on past the "please" of "could I please", the comma of "Monday, April 5" and an aside
// like "(summons 18)". They differ in four ways, each of which changes an answer:
//
// - Only a lead-in ends at a weekday's comma, if a request opens there. So "I teach on Monday,
//   could I serve 5 April?" is granted, while a refusal before that comma still covers the date.
// - Only a lead-in carries on past the "if" of "I'm not sure if I could serve 5 April". So that
//   date isn't granted, but its clause still counts as a second week.
// - Only a lead-in keeps an aside, since the number in it has to be the juror's own.
// - A clause forgets what it has passed over, and a lead-in sees each token as it was written. That
//   shows only where two of these touch, as in "Monday, summons 18," or "I (summons 18) please".
import ./tokens { Token }
import ./wording

pub fn ends_clause(token: Token) -> Bool {
  token is :stop | :pause or (token is :word(word) and wording.begins_clause(word))
}

// Drops what a clause carries on past, so that `ends_clause` can split what's left.
pub fn without_asides(sentence: [Token]) -> List<Token> {
  claim every token in result { sentence.has(token) }

  var kept = List<Token>()
  for token in sentence {
    if is_mid_clause(kept, token) { continue }
    kept.push(token)
    if token is :pause and closing_aside_size(kept) is some(size) {
      kept.truncate(kept.size - size)
    }
  }

  kept
}

// Whether a new lead-in starts after the token at this position.
pub fn starts_afresh(written: [Token], at: Int) -> Bool {
  (before, token) = (written[..at], written[at])
  match token {
    :pause if is_mid_clause(before, token) => opens_request(written[at + 1..])
    :pause => not opens_aside(written[at..]) and closing_aside_size(written[..at + 1]) is none
    :word("if") => not ends_in_doubt(before)
    else => ends_clause(token) and not is_mid_clause(before, token)
  }
}

// Whether the token is the "please" of "could I please", or the comma of "Monday, April 5".
fn is_mid_clause(before: [Token], token: Token) -> Bool {
  match token {
    :word("please") => before is [.., :word("i" | "you")]
    :pause => before is [.., :word(word)] and wording.is_weekday(word)
    else => false
  }
}

// An aside is "(summons 18)" or ", summons number 18,", with its brackets or commas.
const aside_sizes = [4, 5]

fn is_aside(run: [Token]) -> Bool {
  run is [:pause, :word("summons"), :number(_), :pause]
    or run is [:pause, :word("summons"), :word("number"), :number(_), :pause]
}

fn opens_aside(rest: [Token]) -> Bool { aside_sizes.any(size => is_aside(rest.first_items(size))) }

// The size of the aside that these tokens end with, if they do.
fn closing_aside_size(written: [Token]) -> Int? {
  aside_sizes.first_where(size => is_aside(written.last_items(size)))
}

// Whether an "if" here means "whether", as in "I'm not sure if", but not "let me know if".
fn ends_in_doubt(before: [Token]) -> Bool {
  match before {
    [.., :word("me" | "us" | "you"), :word("know")] => false
    [.., :word(word), :word("yet")] | [.., :word(word)] => wording.is_about_certainty(word)
    else => false
  }
}

pub fn opens_request(rest: [Token]) -> Bool {
  rest is [:word(word), ..] and wording.opens_request(word)
}
