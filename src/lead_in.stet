// A date's lead-in is what comes before it in its clause. No list of jurors' reasons could be
// complete, so a date is doubtful unless all of its lead-in is known to be part of asking.
import ./clauses
import ./dates { WrittenDate }
import ./tokens { Token }
import ./wording

// Each word before this position is part of asking, back to the last place where a clause can end.
pub spec fn only_asks_before(written: [Token], position: Int) -> Bool {
  every at, token in written {
    if at < position and token is :word(word) {
      is_asking(word, written[..at], written[at + 1..])
        or any between in at..min(position, written.size) { can_end_clause(written[between]) }
    }
  }
}

spec fn can_end_clause(token: Token) -> Bool {
  token is :stop | :pause
    or (token is :word(word) and (word == "please" or wording.begins_clause(word)))
}

// Returns the same tokens, except that each doubtful date has no readings, and so names no week.
pub fn blank_doubtful_dates(
  written: [Token],
  summons: Str,
  is_original: fn(WrittenDate) -> Bool,
) -> List<Token> {
  claim result.size == written.size
  claim every at, token in result {
    if token is :date(date) and not date.readings.is_empty() {
      token == written[at] and only_asks_before(written, at)
    }
  }

  var blanked = copy written
  var only_asks = true
  var other_digits = ""  // A number may be typed in groups, so these may yet be the summons number.
  var lists_exceptions = false  // "Any week but 8 March and 5 April" runs over two clauses.
  for at, token in written {
    invariant if only_asks { only_asks_before(written, at) }

    (before, after) = (written[..at], written[at + 1..])
    if token is :word("but") and but_means_except(before, after) {
      only_asks = false
      lists_exceptions = true
      continue
    }

    if clauses.starts_afresh(written, at) {
      only_asks = true
      other_digits.clear()
      if token is :stop { lists_exceptions = false }
      continue
    }

    match token {
      :word(word) => {
        only_asks = only_asks and is_asking(word, before, after)
        if only_asks and not wording.is_filler(word) { lists_exceptions = false }
      }
      :number(number) => {
        other_digits.add(number.digits)
        if other_digits == summons { other_digits.clear() }
      }
      :date(date) => {
        if not only_asks or not other_digits.is_empty() or lists_exceptions {
          blanked[at] = :date(WrittenDate { readings: [], year: none })
        }

        only_asks = only_asks and is_original(date)
      }
      :pause | :stop => {}
    }
  }

  blanked
}

fn is_asking(word: Str, before: [Token], after: [Token]) -> Bool {
  wording.is_asking(word)
    or (word == "ill" and after is [:word("be"), ..])  // "I'll" has lost its apostrophe.
    or (before is [.., :word(last)] and wording.is_asking_pair(last, word))
    // The verb of "put my jury service off" is four words back.
    or before.last_items(4).any(token => token is :word(verb) and wording.is_move_pair(verb, word))
}

// It does in "every day but 5 April", and not in "I work every day but I could serve 5 April".
fn but_means_except(before: [Token], after: [Token]) -> Bool {
  match before {
    [.., :word("anything")] | [.., :word("any"), :word("week")] => true
    _ if clauses.opens_request(after) => false
    [.., :word("anytime" | "everything" | "whenever")] => true
    [.., :word("any" | "every"), :word(period)] => wording.is_period(period)
    [.., :word("any" | "every"), :word("other"), :word(period)] => wording.is_period(period)
    else => false
  }
}
