// Finds whose summons a reply is about.
import ./pieces
import ./replies { Reply }
import ./roll { Juror, Roll }
import ./summons
import ./tokens { Token, WrittenNumber }

pub data Match { juror: Juror, basis: Basis }

// What a reply was matched by. A match by its sender keeps the reason that its numbers gave none.
pub type Basis = number | sender(Mismatch)

// Why a reply's numbers match no juror. Of `two_numbers`, only one need be on the roll.
pub type Mismatch = no_number | bad_check_digit(Text) | not_on_roll(Text) | two_numbers(Text, Text)

// Matches a reply by its number, or else, with `by_sender`, by its sender's address. `written` is
// its subject and own words.
pub fn match_reply(reply: Reply, written: [Token], roll: Roll, by_sender: Bool) -> Match {
  claim if succeeds { roll.jurors.get(result.juror.number.digits) == result.juror }

  // Nobody is matched by their address without the option, or by one that another summons has too.
  claim if succeeds and result.basis is :sender(_) {
    by_sender and roll.has_only_for(reply.sender, result.juror.number.digits)
  }

  // Nor by a reply that has any other row's number, wherever it is.
  claim if succeeds and result.basis is :sender(_) {
    every number: Text {
      if roll.has_row(number) and number != result.juror.number.digits {
        not mentions(reply.subject, number)
          and not mentions(reply.body.own, number)
          and not mentions(reply.body.quoted, number)
      }
    }
  }

  // Nor by one that has an unbroken number with a wrong check digit, outside its quotations.
  claim if succeeds and result.basis is :sender(_) {
    every token in written {
      if token is :number(WrittenNumber { digits, parts: [] })
          and roll.number_lengths.has(digits.size) {
        summons.passes_check(digits.bytes)
      }
    }
  }

  // A reply is about the one juror whose number it has, or else the one who sent it.
  spec own_numbers = candidates(written, roll)
  spec numbers = if own_numbers.is_empty() {
    candidates(tokens.read(reply.body.quoted), roll)
  } else {
    own_numbers
  }

  claim if find_juror(numbers, roll) returns juror and is_sole(juror.number.digits, written, roll) {
    succeeds and result.juror == juror and result.basis is :number
  } else if by_sender
      and roll.sole_juror_at(reply.sender) is some(sender)
      and not has_two_unbroken(written, roll)
      and not has_mistyped(written, roll)
      and not mentions_another(reply.subject, sender.number.digits, roll)
      and not mentions_another(reply.body.own, sender.number.digits, roll)
      and not mentions_another(reply.body.quoted, sender.number.digits, roll) {
    succeeds and result.juror == sender and result.basis is :sender(_)
  } else {
    fails
  }

  numbered = match_by_number(written, reply.body.quoted, roll) catch mismatch {
    if not by_sender { fail mismatch }
    addressed = match_by_sender(reply, written, roll) else fail mismatch
    return Match { juror: addressed, basis: :sender(mismatch) }
  }

  Match { juror: numbered, basis: :number }
}

fn match_by_number(written: [Token], quoted: Str, roll: Roll) -> Juror {
  juror = find_juror(numbers_in(written, quoted, roll), roll)
  check_sole(juror.number.digits, written, roll)
  juror
}

// A juror who answers the court's own mail may leave the number to the quotation.
fn numbers_in(written: [Token], quoted: Str, roll: Roll) -> List<Text> {
  own = candidates(written, roll)
  if own.is_empty() { candidates(tokens.read(quoted), roll) } else { own }
}

fn match_by_sender(reply: Reply, written: [Token], roll: Roll) -> Juror? {
  sender = try roll.sole_juror_at(reply.sender)
  if may_be_for_another(reply, written, sender, roll) { none } else { sender }
}

// Whether the reply's numbers suggest that its sender asks on someone else's behalf.
fn may_be_for_another(reply: Reply, written: [Token], sender: Juror, roll: Roll) -> Bool {
  own = sender.number.digits
  has_two_unbroken(written, roll)
    or has_mistyped(written, roll)
    or mentions_another(reply.subject, own, roll)
    or mentions_another(reply.body.own, own, roll)
    or mentions_another(reply.body.quoted, own, roll)
}

// The digits of the numbers among these tokens.
spec fn groups_in(run: [Token]) -> [Text] {
  run.filter_map(token => if token is :number(number) { some(number.digits) } else { none })
}

// The number was typed by itself, or is all of a run of groups with nothing else between them.
pub spec fn is_written(number: Text, written: [Token]) -> Bool {
  (any token in written { token is :number(typed) and typed.digits == number })
    or any run in written.split_where(token => token is not :number(_)) {
      groups_in(run).join("") == number
    }
}

// Returns the numbers that are as long as one on the roll. A number may be typed in groups.
fn candidates(written: [Token], roll: Roll) -> List<Text> {
  claim every number in result {
    roll.number_lengths.has(number.size) and is_written(number, written)
  }

  // A juror's number is found, whole or in groups, if no other number touches it.
  claim every run in written.split_where(token => token is not :number(_)) {
    every digits, _ in roll.jurors {
      if groups_in(run).join("") == digits { result.has(digits) }
    }
  }

  var found = List<Text>()
  for run in written.split_where(token => token is not :number(_)) {
    groups =
      run.filter_map(token => if token is :number(number) { some(number.digits) } else { none })
    whole = groups.join("")
    if roll.number_lengths.has(whole.size) {
      found.push(whole)
    } else {
      found.append(groups.filter(group => roll.number_lengths.has(group.size)))
    }
  }

  found
}

// Returns the one juror whose number is among these. A reply's own words need `check_sole` too.
fn find_juror(numbers: [Text], roll: Roll) -> Juror {
  claim if succeeds {
    summons.passes_check(result.number.digits.bytes)
      and numbers.has(result.number.digits)
      and roll.jurors.get(result.number.digits) == result
  }

  claim succeeds == any number in numbers {
    roll.jurors.has(number)
      and every other in numbers { other == number or not roll.jurors.has(other) }
  }

  listed = numbers.first_where(number => roll.jurors.has(number)) else fail why_unlisted(numbers)
  if numbers.first_where(number => number != listed and roll.jurors.has(number)) is some(other) {
    fail Mismatch.two_numbers(listed, other)
  }

  roll.jurors[listed]
}

// No other number of a summons's length was typed unbroken, or joined just to others like it.
spec fn is_sole(digits: Str, written: [Token], roll: Roll) -> Bool {
  every token in written {
    if token is :number(number) {
      runs = if number.parts.is_empty() { [number.digits] } else { number.parts }
      if every run in runs { roll.number_lengths.has(run.size) } {
        every run in runs { run == digits }
      }
    }
  }
}

// Another unbroken number may be the sender's own, mistyped, and then these digits are someone
// else's. One with a hyphen is likelier to be a ZIP code, unless the hyphen joins whole numbers.
fn check_sole(digits: Str, written: [Token], roll: Roll) {
  claim succeeds == is_sole(digits, written, roll)

  for at, token in written {
    runs = unbroken_in(token, roll)
    other = runs.first_where(run => run != digits) else continue
    if runs[0] == digits or candidates(written[..at], roll).any(found => found == digits) {
      fail Mismatch.two_numbers(digits, other)
    }

    fail Mismatch.two_numbers(other, digits)
  }
}

// Whether two different numbers of a summons's length were typed unbroken, on the roll or not.
fn has_two_unbroken(written: [Token], roll: Roll) -> Bool {
  claim result == every digits: Text { not is_sole(digits, written, roll) }

  numbers = written.flat_map(token => unbroken_in(token, roll))
  prove if numbers.all(number => number == numbers[0]) {
    is_sole(numbers.first() else "", written, roll)
  }

  numbers.any(number => number != numbers[0])
}

// Whether a number of a summons's length was typed unbroken, and its check digit fails.
fn has_mistyped(written: [Token], roll: Roll) -> Bool {
  claim result == any token in written {
    if token is :number(number) {
      runs = if number.parts.is_empty() { [number.digits] } else { number.parts }
      (every run in runs { roll.number_lengths.has(run.size) })
        and any run in runs { not summons.passes_check(run.bytes) }
    } else {
      false
    }
  }

  written.any(token => unbroken_in(token, roll).any(run => summons.Number.parse(run) is none))
}

// The text has the number whole or in groups, whatever other numbers are beside it.
spec fn mentions(text: Str, number: Str) -> Bool {
  any run in pieces.digit_runs(text) {
    any first in 0..run.size { begins_with(run[first..], number) }
  }
}

spec fn begins_with(groups: [Text], number: Str) -> Bool {
  any last in 0..groups.size { groups[..last + 1].join("") == number }
}

// Whether the text has the number of any row of the roll but this one.
fn mentions_another(text: Str, own: Str, roll: Roll) -> Bool {
  claim result == any number: Text {
    number != own and roll.has_row(number) and mentions(text, number)
  }

  for run in pieces.digit_runs(text) {
    for first in 0..run.size {
      if begins_with_another(run[first..], own, roll) { return true }
    }
  }

  false
}

fn begins_with_another(groups: [Text], own: Str, roll: Roll) -> Bool {
  claim result == any number: Text {
    number != own and roll.has_row(number) and begins_with(groups, number)
  }

  var number = ""
  for last, group in groups {
    invariant number == groups[..last].join("")
    invariant every earlier in 0..last {
      groups[..earlier + 1].join("") == own or not roll.has_row(groups[..earlier + 1].join(""))
    }

    number.add(group)
    if roll.number_lengths.all(length => length < number.size) {
      prove every later in last..groups.size { groups[..later + 1].join("").size >= number.size }
      break
    }

    if number != own and roll.has_row(number) { return true }
  }

  false
}

fn unbroken_in(token: Token, roll: Roll) -> List<Text> {
  :number(number) = token else return []
  runs: List<Text> = if number.parts.is_empty() { [number.digits] } else { number.parts }
  if runs.all(run => roll.number_lengths.has(run.size)) { runs } else { [] }
}

fn why_unlisted(numbers: [Text]) -> Mismatch {
  if numbers.first_where(number => summons.Number.parse(number) is not none) is some(valid) {
    return :not_on_roll(valid)
  }

  if numbers.first() is some(mistyped) { :bad_check_digit(mistyped) } else { :no_number }
}
