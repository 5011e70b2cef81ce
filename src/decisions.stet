// What the clerk has decided by hand, and the file that lists it.
import time { Date }
import ./entries
import ./summons { summons_key }
import ./weeks

// A line that gives a summons a week.
pub data Order { line_number: Int, action: Action, summons: Text, week: Date, code: Text? }
pub type Action = grant | move

pub type Decisions {
  pub readonly orders: List<Order> = [],
  pub readonly dismissed: Set<Text> = Set(),  // the codes of the replies that are dealt with
  pub readonly bad_lines: List<BadLine> = [],
  named: Set<Text> = Set(),  // the summonses of all the lines, even the bad ones
}
  // No summons has two orders.
  claim every at, order in @orders {
    every earlier in 0..at {
      summons_key(@orders[earlier].summons) != summons_key(order.summons)
    }
  }
  claim every order in @orders { @named.has(summons_key(order.summons)) }
  // An order's code dismisses its reply.
  claim every order in @orders {
    if order.code is some(code) { @dismissed.has(code) }
  }

// The first five show in the file itself, and the rest only as an order is carried out.
pub type Problem =
  | bad_form
  | bad_summons
  | bad_date
  | bad_code
  | repeated_summons
  | not_allowed(weeks.Objection)
  | not_on_roll
  | already_deferred(summons: Text, week: Date)
  | no_address
  | not_on_record
  | has_begun(Date)

pub Problem is Shown {
  fn text(self) -> Text {
    match self {
      :bad_form => "expected grant or move, then SUMMONS YYYY-MM-DD [CODE]; or dismiss CODE"
      :bad_summons => "a summons number has to be digits"
      :bad_date => "expected a date such as 2027-04-05"
      :bad_code => "a reply's code is 16 characters, each 0 to 9 or a to f"
      :repeated_summons => "an earlier line has the same summons number"
      :not_allowed(objection) => objection.message
      :not_on_roll => "that summons isn't on the roll"
      :already_deferred(digits, week) =>
        "this juror is already deferred to the week of {week}, under summons {digits}"
      :no_address => "there's no address to send a confirmation to"
      :not_on_record => "that summons has no deferral on record"
      :has_begun(week) => "the week on record, {week}, has begun"
    }
  }
}

pub data BadLine { line_number: Int, problem: Problem }

pub BadLine is Shown {
  fn text(self) -> Text { "line {@line_number}: {@problem}" }
}

// This goes on past a bad line, so that the clerk hears of them all at once.
pub fn parse(text: Str) -> Decisions {
  var decided = Decisions {}
  for entry in entries.read(text) {
    decided.add(entry.text.words().list(), entry.line_number) catch problem {
      decided.bad_lines.push(BadLine { line_number: entry.line_number, problem })
    }
  }

  decided
}

fn Decisions.add(edit self, words: [Str], line_number: Int) {
  if words is ["dismiss", code] {
    @dismissed.add(parse_code(code))
    return
  }

  [verb, number, ..] = words else fail Problem.bad_form
  action = Action.from_name(verb) else fail Problem.bad_form
  digits = summons.digits_of(number) else fail Problem.bad_summons
  if @named.has(summons_key(digits)) { fail Problem.repeated_summons }
  @named.add(summons_key(digits))

  if words.size is not 3 | 4 { fail Problem.bad_form }
  week = Date.parse(words[2]) else fail Problem.bad_date
  code: Text? = if words.get(3) is some(word) { parse_code(word) } else { none }
  if code is some(dealt_with) { @dismissed.add(dealt_with) }
  @orders.push(Order { line_number, action, summons: digits, week, code })
}

// A code is as `Reply.code` makes it.
fn parse_code(word: Str) -> Text {
  if word.size != 16 or not word.bytes.all(digit => digit is '0'..='9' | 'a'..='f') {
    fail Problem.bad_code
  }

  word
}
