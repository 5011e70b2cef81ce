// Works out which week a reply asks for. A reply often names the days when the juror is away, and
// a wrong guess would use up their only deferral. So a date counts only if the words around it ask
// for it, and anything else is left to the clerk.
import time { Date }
import ./clauses { ends_clause, without_asides }
import ./dates { Role, WrittenDate }
import ./lead_in
import ./tokens { Token }
import ./weeks { Wish }
import ./wording

pub type Unclear = no_week | unreadable_date | several_weeks(Date, Date)

// A loose reading finds each date that may be asked for, and a strict one only those that clearly
// are.
type Reading = loose | strict

// Returns the Monday of the week that's asked for, and whether it's the juror's earliest.
pub fn requested_week(written: [Token], summons: Str, service: Date) -> Wish {
  claim if succeeds {
    result.week.weekday() == 1 and result.week != week_of(service)
  }

  // It's the only week that a date in the reply can mean, and only asking leads up to that date.
  claim if succeeds {
    any at, token in written {
      token is :date(date)
        and possible_weeks(date, service) == [result.week]
        and lead_in.only_asks_before(written, at)
    }
  }

  // It's the earliest just when some request says so, whatever the others say.
  claim if succeeds {
    result.is_earliest == any date in dates_asked_for(written, service, :loose) {
      date.role is not :names_week and not is_original_week(date, service)
    }
  }

  // A later week doesn't start before any earliest day that's asked for.
  claim if succeeds and result.week > service {
    every date in dates_asked_for(written, service, :loose) {
      is_original_week(date, service) or is_free_by(result.week, date, service)
    }
  }

  var wanted: Date? = none, is_earliest = false
  asked = dates_asked_for(written, service, :loose)
  for done, date in asked {
    invariant every earlier in asked[..done] {
      is_original_week(earlier, service)
        or (wanted is some(monday) and possible_weeks(earlier, service) == [monday])
    }

    if is_original_week(date, service) { continue }
    [monday] = possible_weeks(date, service) else fail Unclear.unreadable_date
    if wanted is some(first) and first != monday { fail Unclear.several_weeks(first, monday) }
    wanted = monday
    if date.role is not :names_week { is_earliest = true }
  }

  week = wanted else fail Unclear.no_week

  // A doubtful date counts above, since it may take a request back. But it can't make one.
  plain = lead_in.blank_doubtful_dates(written, summons, date => is_original_week(date, service))
  if not dates_asked_for(plain, service, :strict)
      .any(date => possible_weeks(date, service) == [week]) {
    fail Unclear.no_week
  }

  Wish { week, is_earliest }
}

fn dates_asked_for(written: [Token], service: Date, reading: Reading) -> List<WrittenDate> {
  claim every date in result { written.has(:date(date)) }

  var asked = List<WrittenDate>()
  var is_in_list = false
  for sentence in written.split_where(token => token is :stop) {
    if sentence.is_empty() { continue }
    is_item =
      is_in_list and not has_word(sentence, word => word is "please" | "instead" | "summons")
    is_in_list = may_lead_to_item(sentence, service)
    if is_bare_request(sentence) {
      if is_item and reading is :strict { continue }
      asked.append(sentence.filter_map(token => if token is :date(date) {
        some(date)
      } else {
        none
      }))

      continue
    }

    for clause in without_asides(sentence).split_where(token => ends_clause(token)) {
      if has_word(clause, wording.is_obstacle) { continue }
      heard: List<Token> = if reading is :strict {
        without_false_approval(clause, service)
      } else {
        clause
      }

      asked.append(asked_in_clause(heard, service))
    }
  }

  asked
}

// A date with nothing else beside it may just be the day that the letter was signed.
fn is_bare_request(sentence: [Token]) -> Bool {
  not has_word(sentence, word => not wording.is_form_word(word))
    and has_word(sentence, word => word is "week" | "summons" | "please")
}

// Whether a date that stands alone after this sentence may be in a list of the weeks when the juror
// is away. It may after a refusal, an earlier item, or the "2." that numbers its own.
fn may_lead_to_item(sentence: [Token], service: Date) -> Bool {
  has_word(sentence, wording.is_obstacle)
    or sentence.any(token => token is :date(date) and not is_original_week(date, service))
    or (sentence is [.., :number(number)]
      and number.digits.size == 1
      and sentence is not [.., :number(_), _])
}

// The words after a date ask for it only if that's all they do. So this drops the "work" of "8
// March is a work day", and the "could" of "if I serve on 8 March I could lose my job".
fn without_false_approval(clause: [Token], service: Date) -> List<Token> {
  claim every token in result { clause.has(token) }

  at = clause.find_where(token => {
    token is :date(date) and not date.readings.is_empty() and not is_original_week(date, service)
  }) else return clause

  if only_approves_after(clause, at) { return clause }
  clause[..at] + clause[at..].filter(token => {
    not (token is :word(word) and (wording.is_approval(word) or wording.is_willing(word)))
  })
}

fn only_approves_after(clause: [Token], at: Int) -> Bool {
  is_work_a_verb =
    has_word(clause, word => word is "would" | "will" | "does") and not clause.has(:word("be"))
  for token in clause[at..] {
    :word(word) = token else continue
    if wording.is_sign_off(word) { break }
    if not wording.is_part_of_approval(word) or (word == "work" and not is_work_a_verb) {
      return false
    }
  }

  true
}

fn asked_in_clause(clause: [Token], service: Date) -> List<WrittenDate> {
  claim every date in result { clause.has(:date(date)) }

  is_willing = has_word(clause, wording.is_willing)
  words = clause.filter(token => not (token is :word(word) and wording.is_filler(word)))
  var asked = List<WrittenDate>(), asks_to_move = false
  for at, token in words {
    if token is :word(word) {
      if wording.is_move(word) or (is_willing and wording.is_past_move(word)) {
        asks_to_move = true
      }

      if word is "i" | "im" | "we" { asks_to_move = false }  // "Defer me I work until 5 April"
    }

    :date(date) = token else continue
    if words[at + 1..] is [:word("off"), ..] { continue }
    is_asked = match words[..at] {
      [] => approves(words[at + 1..])
      [.., :word("how" | "what"), :word("about")] => true
      [.., :word("ask" | "asking" | "reschedule"), :word("for")] => true
      [.., :word("reschedule"), :word("me" | "it"), :word("for")] => true
      [.., :word("give"), :word("me")] => true
      [.., :word("can" | "could" | "may"), :word("i"), :word("have")] => true
      [.., :word(lead)] => match wording.lead_of(lead) {
        :asks => true
        :may_ask => is_willing
        :toward => asks_to_move and not begins_range(words[..at - 1], service)
        :unrelated => false
      }
      else => false
    }

    if is_asked { asked.push(date) }
  }

  asked
}

// Whether the words after a date say that it suits the juror, and not just someone else.
fn approves(after: [Token]) -> Bool {
  [:word(word), ..] = after else return false
  wording.is_approval(word) and after is not [_, :word("for"), :word("my"), ..]
}

// "From 8 March to 19 March" is a range, unless 8 March is the date that the juror wants moved.
fn begins_range(before: [Token], service: Date) -> Bool {
  before is [.., :date(start)] and not is_original_week(start, service)
}

fn has_word(written: [Token], matches: fn(Str) -> Bool) -> Bool {
  written.any(token => token is :word(word) and matches(word))
}

fn is_original_week(date: WrittenDate, service: Date) -> Bool {
  possible_weeks(date, service).has(week_of(service))
}

// Without a year, it's the one that puts the date from three months before the service date to
// nine after, since that has the allowed weeks in its middle.
fn possible_weeks(date: WrittenDate, service: Date) -> List<Date> {
  claim result.size <= date.readings.size
  claim every monday in result {
    any day: Date {
      can_mean(date, day, service) and asks_for(day, date.role, monday, service)
    }
  }

  claim every monday in result {
    if monday > week_of(service) { is_free_by(monday, date, service) }
  }

  date.readings.filter_map(reading => {
    months_later = (reading.month - service.month + 3).floor_mod(12) - 3
    year = date.year else service.year + (service.month - 1 + months_later).floor_div(12)
    if date.short_year is some(digits) and year.floor_mod(100) != digits { return none }
    week_asked_for(try Date.of(year, reading.month, reading.day), date.role, service)
  })
}

// An earliest day in or before the original week keeps its own week, and so asks for no later one.
fn week_asked_for(day: Date, role: Role, service: Date) -> Date? {
  claim if result is some(monday) { asks_for(day, role, monday, service) }

  week = week_of(day)
  if role is :earliest_day and week_of(service) < week < day { week.plus_days(7) } else { week }
}

spec fn asks_for(day: Date, role: Role, monday: Date, service: Date) -> Bool {
  if role is :earliest_day and time.days_between(week_of(service), day) > 4 {
    monday.weekday() == 1 and 0 <= time.days_between(day, monday) <= 6
  } else {
    stands_for(day, monday)
  }
}

// That Monday is no earlier than the date's own week, or than the day itself if it's an earliest
// day.
spec fn is_free_by(monday: Date, date: WrittenDate, service: Date) -> Bool {
  opaque
  any day: Date {
    can_mean(date, day, service)
      and time.days_between(monday, day) <= if date.role is :earliest_day { 0 } else { 4 }
  }
}

// A Saturday or a Sunday stands for the week that follows it.
fn week_of(day: Date) -> Date {
  claim stands_for(day, result)

  if day.weekday() > 5 and day.plus_days(2) is some(later) { later.monday() } else { day.monday() }
}

// The day is from the Saturday before that Monday to the Friday after it.
spec fn stands_for(day: Date, monday: Date) -> Bool {
  monday.weekday() == 1 and -2 <= time.days_between(monday, day) <= 4
}

// The day has the month and the day that were written, and the year too if there was one.
spec fn can_mean(date: WrittenDate, day: Date, service: Date) -> Bool {
  months_later = (day.year - service.year) * 12 + day.month - service.month
  (any reading in date.readings { reading.month == day.month and reading.day == day.day })
    and if date.year is some(year) { day.year == year } else { -3 <= months_later <= 8 }
    and (date.short_year is none or date.short_year == day.year.floor_mod(100))
}
