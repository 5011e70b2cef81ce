// Which weeks a juror may be deferred to. A week is named by its Monday, and ends on its Friday.
import time { Date, date_of_epoch_day, epoch_day }
import ./blackouts { Term }

// What limits every juror's choice.
pub data Calendar { today: Date, blackouts: List<Term> }

// What a juror asks for. If the week is their earliest, none before it will do.
pub data Wish { week: Date, is_earliest: Bool = false }

pub spec fn is_late_enough(start: Int, wish: Wish) -> Bool {
  not wish.is_earliest or start >= epoch_day(wish.week)
}

// Whether service on the date `service` may be put off to the week that starts on this day, which
// is counted as `epoch_day` counts.
pub spec fn is_allowed(start: Int, service: Date, calendar: Calendar) -> Bool {
  start.floor_mod(7) == 4  // Day 4, which was 5 January 1970, was a Monday.
    and start > epoch_day(service)
    and start > epoch_day(calendar.today)
    and service.plus_months(6) is some(limit)
    and start + 4 <= epoch_day(limit)
    and every term in calendar.blackouts {
      epoch_day(term.last) < start or start + 4 < epoch_day(term.first)
    }
}

// The week that starts on `start` is nearer to the wanted one than `other` is, or else as near and
// no earlier, since the juror asked for more time.
pub spec fn is_as_good(start: Int, other: Int, wanted: Int) -> Bool {
  (distance, other_distance) = ((start - wanted).abs(), (other - wanted).abs())
  distance < other_distance or (distance == other_distance and start >= other)
}

// Returns the Monday of the allowed week that's nearest to the one that's wished for. Of two that
// are as near, it's the later. For an earliest week, it's the first allowed one from then on.
pub fn nearest_allowed(wish: Wish, service: Date, calendar: Calendar) -> Date? {
  claim if result is some(monday) {
    is_allowed(epoch_day(monday), service, calendar) and is_late_enough(epoch_day(monday), wish)
  }

  claim every other: Int {
    if is_allowed(other, service, calendar) and is_late_enough(other, wish) {
      result is some(monday) and is_as_good(epoch_day(monday), other, epoch_day(wish.week))
    }
  }

  limit = try service.plus_months(6)
  after: Int = max(service.day_number(), calendar.today.day_number())
  target: Int = wish.week.day_number()
  first = if wish.is_earliest { max(after + 1, target) } else { after + 1 }
  var best: Int? = none
  for start in first..limit.day_number() - 3 {
    invariant if best is some(day) { first <= day < start and is_allowed(day, service, calendar) }
    invariant every other in first..start {
      if is_allowed(other, service, calendar) {
        best is some(day) and is_as_good(day, other, target)
      }
    }

    monday = Date.from_day_number(start)
    if monday.weekday() != 1 or calendar.is_blacked_out(monday) { continue }
    if best is some(day) and (day - target).abs() < (start - target).abs() { continue }
    best = start
  }

  chosen = try best
  Date.from_day_number(chosen)
}

pub table Objection | message: Str {
  not_monday        | "that date isn't a Monday"
  not_later         | "that week doesn't start after the original date"
  begun             | "that week has begun"
  too_late          | "that week isn't all within six months of the original date"
  blacked_out       | "that week is blacked out"
}

// Why the date `start` isn't the Monday of an allowed week, or none if it is.
pub fn objection_to(start: Date, service: Date, calendar: Calendar) -> Objection? {
  claim (result is none) == is_allowed(epoch_day(start), service, calendar)

  if start.weekday() != 1 { return :not_monday }
  if start <= service { return :not_later }
  if start <= calendar.today { return :begun }
  limit = service.plus_months(6) else return :too_late
  if time.days_between(start, limit) < 4 { return :too_late }
  if calendar.is_blacked_out(start) { :blacked_out } else { none }
}

pub fn Calendar.is_blacked_out(self, monday: Date) -> Bool {
  claim result == any term in @blackouts {
    epoch_day(term.first) <= epoch_day(monday) + 4 and epoch_day(monday) <= epoch_day(term.last)
  }

  @blackouts.any(term => {
    time.days_between(monday, term.first) <= 4 and time.days_between(monday, term.last) >= 0
  })
}

// The court's rule once more, in the calendar's own terms, and for each day that the juror serves.
pub proof fn every_day_served_is_fair(wish: Wish, service: Date, calendar: Calendar, day: Date) {
  claim if nearest_allowed(wish, service, calendar) is some(monday) {
    monday.weekday() == 1
      and if 0 <= time.days_between(monday, day) <= 4 {
        spec months_later = (day.year - service.year) * 12 + day.month - service.month
        day > service
          and day > calendar.today
          and (months_later < 6 or months_later == 6 and day.day <= service.day)
          and not calendar.blackouts.any(term => term.first <= day <= term.last)
      }
  }
}

// A later week that nothing rules out is its own nearest.
pub proof fn open_week_is_kept(wish: Wish, service: Date, calendar: Calendar) {
  spec wanted = wish.week
  spec is_open = wanted.weekday() == 1
    and wanted > service
    and wanted > calendar.today
    and not calendar.is_blacked_out(wanted)
    and service.plus_months(6) is some(limit)
    and time.days_between(wanted, limit) >= 4
  claim if is_open { nearest_allowed(wish, service, calendar) == wanted }

  prove if is_open { is_allowed(epoch_day(wanted), service, calendar) }
}

// Waiting never opens a week, so a later run has none for a juror who was told that none was left.
pub proof fn waiting_opens_no_week(wish: Wish, service: Date, calendar: Calendar, later: Date) {
  claim if later >= calendar.today and nearest_allowed(wish, service, calendar) is none {
    nearest_allowed(wish, service, Calendar { ..calendar, today: later }) is none
  }
}
