// Carries out the clerk's decisions on the ledger.
import smtp
import time { epoch_day }
import ./decisions { BadLine, Decisions, Order, Problem }
import ./judging { Assessment }
import ./ledger { Grant, Ledger, is_deferred }
import ./roll { Roll }
import ./weeks { Calendar }

// A deferral, as this line of the decisions left it.
pub data Change { line_number: Int, grant: Grant }

// Every bad line, in the order of the file.
pub data Refused { bad_lines: List<BadLine> }

spec fn is_on_record(order: Order, on_record: [Grant]) -> Bool {
  any deferral in on_record {
    deferral.is_for(order.summons, none) and deferral.granted_week == order.week
  }
}

// The order moves this deferral, from a week that hasn't begun to another that's allowed.
spec fn may_move(order: Order, was: Grant, calendar: Calendar) -> Bool {
  was.is_for(order.summons, none)
    and was.granted_week > calendar.today
    and weeks.is_allowed(epoch_day(order.week), was.service_date, calendar)
}

// The order is for a juror on the roll who has no deferral, and its week is allowed.
spec fn may_grant(order: Order, on_record: [Grant], roll: Roll, calendar: Calendar) -> Bool {
  roll.jurors.get(order.summons) is some(juror)
    and not is_deferred(order.summons, juror.id, on_record, roll)
    and weeks.is_allowed(epoch_day(order.week), juror.service_date, calendar)
}

// The deferral has the order's week, and what the roll says of its summons.
spec fn is_ordered(grant: Grant, order: Order, roll: Roll) -> Bool {
  roll.jurors.get(order.summons) is some(juror)
    and grant.summons == order.summons
    and grant.juror_id == juror.id
    and grant.name == juror.name
    and grant.service_date == juror.service_date
    and grant.granted_week == order.week
    and grant.confirmation is :pending
}

// Each deferral stays as it was, unless one of these orders is a move that may be made of it.
pub spec fn changes_only_by_moves(
  earlier: [Grant],
  later: [Grant],
  orders: [Order],
  calendar: Calendar,
) -> Bool {
  earlier.size <= later.size and every at, was in earlier {
    later[at] == was or any order in orders {
      order.action is :move
        and may_move(order, was, calendar)
        and later[at].is_moved(was, order.week)
    }
  }
}

// Each deferral that's added is a grant among these orders, which may be made.
spec fn adds_only_grants(
  earlier: [Grant],
  later: [Grant],
  orders: [Order],
  roll: Roll,
  calendar: Calendar,
) -> Bool {
  every at in earlier.size..later.size {
    any order in orders {
      order.action is :grant
        and may_grant(order, earlier, roll, calendar)
        and is_ordered(later[at], order, roll)
    }
  }
}

// Every line could be read, and so many of the orders are on record.
spec fn is_carried_out(decided: Decisions, count: Int, on_record: [Grant]) -> Bool {
  decided.bad_lines.is_empty()
    and every order in decided.orders[..count] { is_on_record(order, on_record) }
}

// Returns what was changed. If this fails, the ledger has the good lines' changes, and mustn't be
// saved.
pub fn carry_out(
  decided: Decisions,
  assessments: [Assessment],
  calendar: Calendar,
  edit ledger: Ledger,
) -> List<Change> {
  spec roll = (old ledger).roll
  claim identical(ledger.roll, roll)
  claim changes_only_by_moves((old ledger).grants, ledger.grants, decided.orders, calendar)
  claim adds_only_grants((old ledger).grants, ledger.grants, decided.orders, roll, calendar)

  // No line is passed over.
  claim if succeeds { is_carried_out(decided, decided.orders.size, ledger.grants) }

  // So carrying them out again changes nothing, whatever the roll and the calendar then say.
  claim if is_carried_out(decided, decided.orders.size, (old ledger).grants) {
    succeeds and result.is_empty() and ledger.grants == (old ledger).grants
  }

  senders = senders_by_code(assessments, decided.dismissed)
  var changes = List<Change>(), bad_lines = copy decided.bad_lines
  spec before = ledger.grants
  for done, order in decided.orders {
    invariant identical(ledger.roll, roll)
    invariant changes_only_by_moves(before, ledger.grants, decided.orders[..done], calendar)
    invariant adds_only_grants(before, ledger.grants, decided.orders[..done], roll, calendar)
    invariant if bad_lines.is_empty() { is_carried_out(decided, done, ledger.grants) }
    invariant if is_carried_out(decided, decided.orders.size, before) {
      bad_lines.is_empty() and changes.is_empty() and ledger.grants == before
    }

    // The clerk leaves a line in the file, long after the roll and the calendar have moved on.
    if ledger.find_for_summons(order.summons)?.granted_week == order.week { continue }

    grant = apply(order, senders, calendar, edit ledger) catch problem {
      bad_lines.push(BadLine { line_number: order.line_number, problem })
      continue
    }

    changes.push(Change { line_number: order.line_number, grant })
  }

  if not bad_lines.is_empty() {
    fail Refused { bad_lines: bad_lines.sorted_by(line => line.line_number) }
  }

  changes
}

// Returns the deferral as the order leaves it.
fn apply(order: Order, senders: Map<Text, Text>, calendar: Calendar, edit ledger: Ledger) -> Grant {
  spec roll = (old ledger).roll
  claim identical(ledger.roll, roll)
  claim if fails { ledger.grants == (old ledger).grants }
  claim if succeeds and order.action is :grant {
    may_grant(order, (old ledger).grants, roll, calendar)
      and is_ordered(result, order, roll)
      and ledger.grants == (old ledger).grants + [result]
  }

  claim if succeeds and order.action is :move {
    ledger.grants.size == (old ledger).grants.size
      and is_on_record(order, ledger.grants)
      and every at, was in (old ledger).grants {
        if was.is_for(order.summons, none) {
          may_move(order, was, calendar)
            and ledger.grants[at].is_moved(was, order.week)
            and result == ledger.grants[at]
        } else {
          ledger.grants[at] == was
        }
      }
  }

  match order.action {
    :grant => {
      grant = new_grant(order, senders, calendar, ledger)
      ledger.add(grant)
      grant
    }
    :move => {
      moved = moved_grant(order, calendar, ledger)
      ledger.move(order.summons, order.week)
      moved
    }
  }
}

fn senders_by_code(assessments: [Assessment], codes: Set<Text>) -> Map<Text, Text> {
  var senders = Map<Text, Text>()
  for reply in assessments {
    if codes.has(reply.code) { senders[reply.code] = reply.sender }
  }

  senders
}

fn sender_named(order: Order, senders: Map<Text, Text>) -> smtp.Address? {
  smtp.Address.parse(try senders.get(try order.code))
}

fn new_grant(order: Order, senders: Map<Text, Text>, calendar: Calendar, ledger: Ledger) -> Grant {
  spec roll = ledger.roll
  claim succeeds
    == (may_grant(order, ledger.grants, roll, calendar)
      and (roll.jurors[order.summons].email is not none
        or sender_named(order, senders) is not none))
  claim if succeeds { is_ordered(result, order, roll) }

  juror = ledger.roll.jurors.get(order.summons) else fail Problem.not_on_roll
  if ledger.find_for_juror(order.summons, juror.id) is some(earlier) {
    fail Problem.already_deferred(earlier.summons, earlier.granted_week)
  }

  if weeks.objection_to(order.week, juror.service_date, calendar) is some(objection) {
    fail Problem.not_allowed(objection)
  }

  address = (juror.email else sender_named(order, senders)) else fail Problem.no_address

  Grant {
    summons: order.summons,
    juror_id: juror.id,
    name: juror.name,
    email: address.as_str(),
    service_date: juror.service_date,
    requested_week: none,
    granted_week: order.week,
    reply_code: "",
    confirmation: :pending,
  }
}

// This goes by the record alone, since the juror may have been taken off the roll.
fn moved_grant(order: Order, calendar: Calendar, ledger: Ledger) -> Grant {
  claim succeeds == any deferral in ledger.grants { may_move(order, deferral, calendar) }

  was = ledger.find_for_summons(order.summons) else fail Problem.not_on_record
  if was.granted_week <= calendar.today { fail Problem.has_begun(was.granted_week) }
  if weeks.objection_to(order.week, was.service_date, calendar) is some(objection) {
    fail Problem.not_allowed(objection)
  }

  was.moved_to(order.week)
}
