// Carries out the clerk's decisions on the ledger.
import smtp
import ./decisions { BadLine, Decisions, Order, Problem }
import ./ledger { Grant, Ledger }
import ./roll { Roll }
import ./sorter { Assessment }
import ./weeks { Calendar }

// A deferral, as this line of the decisions left it.
pub data Change { line_number: Int, grant: Grant }

// Every bad line, in the order of the file.
pub data Refused { bad_lines: List<BadLine> }

// Returns what was changed. If this fails, the ledger has the good lines' changes, and mustn't be
// saved.
pub fn carry_out(
  decided: Decisions,
  assessments: [Assessment],
  roll: Roll,
  calendar: Calendar,
  edit ledger: Ledger,
) -> List<Change> {
  senders = senders_by_code(assessments, decided.dismissed)
  var changes = List<Change>(), bad_lines = copy decided.bad_lines
  var by_roll_id = sorter.index_by_roll_id(ledger.grants, roll)
  for order in decided.orders {
    // The clerk leaves a line in the file, long after the roll and the calendar have moved on.
    if ledger.find(order.summons, none)?.granted_week == order.week { continue }

    grant = match order.action {
      :grant => new_grant(order, senders, roll, calendar, ledger, by_roll_id)
      :move => moved_grant(order, calendar, ledger)
    } catch problem {
      bad_lines.push(BadLine { line_number: order.line_number, problem })
      continue
    }

    match order.action {
      :grant => sorter.add_deferral(grant, roll, edit ledger, edit by_roll_id)
      :move => ledger.move(order.summons, order.week)
    }

    changes.push(Change { line_number: order.line_number, grant })
  }

  if not bad_lines.is_empty() {
    fail Refused { bad_lines: bad_lines.sorted_by(line => line.line_number) }
  }

  changes
}

fn senders_by_code(assessments: [Assessment], codes: Set<Text>) -> Map<Text, Text> {
  var senders = Map<Text, Text>()
  for reply in assessments {
    if codes.has(reply.fingerprint) { senders[reply.fingerprint] = reply.sender }
  }

  senders
}

fn sender_named(order: Order, senders: Map<Text, Text>) -> smtp.Address? {
  smtp.Address.parse(try senders.get(try order.code))
}

fn new_grant(
  order: Order,
  senders: Map<Text, Text>,
  roll: Roll,
  calendar: Calendar,
  ledger: Ledger,
  by_roll_id: Map<Text, Size>,
) -> Grant {
  juror = roll.jurors.get(order.summons) else fail Problem.not_on_roll
  if sorter.find_deferral(order.summons, juror.id, ledger, by_roll_id) is some(earlier) {
    fail Problem.already_deferred(earlier.summons, earlier.granted_week)
  }

  if weeks.objection_to(order.week, juror.service_date, calendar) is some(objection) {
    fail Problem.not_allowed(objection)
  }

  address = (juror.email else sender_named(order, senders)) else fail Problem.no_address

  Grant {
    summons: order.summons,
    juror_id: juror.id,
    name: juror.name,
    email: address.as_str(),
    service_date: juror.service_date,
    requested_week: none,
    granted_week: order.week,
    reply: "",
    confirmation: :pending,
  }
}

// This goes by the record alone, since the juror may have been taken off the roll.
fn moved_grant(order: Order, calendar: Calendar, ledger: Ledger) -> Grant {
  was = ledger.find(order.summons, none) else fail Problem.not_on_record
  if was.granted_week <= calendar.today { fail Problem.has_begun(was.granted_week) }
  if weeks.objection_to(order.week, was.service_date, calendar) is some(objection) {
    fail Problem.not_allowed(objection)
  }

  was.moved_to(order.week)
}
