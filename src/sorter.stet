// Decides what becomes of each reply. `assess` looks at one reply by itself, and `settle` then
// holds all of them against the ledger.
import smtp
import time { Date, epoch_day }
import ./greeting
import ./ledger { Grant, Ledger }
import ./matching
import ./replies { Reply }
import ./request
import ./roll { Juror, Roll }
import ./summons
import ./tokens { Token, WrittenNumber }
import ./weeks { Calendar, Wish }

// What's kept of a reply once it has been read.
pub data Assessment {
  sender: Text,
  subject: Text,
  fingerprint: Text,
  finding: Finding,
  matched_by: matching.Basis? = none,  // none if it isn't matched
}

pub fn Assessment.is_by_sender(self) -> Bool { @matched_by is some(:sender(_)) }

pub type Finding = unmatched(WhyUnmatched) | ungrantable(Juror, WhyUngrantable) | grantable(Grant)

pub type WhyUnmatched = doubted(replies.Doubt) | mismatch(matching.Mismatch)
pub type WhyUngrantable = unclear(request.Unclear) | too_early(Date) | no_week_left | no_address

pub type Outcome =
  | granted(Grant)
  | seen_before              // it's the reply that an earlier deferral was granted for
  | already_deferred(Grant)  // it's another reply from a juror who has one
  | not_matched(WhyUnmatched)
  | not_granted(Juror, WhyUngrantable)
  | dismissed  // the clerk has dealt with it

// With `by_sender`, a reply whose numbers match no juror may be matched by its sender's address.
pub fn assess(reply: Reply, roll: Roll, calendar: Calendar, by_sender: Bool = false) -> Assessment {
  claim if result.finding is :grantable(grant) { is_fair(grant, roll, calendar) }
  claim if result.finding is :grantable(grant) { is_wanted(grant, calendar) }
  claim result.sender == reply.sender
    and result.subject == reply.subject
    and result.fingerprint == reply.fingerprint()

  // Nobody is deferred by a reply that doesn't have their number, unless it's matched by sender.
  claim if result.finding is :grantable(grant) and not result.is_by_sender() {
    matching.is_written(grant.summons, own_tokens(reply))
      or matching.is_written(grant.summons, tokens.read(reply.body.quoted))
  }

  // Nor by one that has two different unbroken numbers of a summons's length, outside its
  // quotations.
  claim if result.finding is :grantable(_) {
    spec written = own_tokens(reply)
    every one in written {
      every other in written {
        if one is :number(WrittenNumber { digits: a, parts: [] })
            and other is :number(WrittenNumber { digits: b, parts: [] })
            and roll.number_lengths.has(a.size)
            and roll.number_lengths.has(b.size) {
          a == b
        }
      }
    }
  }

  // A doubted reply is listed, whatever it says.
  claim if reply.doubt is some(doubt) {
    result.finding == :unmatched(:doubted(doubt)) and result.matched_by is none
  }

  // Any other is about the juror whom it's matched to, and gets the week in its own words.
  claim if reply.doubt is none {
    spec written = own_tokens(reply)
    if matching.match_reply(reply, written, roll, by_sender) returns matched {
      result.matched_by == matched.basis
        and summons_of(result.finding) == matched.juror.number.digits
        and is_read_for(matched.juror, result.finding, reply, written, calendar)
    } else {
      result.finding is :unmatched(:mismatch(_)) and result.matched_by is none
    }
  }

  if reply.doubt is some(doubt) { return assessed(reply, :unmatched(:doubted(doubt))) }
  written = own_tokens(reply)
  matched = matching.match_reply(reply, written, roll, by_sender) catch mismatch {
    return assessed(reply, :unmatched(:mismatch(mismatch)))
  }

  assessed(reply, judge(reply, written, matched.juror, calendar), matched.basis)
}

fn assessed(
  reply: Reply,
  take finding: Finding,
  take matched_by: matching.Basis? = none,
) -> Assessment {
  Assessment {
    sender: reply.sender,
    subject: reply.subject,
    fingerprint: reply.fingerprint(),
    finding,
    matched_by,
  }
}

spec fn summons_of(finding: Finding) -> Text? {
  match finding {
    :unmatched(_) => none
    :ungrantable(juror, _) => juror.number.digits
    :grantable(grant) => grant.summons
  }
}

// The finding is what these words ask for, if they're this juror's.
spec fn is_read_for(
  juror: Juror,
  finding: Finding,
  reply: Reply,
  written: [Token],
  calendar: Calendar,
) -> Bool {
  if request.requested_week(written, juror.number.digits, juror.service_date) returns wish {
    answers(finding, reply, juror, wish, calendar)
  } else {
    finding is :ungrantable(listed, :unclear(_)) and listed == juror
  }
}

// The grant is for a juror on the roll, whose check digit is right, and its week is the allowed one
// that's nearest to the one that they asked for, or the first from then on. `answers` says which.
pub spec fn is_fair(grant: Grant, roll: Roll, calendar: Calendar) -> Bool {
  summons.passes_check(grant.summons.bytes)
    and roll.jurors.get(grant.summons) is some(juror)
    and grant.juror_id == juror.id
    and grant.service_date == juror.service_date
    and weeks.is_allowed(epoch_day(grant.granted_week), juror.service_date, calendar)
    and grant.requested_week is some(week)
    and any is_earliest: Bool {
      wish = Wish { week, is_earliest }
      weeks.nearest_allowed(wish, juror.service_date, calendar) == grant.granted_week
    }
}

// The juror asked to serve later, and gets another week than they asked for only if that one has
// begun, is blacked out or runs past the six months.
pub spec fn is_wanted(grant: Grant, calendar: Calendar) -> Bool {
  asked = grant.requested_week else return false
  asked > grant.service_date
    and (grant.granted_week == asked
      or asked <= calendar.today
      or calendar.is_blacked_out(asked)
      or (grant.service_date.plus_months(6) is some(limit) and time.days_between(asked, limit) < 4))
}

// A request is granted, in the juror's name and at their address, unless there's a reason not to.
spec fn answers(
  finding: Finding,
  reply: Reply,
  juror: Juror,
  wish: Wish,
  calendar: Calendar,
) -> Bool {
  opaque
  week = wish.week
  if week <= juror.service_date { return finding == :ungrantable(juror, :too_early(week)) }
  if every start: Int {
    not (weeks.is_allowed(start, juror.service_date, calendar)
      and weeks.is_late_enough(start, wish))
  } {
    return finding == :ungrantable(juror, :no_week_left)
  }

  address = (juror.email else smtp.Address.parse(reply.sender))
    else return finding == :ungrantable(juror, :no_address)
  finding is :grantable(grant)
    and grant.summons == juror.number.digits
    and grant.name == juror.name
    and grant.email == address.as_str()
    and grant.requested_week == week
    and weeks.nearest_allowed(wish, juror.service_date, calendar) == grant.granted_week
    and (grant.granted_week >= week or not wish.is_earliest)
    and grant.reply == reply.fingerprint()
    and grant.confirmation == :pending
}

fn judge(reply: Reply, written: [Token], juror: Juror, calendar: Calendar) -> Finding {
  wish = request.requested_week(written, juror.number.digits, juror.service_date) catch unclear {
    return :ungrantable(juror, :unclear(unclear))
  }

  answer(reply, juror, wish, calendar)
}

// The subject, and then the juror's own words.
fn own_tokens(reply: Reply) -> List<Token> {
  tokens.read("{reply.subject}\n\n{greeting.set_apart(reply.body.own)}")
}

fn answer(reply: Reply, juror: Juror, wish: Wish, calendar: Calendar) -> Finding {
  proved require wish.week.weekday() == 1
  claim answers(result, reply, juror, wish, calendar)
  claim if result is :grantable(grant) { is_wanted(grant, calendar) }

  // It may be a slip of the year, or a wish to come sooner. The nearest week would suit neither.
  if wish.week <= juror.service_date { return :ungrantable(juror, :too_early(wish.week)) }

  proof weeks.open_week_is_kept(wish, juror.service_date, calendar)
  granted_week = weeks.nearest_allowed(wish, juror.service_date, calendar)
    else return :ungrantable(juror, :no_week_left)
  prove weeks.is_allowed(epoch_day(granted_week), juror.service_date, calendar)
    and weeks.is_late_enough(epoch_day(granted_week), wish)
  address = (juror.email else reply.sender_address()) else return :ungrantable(juror, :no_address)

  :grantable(Grant {
    summons: juror.number.digits,
    juror_id: juror.id,
    name: juror.name,
    email: address.as_str(),
    service_date: juror.service_date,
    requested_week: wish.week,
    granted_week,
    reply: reply.fingerprint(),
    confirmation: :pending,
  })
}

// A reply that can be granted on a later day could have been on an earlier one, for the same juror.
// So with the claims of `settle`, sorting a mailbox again grants nothing new, whenever that's done.
pub proof fn waiting_grants_no_more(
  reply: Reply,
  roll: Roll,
  calendar: Calendar,
  by_sender: Bool,
  later: Date,
) {
  claim if later >= calendar.today
      and assess(reply, roll, Calendar { ..calendar, today: later }, by_sender).finding
        is :grantable(grant) {
    assess(reply, roll, calendar, by_sender).finding is :grantable(earlier)
      and earlier.summons == grant.summons
      and earlier.juror_id == grant.juror_id
      and assess(reply, roll, calendar, by_sender).is_by_sender()
        == assess(reply, roll, Calendar { ..calendar, today: later }, by_sender).is_by_sender()
  }
}

// The option changes nothing for a reply that isn't matched by its sender, even why it's listed.
pub proof fn by_sender_changes_no_other(reply: Reply, roll: Roll, calendar: Calendar) {
  claim if not assess(reply, roll, calendar, true).is_by_sender() {
    assess(reply, roll, calendar, true) == assess(reply, roll, calendar, false)
  }
}

// A reply that's matched by its sender keeps the reason that it's listed for without the option.
pub proof fn by_sender_keeps_reason(reply: Reply, roll: Roll, calendar: Calendar) {
  claim if assess(reply, roll, calendar, true).matched_by is some(:sender(mismatch)) {
    assess(reply, roll, calendar, false).finding == :unmatched(:mismatch(mismatch))
  }
}

// The deferral is this juror's, by the id that it was granted under or the one that it has on the
// roll now. They differ if the clerk has since found that two summonses are one person's.
spec fn belongs_to(deferral: Grant, digits: Str, id: Text?, roll: Roll) -> Bool {
  deferral.is_for(digits, id) or (id is not none and roll.id_of(deferral.summons) == id)
}

pub spec fn is_deferred(digits: Str, id: Text?, on_record: [Grant], roll: Roll) -> Bool {
  any deferral in on_record { belongs_to(deferral, digits, id, roll) }
}

// It's matched only by its sender, and a deferral on record was granted for it.
spec fn is_used_up(assessment: Assessment, on_record: [Grant]) -> Bool {
  assessment.is_by_sender()
    and any deferral in on_record { deferral.reply == assessment.fingerprint }
}

// Every juror with a reply that can be granted, and isn't dismissed or used up, has a deferral.
spec fn is_settled(
  assessments: [Assessment],
  dismissed: Set<Text>,
  on_record: [Grant],
  roll: Roll,
) -> Bool {
  every assessment in assessments {
    if assessment.finding is :grantable(grant) and not dismissed.has(assessment.fingerprint) {
      is_deferred(grant.summons, grant.juror_id, on_record, roll)
        or is_used_up(assessment, on_record)
    }
  }
}

// The deferrals that these outcomes report as granted.
spec fn grants_in(outcomes: [Outcome]) -> [Grant] {
  outcomes.filter_map(outcome => if outcome is :granted(grant) { some(grant) } else { none })
}

// The outcome is the right one for a reply that finds these deferrals on record.
spec fn is_due(outcome: Outcome, assessment: Assessment, on_record: [Grant], roll: Roll) -> Bool {
  (digits, id, if_not_deferred) = match assessment.finding {
    :unmatched(why) => return outcome == :not_matched(why)
    :ungrantable(juror, why) => (juror.number.digits, juror.id, Outcome.not_granted(juror, why))
    :grantable(grant) => (grant.summons, grant.juror_id, Outcome.granted(grant))
  }

  if is_deferred(digits, id, on_record, roll) {
    any deferral in on_record {
      belongs_to(deferral, digits, id, roll) and points_to(outcome, deferral, assessment)
    }
  } else if assessment.finding is :grantable(_) and is_used_up(assessment, on_record) {
    outcome is :not_matched(:mismatch(mismatch)) and assessment.matched_by == :sender(mismatch)
  } else {
    outcome == if_not_deferred
  }
}

// A reply is left off the clerk's lists only if it's the one that the deferral was granted for.
spec fn points_to(outcome: Outcome, deferral: Grant, assessment: Assessment) -> Bool {
  match outcome {
    :seen_before => deferral.reply == assessment.fingerprint
    :already_deferred(shown) => shown == deferral and deferral.reply != assessment.fingerprint
    :granted(_) | :not_matched(_) | :not_granted(_, _) | :dismissed => false
  }
}

// Grants each juror's first reply that can be granted, and returns each reply's outcome. It passes
// over the replies whose fingerprints are `dismissed`.
pub fn settle(
  assessments: [Assessment],
  dismissed: Set<Text>,
  roll: Roll,
  edit ledger: Ledger,
) -> List<Outcome> {
  claim result.size == assessments.size
  claim is_settled(assessments, dismissed, ledger.grants, roll)

  // What was granted before stays as it was, and all that's added comes from these replies.
  claim ledger.grants.size >= (old ledger).grants.size
    and ledger.grants[..(old ledger).grants.size] == (old ledger).grants
  claim every at in (old ledger).grants.size..ledger.grants.size {
    any assessment in assessments {
      assessment.finding == :grantable(ledger.grants[at])
        and not dismissed.has(assessment.fingerprint)
    }
  }

  claim if is_settled(assessments, dismissed, (old ledger).grants, roll) {
    ledger.grants == (old ledger).grants
  }

  // A reply is reported as granted just when it added a deferral, so a listed one uses up none.
  claim ledger.grants == (old ledger).grants + grants_in(result)

  // A reply that a deferral on record was granted for never gets another by its sender.
  claim every at, outcome in result {
    if outcome is :granted(_) and assessments[at].is_by_sender() {
      every deferral in (old ledger).grants + grants_in(result[..at]) {
        deferral.reply != assessments[at].fingerprint
      }
    }
  }

  // Each reply is held against the record as the replies before it left it.
  claim every at, outcome in result {
    if dismissed.has(assessments[at].fingerprint) {
      outcome is :dismissed
    } else {
      is_due(outcome, assessments[at], (old ledger).grants + grants_in(result[..at]), roll)
    }
  }

  // No juror's earlier request is passed over for a later one.
  claim every at, outcome in result {
    if outcome is :granted(grant) {
      every earlier in assessments[..at] {
        if earlier.finding is :grantable(asked) and not dismissed.has(earlier.fingerprint) {
          asked.summons != grant.summons
            or asked.juror_id != grant.juror_id
            or is_used_up(earlier, (old ledger).grants + grants_in(result[..at]))
        }
      }
    }
  }

  var outcomes = List<Outcome>(), by_roll_id = index_by_roll_id(ledger.grants, roll)
  for done, assessment in assessments {
    invariant outcomes.size == done
      and is_settled(assessments[..done], dismissed, ledger.grants, roll)
    invariant is_index(by_roll_id, ledger.grants, roll)

    outcome: Outcome = if dismissed.has(assessment.fingerprint) {
      :dismissed
    } else {
      outcome_of(assessment, ledger, by_roll_id, roll)
    }

    if outcome is :granted(grant) { add_deferral(grant, roll, edit ledger, edit by_roll_id) }
    outcomes.push(outcome)
  }

  outcomes
}

// For each id that a deferred summons has on the roll, this has the position of such a deferral.
pub spec fn is_index(by_roll_id: Map<Text, Size>, on_record: [Grant], roll: Roll) -> Bool {
  (every deferral in on_record {
    if roll.id_of(deferral.summons) is some(id) { by_roll_id.has(id) }
  })
    and every id, at in by_roll_id {
      at < on_record.size and roll.id_of(on_record[at].summons) == id
    }
}

pub fn index_by_roll_id(on_record: [Grant], roll: Roll) -> Map<Text, Size> {
  claim is_index(result, on_record, roll)

  var by_roll_id = Map<Text, Size>()
  for at, deferral in on_record {
    if roll.id_of(deferral.summons) is some(id) { by_roll_id[id] = at }
  }

  by_roll_id
}

pub fn add_deferral(
  grant: Grant,
  roll: Roll,
  edit ledger: Ledger,
  edit by_roll_id: Map<Text, Size>,
) {
  proved require not ledger.has(grant.summons, grant.juror_id)
  proved require is_index(by_roll_id, ledger.grants, roll)
  claim ledger.grants == (old ledger).grants + [grant] and is_index(by_roll_id, ledger.grants, roll)

  if roll.id_of(grant.summons) is some(id) { by_roll_id[id] = ledger.grants.size }
  ledger.add(grant)
}

fn outcome_of(
  assessment: Assessment,
  ledger: Ledger,
  by_roll_id: Map<Text, Size>,
  roll: Roll,
) -> Outcome {
  proved require is_index(by_roll_id, ledger.grants, roll)
  claim is_due(result, assessment, ledger.grants, roll)
  claim if assessment.finding is :grantable(grant)
      and not is_deferred(grant.summons, grant.juror_id, ledger.grants, roll)
      and not is_used_up(assessment, ledger.grants) {
    result == :granted(grant)
  } else {
    result is not :granted(_)
  }

  match assessment.finding {
    :unmatched(why) => :not_matched(why)
    :ungrantable(juror, why) => {
      earlier = find_deferral(juror.number.digits, juror.id, ledger, by_roll_id)
        else return :not_granted(juror, why)
      outcome_after(earlier, assessment)
    }
    :grantable(grant) => {
      if find_deferral(grant.summons, grant.juror_id, ledger, by_roll_id) is some(earlier) {
        return outcome_after(earlier, assessment)
      }

      // The roll has changed since it was granted, and its address is now another summons's.
      if assessment.matched_by is some(:sender(mismatch))
          and ledger.has_reply(assessment.fingerprint) {
        return :not_matched(:mismatch(mismatch))
      }

      :granted(grant)
    }
  }
}

pub fn find_deferral(
  digits: Str,
  id: Text?,
  ledger: Ledger,
  by_roll_id: Map<Text, Size>,
) -> Grant? {
  ledger.find(digits, id) else ledger.grants[try by_roll_id.get(try id)]
}

fn outcome_after(earlier: Grant, assessment: Assessment) -> Outcome {
  if earlier.reply == assessment.fingerprint { :seen_before } else { :already_deferred(earlier) }
}
