// Holds the replies against the record, once each has been judged by itself, and grants deferrals.
import ./judging { Assessment, WhyUngrantable, WhyUnmatched }
import ./ledger { Grant, Ledger, belongs_to, is_deferred }
import ./roll { Juror, Roll }

pub type Outcome =
  | granted(Grant)
  | seen_before              // it's the reply that an earlier deferral was granted for
  | already_deferred(Grant)  // it's another reply from a juror who has one
  | not_matched(WhyUnmatched)
  | not_granted(Juror, WhyUngrantable)
  | dismissed  // the clerk has dealt with it

// It's matched only by its sender, and a deferral on record was granted for it.
spec fn is_used_up(assessment: Assessment, on_record: [Grant]) -> Bool {
  assessment.is_by_sender() and any deferral in on_record { deferral.reply_code == assessment.code }
}

// Every juror with a reply that can be granted, and isn't dismissed or used up, has a deferral.
spec fn is_settled(
  assessments: [Assessment],
  dismissed: Set<Text>,
  on_record: [Grant],
  roll: Roll,
) -> Bool {
  every assessment in assessments {
    if assessment.finding is :grantable(grant) and not dismissed.has(assessment.code) {
      is_deferred(grant.summons, grant.juror_id, on_record, roll)
        or is_used_up(assessment, on_record)
    }
  }
}

// The deferrals that these outcomes report as granted.
spec fn grants_in(outcomes: [Outcome]) -> [Grant] {
  outcomes.filter_map(outcome => if outcome is :granted(grant) { some(grant) } else { none })
}

// The outcome is the right one for a reply that finds these deferrals on record.
spec fn is_due(outcome: Outcome, assessment: Assessment, on_record: [Grant], roll: Roll) -> Bool {
  (digits, id, if_not_deferred) = match assessment.finding {
    :unmatched(why) => return outcome == :not_matched(why)
    :ungrantable(juror, why) => (juror.number.digits, juror.id, Outcome.not_granted(juror, why))
    :grantable(grant) => (grant.summons, grant.juror_id, Outcome.granted(grant))
  }

  if is_deferred(digits, id, on_record, roll) {
    any deferral in on_record {
      belongs_to(deferral, digits, id, roll) and points_to(outcome, deferral, assessment)
    }
  } else if assessment.finding is :grantable(_) and is_used_up(assessment, on_record) {
    outcome is :not_matched(:mismatch(mismatch)) and assessment.matched_by == :sender(mismatch)
  } else {
    outcome == if_not_deferred
  }
}

// A reply is left off the clerk's lists only if it's the one that the deferral was granted for.
spec fn points_to(outcome: Outcome, deferral: Grant, assessment: Assessment) -> Bool {
  match outcome {
    :seen_before => deferral.reply_code == assessment.code
    :already_deferred(shown) => shown == deferral and deferral.reply_code != assessment.code
    :granted(_) | :not_matched(_) | :not_granted(_, _) | :dismissed => false
  }
}

// Grants each juror's first reply that can be granted, and returns each reply's outcome. It passes
// over the replies whose codes are `dismissed`.
pub fn settle(
  assessments: [Assessment],
  dismissed: Set<Text>,
  edit ledger: Ledger,
) -> List<Outcome> {
  spec roll = (old ledger).roll
  claim identical(ledger.roll, roll)
  claim result.size == assessments.size
  claim is_settled(assessments, dismissed, ledger.grants, roll)

  // What was granted before stays as it was, and all that's added comes from these replies.
  claim ledger.grants.size >= (old ledger).grants.size
    and ledger.grants[..(old ledger).grants.size] == (old ledger).grants
  claim every at in (old ledger).grants.size..ledger.grants.size {
    any assessment in assessments {
      assessment.finding == :grantable(ledger.grants[at]) and not dismissed.has(assessment.code)
    }
  }

  claim if is_settled(assessments, dismissed, (old ledger).grants, roll) {
    ledger.grants == (old ledger).grants
  }

  // A reply is reported as granted just when it added a deferral, so a listed one uses up none.
  claim ledger.grants == (old ledger).grants + grants_in(result)

  // A reply that a deferral on record was granted for never gets another by its sender.
  claim every at, outcome in result {
    if outcome is :granted(_) and assessments[at].is_by_sender() {
      every deferral in (old ledger).grants + grants_in(result[..at]) {
        deferral.reply_code != assessments[at].code
      }
    }
  }

  // Each reply is held against the record as the replies before it left it.
  claim every at, outcome in result {
    if dismissed.has(assessments[at].code) {
      outcome is :dismissed
    } else {
      is_due(outcome, assessments[at], (old ledger).grants + grants_in(result[..at]), roll)
    }
  }

  // No juror's earlier request is passed over for a later one.
  claim every at, outcome in result {
    if outcome is :granted(grant) {
      every earlier in assessments[..at] {
        if earlier.finding is :grantable(asked) and not dismissed.has(earlier.code) {
          asked.summons != grant.summons
            or asked.juror_id != grant.juror_id
            or is_used_up(earlier, (old ledger).grants + grants_in(result[..at]))
        }
      }
    }
  }

  var outcomes = List<Outcome>()
  for done, assessment in assessments {
    invariant outcomes.size == done
      and is_settled(assessments[..done], dismissed, ledger.grants, roll)
    invariant identical(ledger.roll, roll)

    outcome: Outcome = if dismissed.has(assessment.code) {
      :dismissed
    } else {
      outcome_of(assessment, ledger)
    }

    if outcome is :granted(grant) { ledger.add(grant) }
    outcomes.push(outcome)
  }

  outcomes
}

fn outcome_of(assessment: Assessment, ledger: Ledger) -> Outcome {
  claim is_due(result, assessment, ledger.grants, ledger.roll)
  claim if assessment.finding is :grantable(grant)
      and not is_deferred(grant.summons, grant.juror_id, ledger.grants, ledger.roll)
      and not is_used_up(assessment, ledger.grants) {
    result == :granted(grant)
  } else {
    result is not :granted(_)
  }

  match assessment.finding {
    :unmatched(why) => :not_matched(why)
    :ungrantable(juror, why) => {
      earlier =
        ledger.find_for_juror(juror.number.digits, juror.id) else return :not_granted(juror, why)
      outcome_after(earlier, assessment)
    }
    :grantable(grant) => {
      if ledger.find_for_juror(grant.summons, grant.juror_id) is some(earlier) {
        return outcome_after(earlier, assessment)
      }

      // The roll has changed since it was granted, and its address is now another summons's.
      if assessment.matched_by is some(:sender(mismatch))
          and ledger.has_reply_code(assessment.code) {
        return :not_matched(:mismatch(mismatch))
      }

      :granted(grant)
    }
  }
}

fn outcome_after(earlier: Grant, assessment: Assessment) -> Outcome {
  if earlier.reply_code == assessment.code { :seen_before } else { :already_deferred(earlier) }
}
