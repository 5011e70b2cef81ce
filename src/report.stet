// Tells the clerk what was granted, and which replies need a person.
import printf
import ./clerk { Change }
import ./judging { Assessment, WhyUngrantable, WhyUnmatched }
import ./ledger { Grant }
import ./settling { Outcome }

// There's one outcome for each assessment, in the order of the mailbox. A clerk who keeps
// decisions is also given each reply's code, and the number dismissed.
pub fn write(
  assessments: [Assessment],
  outcomes: [Outcome],
  changes: [Change] = [],
  has_decisions: Bool = false,
) -> Text {
  require outcomes.size == assessments.size

  var granted = List<Text>()
  var not_matched = List<Text>()
  var not_granted = List<Text>()
  var seen_before = 0, dismissed = 0
  for index, outcome in outcomes {
    reply = assessments[index]
    note: Str = if reply.is_by_sender() { " (matched by sender)" } else { "" }
    match outcome {
      :granted(grant) =>
        granted.push(entry(index, reply, has_decisions, describe_grant(grant) + note))
      :seen_before => seen_before += 1
      :dismissed => dismissed += 1
      :not_matched(why) =>
        not_matched.push(entry(index, reply, has_decisions, explain_unmatched(why)))
      :not_granted(juror, why) => {
        reason = "{juror.number.digits} {juror.name}: {explain_ungrantable(why)}"
        not_granted.push(entry(index, reply, has_decisions, reason + note))
      }
      :already_deferred(grant) => {
        reason =
          "{grant.summons} {grant.name}: already deferred to the week of {grant.granted_week}"
        not_granted.push(entry(index, reply, has_decisions, reason + note))
      }
    }
  }

  var totals: List<Text> = [
    "{granted.size.with_commas()} granted",
    "{seen_before.with_commas()} granted before",
    "{not_matched.size.with_commas()} not matched",
    "{not_granted.size.with_commas()} matched but not granted",
  ]
  if has_decisions { totals.push("{dismissed.with_commas()} dismissed") }

  decided = changes.map(it => "  Line {it.line_number}: {describe_grant(it.grant)}\n")
  section("Decided by the clerk", decided)
    + section("Granted", granted)
    + section("Not matched", not_matched)
    + section("Matched, but not granted", not_granted)
    + "{outcomes.size.with_noun("reply", "replies")}: {totals.join(", ")}\n"
}

fn section(title: Str, entries: [Text]) -> Text {
  if entries.is_empty() { "" } else { "{title}:\n{entries.join("")}\n" }
}

// The sender chose the address and the subject, so they mustn't start a line or drive the terminal.
fn entry(index: Int, reply: Assessment, has_code: Bool, verdict: Str) -> Text {
  sender: Str = if reply.sender.is_empty() { "an unknown sender" } else { reply.sender }
  code = if has_code { " [{reply.code}]" } else { "" }
  heading =
    printf.replace_control_chars("Reply {index + 1}{code} from {sender}, \"{reply.subject}\"")
  "  {heading}\n    {verdict}\n"
}

fn describe_grant(grant: Grant) -> Text {
  instead = if grant.week_before() is some(before) {
    " (moved from {before})"
  } else if grant.requested_week is some(asked) and asked != grant.granted_week {
    " (asked for {asked})"
  } else {
    ""
  }

  "{grant.summons} {grant.name}: week of {grant.granted_week}{instead}, confirmation to {grant.email}"
}

fn explain_unmatched(why: WhyUnmatched) -> Text {
  match why {
    :doubted(doubt) => doubt.message
    :mismatch(:no_number) => "it has no summons number"
    :mismatch(:bad_check_digit(digits)) => "the check digit of {digits} is wrong"
    :mismatch(:not_on_roll(digits)) => "{digits} isn't on the roll"
    :mismatch(:two_numbers(first, second)) => "it has two summons numbers, {first} and {second}"
  }
}

fn explain_ungrantable(why: WhyUngrantable) -> Text {
  match why {
    :unclear(:no_week) => "it doesn't clearly ask for a new week"
    :unclear(:unreadable_date) => "the date doesn't exist, or can be read two ways"
    :unclear(:several_weeks(first, second)) => "it asks for two weeks, {first} and {second}"
    :too_early(monday) => "it asks for the week of {monday}, which is before the service date"
    :no_week_left => "no week is left within six months of the service date"
    :no_address => "there's no address to send a confirmation to"
  }
}
