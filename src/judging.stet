// Judges one reply by itself: which week it asks for, and which its juror could be given. Whether
// they already have a deferral is for settling.stet.
import smtp
import time { Date, epoch_day }
import ./greeting
import ./ledger { Grant }
import ./matching
import ./replies { Reply }
import ./request
import ./roll { Juror, Roll }
import ./summons
import ./tokens { Token, WrittenNumber }
import ./weeks { Calendar, Wish }

// What's kept of a reply once it has been read.
pub data Assessment {
  sender: Text,
  subject: Text,
  code: Text,
  finding: Finding,
  matched_by: matching.Basis? = none,  // none if it isn't matched
}

pub fn Assessment.is_by_sender(self) -> Bool { @matched_by is some(:sender(_)) }

pub type Finding = unmatched(WhyUnmatched) | ungrantable(Juror, WhyUngrantable) | grantable(Grant)

pub type WhyUnmatched = doubted(replies.Doubt) | mismatch(matching.Mismatch)
pub type WhyUngrantable = unclear(request.Unclear) | too_early(Date) | no_week_left | no_address

// With `by_sender`, a reply whose numbers match no juror may be matched by its sender's address.
pub fn assess(reply: Reply, roll: Roll, calendar: Calendar, by_sender: Bool = false) -> Assessment {
  claim if result.finding is :grantable(grant) { is_fair(grant, roll, calendar) }
  claim if result.finding is :grantable(grant) { is_wanted(grant, calendar) }
  claim result.sender == reply.sender
    and result.subject == reply.subject
    and result.code == reply.code()

  // Nobody is deferred by a reply that doesn't have their number, unless it's matched by sender.
  claim if result.finding is :grantable(grant) and not result.is_by_sender() {
    matching.is_written(grant.summons, own_tokens(reply))
      or matching.is_written(grant.summons, tokens.read(reply.body.quoted))
  }

  // Nor by one that has two different unbroken numbers of a summons's length, outside its
  // quotations.
  claim if result.finding is :grantable(_) {
    spec written = own_tokens(reply)
    every one in written {
      every other in written {
        if one is :number(WrittenNumber { digits: a, parts: [] })
            and other is :number(WrittenNumber { digits: b, parts: [] })
            and roll.number_lengths.has(a.size)
            and roll.number_lengths.has(b.size) {
          a == b
        }
      }
    }
  }

  // A doubted reply is listed, whatever it says.
  claim if reply.doubt is some(doubt) {
    result.finding == :unmatched(:doubted(doubt)) and result.matched_by is none
  }

  // Any other is about the juror whom it's matched to, and gets the week in its own words.
  claim if reply.doubt is none {
    spec written = own_tokens(reply)
    if matching.match_reply(reply, written, roll, by_sender) returns matched {
      result.matched_by == matched.basis
        and summons_of(result.finding) == matched.juror.number.digits
        and is_read_for(matched.juror, result.finding, reply, written, calendar)
    } else {
      result.finding is :unmatched(:mismatch(_)) and result.matched_by is none
    }
  }

  if reply.doubt is some(doubt) { return assessed(reply, :unmatched(:doubted(doubt))) }
  written = own_tokens(reply)
  matched = matching.match_reply(reply, written, roll, by_sender) catch mismatch {
    return assessed(reply, :unmatched(:mismatch(mismatch)))
  }

  assessed(reply, judge(reply, written, matched.juror, calendar), matched.basis)
}

fn assessed(
  reply: Reply,
  take finding: Finding,
  take matched_by: matching.Basis? = none,
) -> Assessment {
  Assessment {
    sender: reply.sender,
    subject: reply.subject,
    code: reply.code(),
    finding,
    matched_by,
  }
}

spec fn summons_of(finding: Finding) -> Text? {
  match finding {
    :unmatched(_) => none
    :ungrantable(juror, _) => juror.number.digits
    :grantable(grant) => grant.summons
  }
}

// The finding is what these words ask for, if they're this juror's.
spec fn is_read_for(
  juror: Juror,
  finding: Finding,
  reply: Reply,
  written: [Token],
  calendar: Calendar,
) -> Bool {
  if request.requested_week(written, juror.number.digits, juror.service_date) returns wish {
    answers(finding, reply, juror, wish, calendar)
  } else {
    finding is :ungrantable(listed, :unclear(_)) and listed == juror
  }
}

// The grant is for a juror on the roll, whose check digit is right, and its week is the allowed one
// that's nearest to the one that they asked for, or the first from then on. `answers` says which.
pub spec fn is_fair(grant: Grant, roll: Roll, calendar: Calendar) -> Bool {
  summons.passes_check(grant.summons.bytes)
    and roll.jurors.get(grant.summons) is some(juror)
    and grant.juror_id == juror.id
    and grant.service_date == juror.service_date
    and weeks.is_allowed(epoch_day(grant.granted_week), juror.service_date, calendar)
    and grant.requested_week is some(week)
    and any is_earliest: Bool {
      wish = Wish { week, is_earliest }
      weeks.nearest_allowed(wish, juror.service_date, calendar) == grant.granted_week
    }
}

// The juror asked to serve later, and gets another week than they asked for only if that one has
// begun, is blacked out or runs past the six months.
pub spec fn is_wanted(grant: Grant, calendar: Calendar) -> Bool {
  asked = grant.requested_week else return false
  asked > grant.service_date
    and (grant.granted_week == asked
      or asked <= calendar.today
      or calendar.is_blacked_out(asked)
      or (grant.service_date.plus_months(6) is some(limit) and time.days_between(asked, limit) < 4))
}

// A request is granted, in the juror's name and at their address, unless there's a reason not to.
spec fn answers(
  finding: Finding,
  reply: Reply,
  juror: Juror,
  wish: Wish,
  calendar: Calendar,
) -> Bool {
  opaque
  week = wish.week
  if week <= juror.service_date { return finding == :ungrantable(juror, :too_early(week)) }
  if every start: Int {
    not (weeks.is_allowed(start, juror.service_date, calendar)
      and weeks.is_late_enough(start, wish))
  } {
    return finding == :ungrantable(juror, :no_week_left)
  }

  address = (juror.email else smtp.Address.parse(reply.sender))
    else return finding == :ungrantable(juror, :no_address)
  finding is :grantable(grant)
    and grant.summons == juror.number.digits
    and grant.name == juror.name
    and grant.email == address.as_str()
    and grant.requested_week == week
    and weeks.nearest_allowed(wish, juror.service_date, calendar) == grant.granted_week
    and (grant.granted_week >= week or not wish.is_earliest)
    and grant.reply_code == reply.code()
    and grant.confirmation == :pending
}

fn judge(reply: Reply, written: [Token], juror: Juror, calendar: Calendar) -> Finding {
  wish = request.requested_week(written, juror.number.digits, juror.service_date) catch unclear {
    return :ungrantable(juror, :unclear(unclear))
  }

  answer(reply, juror, wish, calendar)
}

// The subject, and then the juror's own words.
fn own_tokens(reply: Reply) -> List<Token> {
  tokens.read("{reply.subject}\n\n{greeting.set_apart(reply.body.own)}")
}

fn answer(reply: Reply, juror: Juror, wish: Wish, calendar: Calendar) -> Finding {
  proved require wish.week.weekday() == 1
  claim answers(result, reply, juror, wish, calendar)
  claim if result is :grantable(grant) { is_wanted(grant, calendar) }

  // It may be a slip of the year, or a wish to come sooner. The nearest week would suit neither.
  if wish.week <= juror.service_date { return :ungrantable(juror, :too_early(wish.week)) }

  proof weeks.open_week_is_kept(wish, juror.service_date, calendar)
  granted_week = weeks.nearest_allowed(wish, juror.service_date, calendar)
    else return :ungrantable(juror, :no_week_left)
  prove weeks.is_allowed(epoch_day(granted_week), juror.service_date, calendar)
    and weeks.is_late_enough(epoch_day(granted_week), wish)
  address = (juror.email else reply.sender_address()) else return :ungrantable(juror, :no_address)

  :grantable(Grant {
    summons: juror.number.digits,
    juror_id: juror.id,
    name: juror.name,
    email: address.as_str(),
    service_date: juror.service_date,
    requested_week: wish.week,
    granted_week,
    reply_code: reply.code(),
    confirmation: :pending,
  })
}

// A reply that can be granted on a later day could have been on an earlier one, for the same juror.
// So with the claims of `settle`, sorting a mailbox again grants nothing new, whenever that's done.
pub proof fn waiting_grants_no_more(
  reply: Reply,
  roll: Roll,
  calendar: Calendar,
  by_sender: Bool,
  later: Date,
) {
  claim if later >= calendar.today
      and assess(reply, roll, Calendar { ..calendar, today: later }, by_sender).finding
        is :grantable(grant) {
    assess(reply, roll, calendar, by_sender).finding is :grantable(earlier)
      and earlier.summons == grant.summons
      and earlier.juror_id == grant.juror_id
      and assess(reply, roll, calendar, by_sender).is_by_sender()
        == assess(reply, roll, Calendar { ..calendar, today: later }, by_sender).is_by_sender()
  }
}

// The option changes nothing for a reply that isn't matched by its sender, even why it's listed.
pub proof fn by_sender_changes_no_other(reply: Reply, roll: Roll, calendar: Calendar) {
  claim if not assess(reply, roll, calendar, true).is_by_sender() {
    assess(reply, roll, calendar, true) == assess(reply, roll, calendar, false)
  }
}

// A reply that's matched by its sender keeps the reason that it's listed for without the option.
pub proof fn by_sender_keeps_reason(reply: Reply, roll: Roll, calendar: Calendar) {
  claim if assess(reply, roll, calendar, true).matched_by is some(:sender(mismatch)) {
    assess(reply, roll, calendar, false).finding == :unmatched(:mismatch(mismatch))
  }
}
