// The record of every deferral that has been granted. It's kept as CSV from one run to the next.
import csv
import time { Date }
import ./roll { Roll }
import ./summons { passes_check, summons_key }

pub data Grant {
  summons: Text,
  juror_id: Text?,
  name: Text,
  email: Text,  // where the confirmation goes
  service_date: Date,
  requested_week: Date?,  // none if the clerk granted it
  granted_week: Date,
  reply_code: Text,            // of the reply that asked for it, or "" if the clerk granted it
  confirmation: Confirmation,  // of the granted week
  moved_from: History = History {},
}

pub Grant is csv.Csv {
  is_saved = true
  reply_code as "reply"
}

pub type Confirmation = pending | written

// The weeks that a deferral had before, oldest first. Each keeps its own confirmation, since a week
// may be moved before its mail has been written.
pub data History { weeks: List<Week> = [] }
pub data Week { start: Date, confirmation: Confirmation }

pub History is Shown {
  fn text(self) -> Text {
    @weeks.map(it => "{it.start} {it.confirmation.name}").join("; ")
  }
}

pub History is FromText {
  misfit = "must be weeks such as 2027-04-05 written; 2027-04-12 pending"

  fn read(text: Str) -> History? {
    var history = History {}
    if text.is_empty() { return history }
    for entry in text.split(';') {
      (start, confirmation) = entry.trim().cut(' ')
      history.weeks.push(Week {
        start: try Date.parse(start),
        confirmation: try Confirmation.from_name(try confirmation),
      })
    }

    history
  }
}

pub fn Grant.move_count(self) -> Size { @moved_from.weeks.size }

// The week that the last move replaced.
pub fn Grant.week_before(self) -> Date? { @moved_from.weeks.last()?.start }

// That's this deferral, as it stood at a week which has yet to be confirmed.
spec fn Grant.had_pending(self, version: Grant) -> Bool {
  count = version.move_count()
  count <= @move_count()
    and @week_after(count) == Week { start: version.granted_week, confirmation: :pending }
    and version.moved_from.weeks == @moved_from.weeks[..count]
    and version == Grant {
      ..self,
      granted_week: version.granted_week,
      confirmation: :pending,
      moved_from: version.moved_from,
    }
}

// The deferral as it stood at each of its weeks that has yet to be confirmed, oldest first.
pub fn Grant.unconfirmed(self) -> List<Grant> {
  claim every count in 0..=@move_count() {
    if @week_after(count).confirmation is :pending {
      any version in result { version.move_count() == count }
    }
  }

  claim every at, version in result {
    @had_pending(version)
      and every earlier in result[..at] { earlier.move_count() < version.move_count() }
  }

  claim if @confirmation is :pending { result.last() == self }

  var versions = List<Grant>()
  for at, earlier in @moved_from.weeks {
    invariant every place, version in versions {
      version.move_count() < at
        and @had_pending(version)
        and every before in versions[..place] { before.move_count() < version.move_count() }
    }

    if earlier.confirmation is :written { continue }
    moved_from = History { weeks: @moved_from.weeks[..at] }
    versions.push(Grant { ..self, granted_week: earlier.start, confirmation: :pending, moved_from })
  }

  if @confirmation is :pending { versions.push(self) }
  versions
}

// The deferrals on record, beside this run's roll, which may show that two summonses are one
// person's. Each index gives a position in `grants`.
pub type Ledger {
  pub readonly roll: read Roll,
  pub readonly grants: List<Grant> = [],
  by_summons: Map<Text, Size> = Map(),
  by_recorded_id: Map<Text, Size> = Map(),  // by the `juror_id` that it was granted under
  by_roll_id: Map<Text, Size> = Map(),  // the last one whose summons has this id on the roll now
  by_reply_code: Map<Text, Size> = Map(),  // one of the deferrals that each reply was granted
}
  // No juror has two deferrals.
  claim every at, grant in @grants {
    every earlier in 0..at { not @grants[earlier].is_for(grant.summons, grant.juror_id) }
  }
  claim every at, grant in @grants {
    @by_summons.get(summons_key(grant.summons)) == at
      and if grant.juror_id is some(id) { @by_recorded_id.get(id) == at }
  }
  claim every key, at in @by_summons {
    at < @grants.size and summons_key(@grants[at].summons) == key
  }
  claim every id, at in @by_recorded_id { at < @grants.size and @grants[at].juror_id == id }
  claim every grant in @grants {
    if @roll.id_of(grant.summons) is some(id) { @by_roll_id.has(id) }
  }
  claim every id, at in @by_roll_id { at < @grants.size and @roll.id_of(@grants[at].summons) == id }
  claim every grant in @grants { @by_reply_code.has(grant.reply_code) }
  claim every code, at in @by_reply_code { at < @grants.size and @grants[at].reply_code == code }
  claim every method { continues(old @grants, @grants) }
  claim every method { identical(@roll, old @roll) }

// The week that the deferral had after so many moves.
pub spec fn Grant.week_after(self, move_count: Int) -> Week {
  @moved_from.weeks.get(move_count) else Week { start: @granted_week, confirmation: @confirmation }
}

// It's the same deferral, with every week that it had, and one that has been confirmed stays so.
pub spec fn Grant.follows(self, was: Grant) -> Bool {
  self == Grant {
    ..was,
    granted_week: @granted_week,
    confirmation: @confirmation,
    moved_from: @moved_from,
  }
    and @move_count() >= was.move_count()
    and every count in 0..=was.move_count() {
      had = was.week_after(count)
      @week_after(count) == had or @week_after(count) == Week { ..had, confirmation: :written }
    }
}

// No deferral is removed or altered, except that it may be moved.
pub spec fn continues(earlier: [Grant], later: [Grant]) -> Bool {
  earlier.size <= later.size and every at, was in earlier { later[at].follows(was) }
}

// Nor is any moved.
pub spec fn keeps(earlier: [Grant], later: [Grant]) -> Bool {
  continues(earlier, later) and every at, was in earlier {
    later[at].granted_week == was.granted_week and later[at].move_count() == was.move_count()
  }
}

pub fn Ledger.new(roll: Roll) -> Ledger { Ledger { roll } }

pub spec fn Grant.is_for(self, summons: Str, juror_id: Text?) -> Bool {
  summons_key(@summons) == summons_key(summons) or (juror_id is not none and @juror_id == juror_id)
}

pub spec fn Ledger.has(self, summons: Str, juror_id: Text?) -> Bool {
  any grant in @grants { grant.is_for(summons, juror_id) }
}

// The deferral is this juror's, by the id that it was granted under or the one that it has on the
// roll now. They differ if the clerk has since found that two summonses are one person's.
pub spec fn belongs_to(deferral: Grant, digits: Str, id: Text?, roll: Roll) -> Bool {
  deferral.is_for(digits, id) or (id is not none and roll.id_of(deferral.summons) == id)
}

pub spec fn is_deferred(digits: Str, id: Text?, on_record: [Grant], roll: Roll) -> Bool {
  any deferral in on_record { belongs_to(deferral, digits, id, roll) }
}

// The juror's deferral, under this summons or any other. If there is one, they get no more.
pub fn Ledger.find_for_juror(self, summons: Str, juror_id: Text?) -> Grant? {
  claim (result is not none) == is_deferred(summons, juror_id, @grants, @roll)
  claim if result is some(grant) {
    belongs_to(grant, summons, juror_id, @roll) and @grants.has(grant)
  }

  @find_as_recorded(summons, juror_id) else @grants[try @by_roll_id.get(try juror_id)]
}

// The deferral that was granted under this very summons, which a move or a confirmation names.
pub fn Ledger.find_for_summons(self, summons: Str) -> Grant? { @find_as_recorded(summons, none) }

fn Ledger.find_as_recorded(self, summons: Str, juror_id: Text?) -> Grant? {
  claim (result is not none) == @has(summons, juror_id)
  claim if result is some(grant) { grant.is_for(summons, juror_id) and @grants.has(grant) }

  if @by_summons.get(summons_key(summons)) is some(at) { return @grants[at] }
  @grants[try @by_recorded_id.get(try juror_id)]
}

// Whether a deferral was granted for the reply with this code.
pub fn Ledger.has_reply_code(self, code: Str) -> Bool {
  claim result == any grant in @grants { grant.reply_code == code }

  @by_reply_code.has(code)
}

pub fn Ledger.add(edit self, take grant: Grant) {
  proved require not @has(grant.summons, grant.juror_id)
  claim @grants == old @grants + [old grant]

  @by_summons[summons_key(grant.summons)] = @grants.size
  if grant.juror_id is some(id) { @by_recorded_id[id] = @grants.size }
  if @roll.id_of(grant.summons) is some(id) { @by_roll_id[id] = @grants.size }
  @by_reply_code[grant.reply_code] = @grants.size
  @grants.push(grant)
}

// It's the same deferral with a new week to confirm, and it remembers the one that it had.
pub spec fn Grant.is_moved(self, was: Grant, week: Date) -> Bool {
  self == Grant { ..was, granted_week: week, confirmation: :pending, moved_from: @moved_from }
    and @moved_from.weeks
      == was.moved_from.weeks + [Week { start: was.granted_week, confirmation: was.confirmation }]
}

pub fn Grant.moved_to(self, week: Date) -> Grant {
  claim result.is_moved(self, week)

  earlier = Week { start: @granted_week, confirmation: @confirmation }
  moved_from = History { weeks: @moved_from.weeks + [earlier] }
  Grant { ..self, granted_week: week, confirmation: :pending, moved_from }
}

pub fn Ledger.move(edit self, summons: Str, week: Date) {
  proved require @has(summons, none)
  claim @grants.size == (old @grants).size
  claim every at, was in old @grants {
    @grants[at] == if was.is_for(summons, none) { was.moved_to(week) } else { was }
  }

  at = @by_summons[summons_key(summons)]
  @grants[at] = @grants[at].moved_to(week)
}

fn Grant.marked_written(self, move_count: Size) -> Grant {
  claim result.follows(self) and result.move_count() == @move_count()
  claim every count in 0..=@move_count() {
    (result.week_after(count).confirmation is :written)
      == (count == move_count or @week_after(count).confirmation is :written)
  }

  var marked = self
  if move_count == @move_count() { marked.confirmation = :written }
  if move_count < @move_count() { marked.moved_from.weeks[move_count].confirmation = :written }
  marked
}

// Marks the week that the deferral had after so many moves. Another run may have moved it since.
pub fn Ledger.mark_written(edit self, summons: Str, move_count: Size) {
  claim @grants.size == (old @grants).size
  claim every at, was in old @grants {
    @grants[at] == if was.is_for(summons, none) { was.marked_written(move_count) } else { was }
  }

  at = @by_summons.get(summons_key(summons)) else return
  @grants[at] = @grants[at].marked_written(move_count)
}

pub type Damaged = other_columns | bad_summons(line_number: Int) | second_deferral(line_number: Int)

Damaged is Shown {
  fn text(self) -> Text {
    match self {
      :other_columns => "expected just the columns {csv.column_names<Grant>().join(",")}"
      :bad_summons(line_number) =>
        "line {line_number}: a summons number has to be just digits, with a right check digit"
      :second_deferral(line_number) => "line {line_number}: this juror already has a deferral"
    }
  }
}

pub fn parse(text: Str, roll: Roll) -> Ledger {
  from roll
  claim if succeeds { identical(result.roll, roll) }

  // Each summons is a summons number, though it may have lost its leading zeros, even down to "0".
  claim if succeeds {
    every grant in result.grants { passes_check(grant.summons.bytes) or grant.summons == "0" }
  }

  var reader = csv.named_reader(text, ',')

  // A column that somebody added would be lost at the next save. Older records lack the last one.
  columns = csv.column_names<Grant>()
  if reader.names != columns and reader.names + ["moved_from"] != columns {
    fail Damaged.other_columns
  }

  var ledger = Ledger(roll)
  while reader.next() {
    grant = reader.decode<Grant>(csv.RecordOptions {
      allow_missing: ["moved_from"],
      unescape_formulas: true,
    })

    // Otherwise the juror's next reply wouldn't find this deferral.
    if summons.Number.parse(grant.summons) is none and grant.summons != "0" {
      fail Damaged.bad_summons(reader.line)
    }

    // Two deferrals that only the roll links were each fairly granted, so both stand.
    if ledger.find_as_recorded(grant.summons, grant.juror_id) is not none {
      fail Damaged.second_deferral(reader.line)
    }

    ledger.add(grant)
  }

  ledger
}

pub fn Ledger.to_csv(self) -> Text {
  var writer = csv.Writer.for_people(',')
  writer.write_header<Grant>()
  for grant in @grants {
    writer.write_record(grant) catch _ { panic("a grant fits its own columns") }
  }

  writer.take_text()
}
