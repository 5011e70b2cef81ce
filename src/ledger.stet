// The record of every deferral that has been granted. It's kept as CSV from one run to the next.
import csv
import time { Date }

pub data Grant {
  summons: Text,
  juror_id: Text?,
  name: Text,
  email: Text,  // where the confirmation goes
  service_date: Date,
  requested_week: Date?,  // none if the clerk granted it
  granted_week: Date,
  reply: Text,  // the fingerprint of the reply that asked for it, or "" if the clerk granted it
  confirmation: Confirmation,
}

pub Grant is csv.Csv { is_saved = true }

pub type Confirmation = pending | written

pub type Ledger {
  pub readonly grants: List<Grant> = [],
  by_summons: Map<Text, Size> = Map(),
  by_juror_id: Map<Text, Size> = Map(),
}
  // No juror has two deferrals.
  claim every at, grant in @grants {
    every earlier in 0..at { not @grants[earlier].is_for(grant.summons, grant.juror_id) }
  }
  claim every at, grant in @grants {
    @by_summons.get(summons_key(grant.summons)) == at
      and if grant.juror_id is some(id) { @by_juror_id.get(id) == at }
  }
  claim every key, at in @by_summons {
    at < @grants.size and summons_key(@grants[at].summons) == key
  }
  claim every id, at in @by_juror_id { at < @grants.size and @grants[at].juror_id == id }
  claim every method { keeps(old @grants, @grants) }

// No deferral is removed or altered, and one that has been confirmed stays so.
pub spec fn keeps(earlier: [Grant], later: [Grant]) -> Bool {
  earlier.size <= later.size and every at, was in earlier {
    later[at] == was or later[at] == Grant { ..was, confirmation: :written }
  }
}

pub fn Ledger.new() -> Ledger { Ledger {} }

// A spreadsheet drops leading zeros, and that mustn't earn anyone a second deferral.
pub fn summons_key(digits: Str) -> Text {
  claim result.size <= digits.size
    and digits.bytes == repeated_byte('0', digits.size - result.size) + result.bytes
  claim result.get(0) != '0'

  digits[digits.skip(0, "0")..]
}

pub spec fn Grant.is_for(self, summons: Str, juror_id: Text?) -> Bool {
  summons_key(@summons) == summons_key(summons) or (juror_id is not none and @juror_id == juror_id)
}

pub spec fn Ledger.has(self, summons: Str, juror_id: Text?) -> Bool {
  any grant in @grants { grant.is_for(summons, juror_id) }
}

pub fn Ledger.find(self, summons: Str, juror_id: Text?) -> Grant? {
  claim (result is not none) == @has(summons, juror_id)
  claim if result is some(grant) { grant.is_for(summons, juror_id) and @grants.has(grant) }

  if @by_summons.get(summons_key(summons)) is some(at) { return @grants[at] }
  @grants[try @by_juror_id.get(try juror_id)]
}

pub fn Ledger.add(edit self, take grant: Grant) {
  proved require not @has(grant.summons, grant.juror_id)
  claim @grants == old @grants + [old grant]

  @by_summons[summons_key(grant.summons)] = @grants.size
  if grant.juror_id is some(id) { @by_juror_id[id] = @grants.size }
  @grants.push(grant)
}

pub fn Ledger.mark_written(edit self, summons: Str) {
  claim @grants.size == (old @grants).size
  claim every at, was in old @grants {
    @grants[at]
      == if was.is_for(summons, none) { Grant { ..was, confirmation: :written } } else { was }
  }

  if @by_summons.get(summons_key(summons)) is some(at) { @grants[at].confirmation = :written }
}

pub type Damaged = other_columns | second_deferral(line_number: Int)

Damaged is Shown {
  fn text(self) -> Text {
    match self {
      :other_columns => "expected just the columns {csv.column_names<Grant>().join(",")}"
      :second_deferral(line_number) => "line {line_number}: this juror already has a deferral"
    }
  }
}

pub fn parse(text: Str) -> Ledger {
  var reader = csv.named_reader(text, ',')

  // A column that somebody added would be lost at the next save.
  if reader.names != csv.column_names<Grant>() { fail Damaged.other_columns }

  var ledger = Ledger {}
  while reader.next() {
    grant = reader.decode<Grant>(csv.RecordOptions { unescape_formulas: true })
    if ledger.find(grant.summons, grant.juror_id) is not none {
      fail Damaged.second_deferral(reader.line)
    }

    ledger.add(grant)
  }

  ledger
}

pub fn Ledger.to_csv(self) -> Text {
  var writer = csv.Writer.for_people(',')
  writer.write_header<Grant>()
  for grant in @grants {
    writer.write_record(grant) catch _ { panic("a grant fits its own columns") }
  }

  writer.take_text()
}
