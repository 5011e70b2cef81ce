// The summons roll: who was summoned, under which number, and for when.
import csv
import printf
import smtp
import time { Date }
import ./summons { summons_key }

pub data Juror {
  number: summons.Number,
  id: Text?,  // Two summonses with one id are for the same person.
  name: Text,
  email: smtp.Address?,
  service_date: Date,
}

// A row whose check digit fails. It matches no reply, but its number and its address are still
// somebody's, and so stop a match by sender.
pub data LeftOutRow { line_number: Int, address_key: Text? }

pub type Roll {
  pub readonly jurors: Map<Text, Juror> = Map(),  // by the digits of the summons number
  pub readonly left_out: Map<Text, List<LeftOutRow>> = Map(),  // by digits, which may repeat
  pub readonly number_lengths: Set<Int> = Set(),
  by_address: Map<Text, Text?> = Map(),  // its summons, or none if it's shared or was left out
  id_by_key: Map<Text, Text> = Map(),    // each `juror_id`, by its summons without leading zeros
}
  claim every digits, juror in @jurors { juror.number.digits == digits }
  claim every digits, _ in @jurors { @number_lengths.has(digits.size) }
  claim every digits, _ in @left_out { @number_lengths.has(digits.size) }
  claim every _, rows in @left_out {
    every row in rows {
      if row.address_key is some(key) { @by_address.get(key) is some(none) }
    }
  }
  claim every digits, juror in @jurors {
    if juror.address_key() is some(key) {
      @by_address.get(key) is some(sole) and (sole is none or sole == digits)
    }
  }
  claim every key, sole in @by_address {
    if sole is some(digits) {
      @jurors.get(digits) is some(juror) and juror.address_key() == key
    } else {
      has_address(@left_out, key) or any one, first in @jurors {
        any other, second in @jurors {
          one != other and first.address_key() == key and second.address_key() == key
        }
      }
    }
  }
  claim every digits, juror in @jurors { juror.id is none or @id_by_key.has(summons_key(digits)) }
  claim every key, id in @id_by_key {
    any digits, juror in @jurors { summons_key(digits) == key and juror.id == id }
  }

pub spec fn Juror.address_key(self) -> Text? { (try @email).as_str().lower_ascii() }

spec fn has_address(left_out: Map<Text, List<LeftOutRow>>, key: Text) -> Bool {
  any _, rows in left_out {
    any row in rows { row.address_key == key }
  }
}

// The roll has the address for this summons, and for no other.
pub spec fn Roll.has_only_for(self, address: Str, digits: Str) -> Bool {
  key = address.lower_ascii()
  @jurors.has(digits)
    and not has_address(@left_out, key)
    and every other, juror in @jurors { (juror.address_key() == key) == (other == digits) }
}

// Whether a row has this number, even one that was left out.
pub fn Roll.has_row(self, digits: Str) -> Bool { @jurors.has(digits) or @left_out.has(digits) }

pub fn Roll.lines_left_out(self) -> List<Int> {
  @left_out.values().flat_map(rows => rows.map(row => row.line_number)).sorted()
}

// The `juror_id` that this summons has on the roll, even if either has lost its leading zeros.
pub fn Roll.id_of(self, digits: Str) -> Text? {
  claim if @jurors.get(digits)?.id is some(id) { result == id }
  claim if result is some(id) {
    any other, juror in @jurors { summons_key(other) == summons_key(digits) and juror.id == id }
  } else {
    every other, juror in @jurors {
      summons_key(other) != summons_key(digits) or juror.id is none
    }
  }

  @jurors.get(digits)?.id else @id_by_key.get(summons_key(digits))
}

// The juror with this address, in capitals or not, if no other row has it. A row that was left out
// counts too, since mail from its address may be that juror's.
pub fn Roll.sole_juror_at(self, address: Str) -> Juror? {
  claim if result is some(juror) {
    @jurors.get(juror.number.digits) == juror and @has_only_for(address, juror.number.digits)
  } else {
    every digits, _ in @jurors { not @has_only_for(address, digits) }
  }

  digits = try @by_address.get(address.lower_ascii())
  @jurors[try digits]
}

data Row { summons: Text, juror_id: Text?, name: Text, email: Text?, service_date: Date }
Row is csv.Csv

pub table Problem | message: Str {
  bad_number      | "a summons number has to be digits"
  repeated_number | "an earlier line has the same summons number"
  bad_name        | "the name is blank or has a control character"
  bad_email       | "that isn't an email address"
  missing_columns | "expected the columns summons, name, email and service_date"
}

pub data BadLine { line_number: Int, problem: Problem }

BadLine is Shown {
  fn text(self) -> Text { "line {@line_number}: {@problem.message}" }
}

pub fn parse(text: Str) -> Roll {
  var reader = csv.named_reader(text, ',')
  reader.rename_columns(name => name.trim().lower_ascii().replace(" ", "_"))
  if not ["summons", "name", "email", "service_date"].all(name => reader.names.has(name)) {
    fail BadLine { line_number: 1, problem: :missing_columns }
  }

  var roll = Roll {}
  while reader.next() {
    if reader.row.all(cell => cell.is_blank()) { continue }
    row = reader.decode<Row>(csv.RecordOptions { allow_missing: ["juror_id"], trim_cells: true })
    roll.add(row, reader.line) catch problem { fail BadLine { line_number: reader.line, problem } }
  }

  roll
}

fn Roll.add(edit self, row: Row, line_number: Int) {
  digits = summons.digits_of(row.summons) else fail Problem.bad_number
  if @jurors.has(digits) { fail Problem.repeated_number }
  if row.name.is_blank() or printf.replace_control_chars(row.name) != row.name {
    fail Problem.bad_name
  }

  var email: smtp.Address? = none
  if row.email is some(written) {
    email = smtp.Address.parse(written) else fail Problem.bad_email
  }

  address = email.map(it => it.as_str().lower_ascii())
  @number_lengths.add(digits.size)
  number = summons.Number.parse(digits) else {
    @left_out.get_or_insert(digits, []).push(LeftOutRow { line_number, address_key: address })
    if address is some(key) { @by_address[key] = none }
    return
  }

  if address is some(key) {
    @by_address[key] = if @by_address.has(key) { none } else { some(digits) }
  }

  if row.juror_id is some(id) { @id_by_key[summons_key(digits)] = id }
  @jurors[digits] = Juror {
    number,
    id: row.juror_id,
    name: row.name,
    email,
    service_date: row.service_date,
  }
}
