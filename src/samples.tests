// Values that several modules' tests use.
import smtp
import time { Date }
import ./body
import ./replies { Reply }
import ./roll { Roll }

pub fn date(text: Str) -> Date { Date.parse(text) else panic("a test has a bad date") }

pub fn office() -> smtp.Address {
  smtp.Address.parse("jury@court.example") else panic("that's an address")
}

pub fn reply(text: Str, subject: Str = "", sender: Str = "home@example.com") -> Reply {
  Reply { sender, subject, body: body.split(text) }
}

// Cy has no address, and Ann was summoned a second time.
pub const roll_text = """
  summons,name,email,service_date,juror_id
  123456782,Ann Lee,ann@example.com,2027-03-01,J1
  2345-6789-9,"Bo Núñez, Jr.",bo@example.com,2027-03-03,
  012345674,Cy Park,,2027-03-08,
  345678908,Ann Lee,ann@example.com,2027-04-05,J1
  """

pub const summoned: Roll = roll.parse(roll_text)
pub const empty_roll: Roll = roll.parse("summons,name,email,service_date")
