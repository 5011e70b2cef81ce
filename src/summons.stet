// Summons numbers. The last digit of one is a Luhn check digit.

// A number whose check digit is right. Only `Number.parse` makes one.
pub type Number { pub readonly digits: Text }
  claim passes_check(@digits.bytes)

// Luhn's rule: double every second digit from the right, and add up the digits of the results.
pub spec fn passes_check(digits: [u8]) -> Bool {
  digits.size >= 2
    and (every digit in digits { '0' <= digit <= '9' })
    and luhn_sum(digits, digits.size % 2 == 0) % 10 == 0
}

spec fn luhn_sum(digits: [u8], doubles_first: Bool) -> Int {
  last = digits.last() else return 0
  is_doubled = (digits.size % 2 == 1) == doubles_first
  value = (Int(last) - 48) * if is_doubled { 2 } else { 1 }
  luhn_sum(digits[..digits.size - 1], doubles_first) + value / 10 + value % 10
}

pub fn Number.parse(digits: Str) -> Number? {
  claim (result is not none) == passes_check(digits.bytes)
  claim if result is some(number) { number.digits == digits }

  if digits.size < 2 or not digits.bytes.all(digit => digit.is_digit()) { return none }

  var sum = 0
  for at, digit in digits.bytes {
    invariant sum == luhn_sum(digits.bytes[..at], digits.size % 2 == 0)

    value = Int(digit - '0')
    is_doubled = (digits.size - at) % 2 == 0
    sum += if not is_doubled { value } else if value < 5 { 2 * value } else { 2 * value - 9 }
  }

  if sum % 10 == 0 { Number { digits } } else { none }
}

// Drops the hyphens and spaces with which a number may be printed, as in 1234-5678-2. It's none
// unless what's left is digits, though their check digit may be wrong.
pub fn digits_of(printed: Str) -> Text? {
  digits = printed.replace("-", "").replace(" ", "")
  if digits.is_empty() or not digits.bytes.all(digit => digit.is_digit()) { none } else { digits }
}

// What two summons numbers are compared by. A spreadsheet drops leading zeros, and that mustn't
// earn anyone a second deferral.
pub fn summons_key(digits: Str) -> Text {
  claim result.size <= digits.size
    and digits.bytes == repeated_byte('0', digits.size - result.size) + result.bytes
  claim result.get(0) != '0'

  digits[digits.skip(0, "0")..]
}
