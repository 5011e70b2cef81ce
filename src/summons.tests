test "published examples of Luhn's rule pass" {
  expect Number.parse(each("79927398713", "4111111111111111", "490154203237518", "18")) is not none
}

test "only digits make a number" {
  expect Number.parse(each("", "0", "1234-5678-2", "12345678 2", "J123456782", "１8")) is none
}

test "any one mistyped digit is caught" {
  right = "123456782"
  at = each(0..9)
  typed = "{right[..at]}{each(0..10)}{right[at + 1..]}"
  expect (Number.parse(typed) is not none) == (typed == right)
}

expect digits_of("1234-5678 2") == "123456782"
expect digits_of("- -") is none and digits_of("J18") is none
