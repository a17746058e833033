// Numbers as the user types them at a prompt.
import ./geometry { Coordinate }

// Reads a whole number such as -25, or 1e9 for a billion.
fn coordinate(word: Str) -> Coordinate? {
  (digits, exponent) = word.cut('e')
  number = try digits.to_int()
  zeros = try (exponent else "0").parse_digits(10)
  Coordinate.of(try number.checked_mul(try 10.checked_pow(try Size.of(zeros))))
}

// Reads two coordinates that have spaces or a comma between them.
pub fn pair(text: Str) -> (Coordinate, Coordinate)? {
  spaced = text.replace(",", " ")
  [first, second] = spaced.words().list() else return none
  (try coordinate(first), try coordinate(second))
}

// The shortest way to type a number, such as 2e15.
pub fn shortest(number: Int) -> Text {
  var digits = number, zeros = 0
  while digits != 0 and digits % 10 == 0 { (digits, zeros) = (digits / 10, zeros + 1) }
  if zeros >= 3 { "{digits}e{zeros}" } else { "{number}" }
}

expect [0, 5, 200, -1000, 25_000].map(n => shortest(n)) == ["0", "5", "200", "-1e3", "25e3"]
expect pair("3 -4") == (3, -4)
expect pair(" -1e18,25e2 ") == (-geometry.grid_edge, 2500)

test "anything else is refused" {
  expect pair(each("", "1", "1 2 3", "1.5 2", "x 2", "1e 2", "1e-1 2")) is none
  expect pair(each("2e18 0", "0 1000000000000000001", "1e19 0", "1e99999999999 0")) is none
}
