// Volunteers are known only by a code. The key from codes to people is kept somewhere else.

pub const max_code_size = 16

// Codes are in capitals, so that two of them can't differ only by case.
pub type Code = Text
  where 1 <= it.size <= max_code_size and it.bytes.all(byte => byte is 'A'..='Z' | '0'..='9' | '-'),
    "A code has up to 16 letters, digits and hyphens."

pub fn read_code(typed: Str) -> Code? { Code.of(typed.trim().upper_ascii()) }

// Returns the code to offer for a new volunteer. It counts on from the `latest` one, in the same
// style, and passes over any that are `taken`.
pub fn next_code(latest: Str, taken: fn(Str) -> Bool) -> Text {
  digits_start = (latest.bytes.find_last_where(byte => not byte.is_digit()) else -1) + 1
  (prefix, digits) = (latest[..digits_start], latest[digits_start..])
  var number = digits.to_int() else return next_code("V-000", taken)
  loop {
    number += 1
    code = "{prefix}{number.zero_pad(digits.size)}"
    if not taken(code) { return code }
  }
}

test "a typed code is tidied, and a name isn't taken for one" {
  expect read_code(" v-012 ") == "V-012"
  expect read_code("Ada Lovelace") is none and read_code("") is none and read_code("a/b") is none
}

test "the next code follows the latest one's style" {
  expect next_code("", _ => false) == "V-001"
  expect next_code("OWL", code => code == "V-001") == "V-002"
  expect next_code("SL27-09", code => code == "SL27-10") == "SL27-11"
  expect next_code("99", _ => false) == "100"
}
