// Volunteers are known only by a code. The key from codes to people is kept somewhere else.

pub const max_code_size = 16

// Codes are in capitals, so that two of them can't differ only by case.
pub type Code = Text
  where 1 <= it.size <= max_code_size and it.bytes.all(byte => byte is 'A'..='Z' | '0'..='9' | '-'),
    "A code has up to 16 letters, digits and hyphens."

pub fn read_code(typed: Str) -> Code? { Code.of(typed.trim().upper_ascii()) }

// Returns the code to offer for a new volunteer. It counts on from the latest of the codes that are
// `taken`, in the same style.
pub fn next_code(taken: [Code]) -> Text {
  latest: Str = taken.last_where(code => code[code.size - 1].is_digit()) else "V-000"
  digits_start = (latest.bytes.find_last_where(byte => not byte.is_digit()) else -1) + 1
  (prefix, digits) = (latest[..digits_start], latest[digits_start..])
  var number = digits.to_int() else panic("a code is too short to overflow")
  loop {
    number += 1
    code = "{prefix}{number.zero_pad(digits.size)}"
    if not taken.any(other => other == code) { return code }
  }
}

test "a typed code is tidied, and a name isn't taken for one" {
  expect read_code(" v-012 ") == "V-012"
  expect read_code("Ada Lovelace") is none and read_code("") is none and read_code("a/b") is none
}

test "the next code follows the latest one's style" {
  expect next_code([]) == "V-001" and next_code(["OWL"]) == "V-001"
  expect next_code(["SL27-10", "SL27-09", "OWL"]) == "SL27-11"
  expect next_code(["99"]) == "100"
}
