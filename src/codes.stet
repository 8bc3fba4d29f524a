// The codes that are printed on the program slips.
import sha256

// This leaves out I, L, O and U, which are easily misread.
const alphabet = "0123456789ABCDEFGHJKMNPQRSTVWXYZ"
const code_size = 10

type Secret = List<u8> where it.size == 32

// Makes codes that can't be guessed from one another. A transaction can't draw random numbers, so
// they all come from one secret that's drawn before it.
pub type Maker { secret: Secret, made: Int = 0 }

pub fn Maker.new() -> Maker { Maker { secret: Random.bytes(32) } }

pub fn Maker.next(edit self) -> Text {
  @made += 1
  bytes = sha256.hmac(@secret, "{@made}").to_send()
  var code = ""
  for byte in bytes[..code_size] { code.push_char(Char(alphabet[Int(byte) % alphabet.size])) }
  code
}

pub fn printed(code: Str) -> Text { "{code[..code_size / 2]}-{code[code_size / 2..]}" }

// Reads a code as someone typed it, whatever its case, spaces and dashes. Returns none if it can't
// be a code.
pub fn parse(typed: Str) -> Text? {
  var code = ""
  for char in typed.upper_ascii().chars {
    match char {
      '0'..='9' | 'A'..='H' | 'J'..='K' | 'M'..='N' | 'P'..='Z' => code.push_char(char)
      'O' => code.add("0")
      'I' | 'L' => code.add("1")
      else => {}
    }
  }

  if code.size == code_size { code } else { none }
}

// Any code in the server can read an index's keys, so a slip is found by this and not by its code.
pub fn fingerprint(code: Str) -> [u8; 32] { sha256.sha256(code) }

expect parse(" 7k2mo–qil 9x") == "7K2M0Q119X"
expect parse(each("", "7K2M0-Q119", "7K2M0-Q119XX")) is none

test "a printed code reads back as itself, and the next one differs" (secret: [u8; 32]) {
  var maker = Maker { secret: secret.map(byte => byte) }
  code = maker.next()
  expect parse(printed(code)) == code
  expect parse(printed(code).lower_ascii()) == code
  expect maker.next() != code
}

// With a fixed secret, every slip would still get a code of its own, but anyone could list them.
test "each maker starts from a secret of its own" {
  var one = Maker(), another = Maker()
  expect one.next() != another.next()
}
