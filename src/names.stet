// How workers, supplies and waybills are named. Each phone number, supply and ref has one spelling,
// so that it can be a key.

pub type Phone = Text where is_phone(it)
pub type WorkerName = Text where is_worker_name(it)
pub type Supply = Text where is_supply(it)
pub type Ref = Text where is_ref(it)

fn is_phone(text: Str) -> Bool {
  digits = text.strip_prefix("+") else return false
  8 <= digits.size <= 15 and not digits.starts_with("0") and digits.bytes.all(c => c.is_digit())
}

fn is_worker_name(text: Str) -> Bool {
  1 <= text.size <= 100 and not text.char_list().any(c => c.is_unsafe_to_print())
}

// A supply begins with a letter, so that it can't be taken for a figure in a text.
fn is_supply(text: Str) -> Bool {
  1 <= text.size <= 20
    and text[0].is_letter()
    and text.bytes.all(c => c is 'A'..='Z' | '0'..='9' | '-')
}

fn is_ref(text: Str) -> Bool {
  1 <= text.size <= 20 and text.bytes.all(c => c is 'A'..='Z' | '0'..='9' | '-')
}

pub fn parse_supply(word: Str) -> Supply? { Supply.of(word.upper_ascii()) }

pub fn parse_ref(word: Str) -> Ref? { Ref.of(word.upper_ascii()) }

// Reads an international number, or a Kenyan one in the forms 0712345678 and 254712345678.
pub fn parse_phone(word: Str) -> Phone? {
  if word.size == 10 and word.strip_prefix("0") is some(rest) { return Phone.of("+254{rest}") }
  if word.size == 12 and word.starts_with("254") { return Phone.of("+{word}") }
  Phone.of(word)
}

// A Kenyan number has nine digits after +254, and the first isn't 0. This isn't a rule of Phone,
// since saved data may have workers whose numbers break it.
pub fn can_exist(phone: Phone) -> Bool {
  digits = phone.strip_prefix("+254") else return true
  digits.size == 9 and not digits.starts_with("0")
}

test "every spelling of a Kenyan number names the same worker" {
  expect parse_phone(each("0712345678", "254712345678", "+254712345678")) == "+254712345678"
}

expect parse_phone(each("", "+", "712345678", "071234567x", "+0712345678", "SAFARICOM")) is none

test "a number has 8 to 15 digits, a name up to 100 bytes, and a supply up to 20" {
  size = each(0..=101)
  expect (parse_phone("+{"1".repeat(size)}") is not none) == (8 <= size <= 15)
  expect (WorkerName.of("a".repeat(size)) is not none) == (1 <= size <= 100)
  expect (parse_supply("a".repeat(size)) is not none) == (1 <= size <= 20)
}

expect parse_supply(each("5KG", "-A", "A_B", "A=B", "A:B", "SABUNÍ")) is none
