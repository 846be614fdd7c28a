// Parses a line into a request. README.md lists the commands.
import ./names { Phone, WorkerName }
import ./rejection { Rejection }

pub type Request = | enroll(phone: Phone, name: WorkerName)

type Verb = | enroll

pub fn parse(line: Str) -> Request {
  words = line.words().list()
  first = words.first() else fail Rejection.unknown_command
  verb = Verb.from_name(first.lower_ascii()) else fail Rejection.unknown_command
  match (verb, words[1..]) {
    (:enroll, [phone, ..]) => :enroll(parse_phone(phone), parse_name(words[2..]))
    else => fail Rejection.bad_arguments
  }
}

fn parse_phone(word: Str) -> Phone { names.parse_phone(word) else fail Rejection.bad_phone }

fn parse_name(words: [Str]) -> WorkerName {
  WorkerName.of(words.join(" ")) else fail Rejection.bad_name
}
