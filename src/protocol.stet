// Parses a line into a request. README.md lists the commands.
import ./access { Role }
import ./names { Phone, WorkerName }
import ./rejection { Rejection }

pub type Request = | enroll(phone: Phone, name: WorkerName)

// Reads a connection's first line, and returns the role that it asks for and its token.
pub fn parse_login(line: Str) -> (Role, Text) {
  [verb, role, token] = line.words().list()[..] else fail Rejection.bad_login
  if not verb.equals_no_case_ascii("login") { fail Rejection.bad_login }
  (Role.from_name(role.lower_ascii()) else fail Rejection.bad_login, token)
}

table Verb | role: Role {
  enroll   | :coordinator
}

// This is the only source of requests, so no command can skip the check of its role.
pub fn parse(line: Str, role: Role) -> Request {
  words = line.words().list()
  first = words.first() else fail Rejection.unknown_command
  verb = Verb.from_name(first.lower_ascii()) else fail Rejection.unknown_command
  if role != verb.role { fail Rejection.forbidden }

  match (verb, words[1..]) {
    (:enroll, [phone, ..]) => :enroll(parse_phone(phone), parse_name(words[2..]))
    else => fail Rejection.bad_arguments
  }
}

fn parse_phone(word: Str) -> Phone { names.parse_phone(word) else fail Rejection.bad_phone }

fn parse_name(words: [Str]) -> WorkerName {
  WorkerName.of(words.join(" ")) else fail Rejection.bad_name
}
