// These tests run the real main on a simulated network, disk and clock.
import json
import tasks
import server/scenarios {
  checkpoint, move_clock, power_loss, send_sigterm, set_disk_fault, start, write_bytes,
}
import ./fields { pick }
import ./sessions { Step }

with scenarios

// ## Helpers

const settings: [Str] = [
  "--listen",
  "127.0.0.1:8090",
  "GATEWAY_TOKENS=sms:gateway-token-for-tests",
  "COORDINATOR_TOKENS=amina:coordinator-token-for-tests",
]

// Starts the server, with a coordinator on the connection "office" and the gateway on "gateway".
fn with_server(files: [(Str, [u8])] = [], scenario: fn()) {
  scenarios.run(main, settings: settings, files: files, () => {
    log_in("office", "coordinator")
    log_in("gateway", "gateway")
    scenario()
  })
}

fn log_in(connection: Str, role: Str) {
  expect send(connection, "LOGIN {role} {role}-token-for-tests") == "OK"
}

// Sends a line on the named connection, which stays open. Returns the reply, which is empty if
// there wasn't one.
fn send(connection: Str, line: Str) -> Text {
  write_bytes(connection, "{line}\n", 10s).bytes().utf8_lossy().trim_end()
}

// Starts a server that has ended, and logs both connections in again.
fn restart() {
  start([])
  for (connection, role) in [("office", "coordinator"), ("gateway", "gateway")] {
    scenarios.close(connection)
    log_in(connection, role)
  }
}

// Sends these lines at once, each on a connection of its own, and returns their replies. The test
// runs many times, with the server's tasks in a different order.
fn race(lines: [Text]) -> List<Text> {
  connect_for(lines)
  simulate(only: [], () => send_at_once(lines))
}

// The same, but the network, the disk and the power may fail too.
fn race_with_faults(lines: [Text]) -> List<Text> {
  connect_for(lines)
  simulate(() => send_at_once(lines))
}

fn connect_for(lines: [Text]) {
  for i, line in lines {
    log_in("racer-{i}", if line.starts_with("SMS ") { "gateway" } else { "coordinator" })
  }
}

fn send_at_once(lines: [Text]) -> List<Text> {
  tasks.map_index(lines.size, i => send("racer-{i}", lines[i]))
}

fn enroll_achieng() {
  expect send("office", "ENROLL 0711000000 Achieng\nTRACK 0711000000 W1 SOAP NETS") == "OK\nOK"
}

// The line for a text that Achieng sent shortly before the scene, which starts in 2027-W09.
fn sms(minute: Int, text: Str) -> Text {
  "SMS 0711000000 2027-03-01T11:{minute.zero_pad(2)}:00+03:00 {text}"
}

// A1 left in W5, and only W8 has a report.
fn send_unconfirmed() {
  enroll_achieng()
  expect send("office", "SENT 0711000000 A1 W5 W6 SOAP 30") == "OK"
  expect send("gateway", sms(0, "W8 SOAP 0 1 12 0")).contains("SOAP saved")
}

// Returns the balance of each of Achieng's reports of a supply.
fn balances(connection: Str, supply: Str) -> List<Text> {
  history = send(connection, "HISTORY 0711000000 {supply}")
  pick(history.strip_suffix("END") else panic("the list didn't end"), ["balance"])
}

// ## Lines and connections

test "a worker is enrolled by phone number and name" {
  with_server(() => {
    expect send("office", "ENROLL 0712345678 Achieng Otieno") == "OK"
    expect send("office", "enroll +254712345678 Wanjirũ\r") == "OK"
    expect send("office", "ENROLL 12345 Achieng") == "ERR bad_phone"
    expect send("office", "ENROLL 0712345678") == "ERR bad_name"
    expect send("office", "ENROLL 0712345678 \u{1b}[2J") == "ERR bad_name"
    expect send("office", "ENROLL") == "ERR bad_arguments"
  })
}

test "a list has each worker's lines, and then END" {
  with_server(() => {
    expect send("office", "ROSTER") == "END"
    expect send("office", "ENROLL 0722000000 Baraka\nENROLL 0711000000 Achieng") == "OK\nOK"
    expect send("office", "ROSTER") == """
      +254711000000 supplies= name=Achieng
      +254722000000 supplies= name=Baraka
      END
      """
  })
}

test "a command that's rejected partway changes nothing" {
  with_server(() => {
    expect send("office", "ENROLL 0711000000 Achieng\nTRACK 0711000000 W1 SOAP") == "OK\nOK"
    expect send("office", "STOP 0711000000 SOAP NETS") == "ERR unknown_supply"
    expect send("office", "ROSTER") == "+254711000000 supplies=SOAP:2027-W01 name=Achieng\nEND"
  })
}

test "a text gets its reply, and one that isn't UTF-8 gets advice" {
  with_server(() => {
    enroll_achieng()
    expect send("gateway", sms(0, "W1 SOAP 9 1 5 0"))
      == "REPLY 2027-W01: SOAP saved, is at least 3 short."
    garbled = write_bytes("gateway", concat([sms(1, "W2 "), [0xff, 0xfe, '\n']]), 1s)
    expect garbled.bytes().starts_with("REPLY Nothing saved.") and not garbled.is_closed()
  })
}

test "a line that isn't a command closes the connection" {
  with_server(() => {
    line = each("HELLO", "", "LOGIN gateway gateway-token-for-tests")
    unknown = write_bytes("office", "{line}\nENROLL 0712345678 Achieng\n", 1s)
    expect unknown.bytes() == "ERR unknown_command\n" and unknown.is_closed()
  })
}

test "a line that's too long is skipped after a login, and closes the connection before one" {
  with_server(() => {
    long = "ENROLL 0712345678 {"a".repeat(5_000)}"
    expect send("office", "{long}\nENROLL 0712345678 Achieng") == "ERR too_long\nOK"

    reply = write_bytes("stranger", "{long}\n", 1s)
    expect reply.bytes() == "ERR too_long\n" and reply.is_closed()
  })
}

test "a line can have 4,096 bytes, and no more" {
  with_server(() => {
    expect send("office", "ROSTER".pad_end(4_096)) == "END"
    expect send("office", "ROSTER".pad_end(4_097)) == "ERR too_long"
  })
}

test "ten minutes of silence closes a connection" {
  with_server(() => {
    scenarios.wait(9m + 50s)
    expect send("office", "ROSTER") == "END"
    scenarios.wait(20s)
    expect write_bytes("gateway", "", 1s).is_closed()
    expect send("office", "ROSTER") == "END"
  })
}

test "a shutdown doesn't wait for an idle client" {
  with_server(() => {
    expect send("office", "ENROLL 0712345678 Achieng") == "OK"
    since = checkpoint()
    send_sigterm()
    expect since.exit_codes() == [0]
    expect checkpoint().at - since.at < 1000
  })
}

// ## Logins and tokens

test "a connection that doesn't begin with the right token is closed" {
  with_server(() => {
    first = each(
      "ENROLL 0712345678 Achieng",
      "LOGIN coordinator",
      "LOGIN admin coordinator-token-for-tests",
      "LOGON coordinator coordinator-token-for-tests",
      "LOGIN coordinator coordinator-token-for-test",
      "LOGIN coordinator COORDINATOR-TOKEN-FOR-TESTS",
      "LOGIN coordinator a-guess-at-the-token",
      "LOGIN coordinator gateway-token-for-tests",
      "LOGIN gateway coordinator-token-for-tests",
    )
    reply = write_bytes("stranger", "{first}\nENROLL 0712345678 Achieng\n", 1s)
    expect reply.bytes() == "ERR bad_login\n" and reply.is_closed()
  })
}

test "neither role can send the other's commands" {
  with_server(() => {
    expect send("office", sms(0, "W1 SOAP 1 1 1 0")) == "ERR forbidden"
    for line in [
      "ENROLL 0712345678 Achieng",
      "TRACK 0712345678 W1 SOAP",
      "STOP 0712345678 SOAP",
      "ENTER 0712345678 W1 SOAP 1 1 1 0",
      "CALLED 0712345678 SOAP W1",
      "ROSTER",
      "MISSING",
      "RESUPPLY",
      "CALLS",
      "HISTORY 0712345678 SOAP",
      "SENT 0712345678 A1 W1 W1 SOAP 1",
      "WRITEOFF 0712345678 A1 SOAP",
      "ARRIVED 0712345678 A1 SOAP W1",
      "DELIVERIES",
      "DELIVERIES 0712345678",
    ] {
      expect send("gateway", line) == "ERR forbidden"
    }
  })
}

test "a stranger's guesses don't lock out a coordinator" {
  with_server(() => {
    for i in 0..100 {
      expect send("guess-{i}", "LOGIN coordinator guess-{i}") == "ERR bad_login"
    }

    log_in("later", "coordinator")
  })
}

test "the server won't start if both roles have the same token" {
  with_server(() => {
    send_sigterm()
    since = checkpoint()
    start(["GATEWAY_TOKENS=sms:coordinator-token-for-tests"])
    expect since.exit_codes() == [2]
  })
}

type TokenForm = pairs | json | spaced_json | escaped_json

// Writes names and their tokens as the value of a variable.
fn TokenForm.write(self, owners: [(Text, Text)]) -> Text {
  members = owners.map(((name, token)) => "{json.quote(token)}:{json.quote(name)}")
  match self {
    :pairs => owners.map(((name, token)) => "{name}:{token}").join(",")
    :json => "\{{members.join(",")}}"
    :spaced_json => "\n \{ {members.join(", ")} } "
    :escaped_json => "\{{members.join(",").replace("#", `\u0023`)}}"
  }
}

test "the server runs exactly when every token has 16 bytes or more, however they're written" {
  role = each("gateway", "coordinator")
  form = each(TokenForm.all)
  size = each(17, 16, 15, 4, 1, 0)
  begins = each("#", "#:", "éé").repeat(size).first_bytes(size)
  token = "{begins}{"#".repeat(size - begins.size)}"

  var owners: List<(Text, Text)> = [("a", "first-good-token"), ("b", "other-good-token")]
  owners.insert(each(0..=2), ("a-name-of-over-16-bytes", token))

  variable = "{role.upper_ascii()}_TOKENS"
  scenarios.run(main, autostart: false, settings: settings, () => {
    since = checkpoint()
    start(["{variable}={form.write(owners)}"])
    expect scenarios.program_is_running() == (size >= 16)
    log = since.log_lines().join("\n")
    expect not ["#", "é", "good-token", "token-for-tests"].any(part => log.contains(part))

    if size >= 16 {
      expect send("desk", "LOGIN {role} {token}") == "OK"
    } else {
      expect since.exit_codes() == [2] and since.output() == ""
      expect log.contains(variable) and log.contains("at least 16 bytes")
    }
  })
}

// ## Data that an earlier build saved

// A build that enrolled any number wrote these. They have one worker, +2540712345678, and a report.
const old_files: [(Str, [u8])] = embed "../test/old_store/"

test "a worker who was saved under a number that can't exist keeps everything" {
  with_server(old_files, () => {
    phone = "+2540712345678"
    expect send("office", "HISTORY {phone} SOAP") == """
      {phone} SOAP 2026-W52 opening=unknown received=20 used=14 remaining=6 days_out=0 balance=unchecked oddity=none call=not_needed name=Old
      END
      """
    expect send("office", "ENROLL {phone} Wrong number") == "OK"
    expect send("office", "STOP {phone} SOAP") == "OK"
    expect send("office", "TRACK {phone} W1 NETS") == "OK"
    expect send("office", "ENTER {phone} W1 NETS 9 0 9 0").contains("NETS saved")
    expect send("gateway", "SMS {phone} 2027-03-01T08:00:00Z W2 NETS 0 1 5 0").contains("3 short")
    expect send("office", "CALLS").starts_with("{phone} NETS 2027-W02 ")
    expect send("office", "CALLED {phone} NETS W2").starts_with("OK")

    power_loss()
    restart()
    expect send("office", "ROSTER") == "{phone} supplies=NETS:2027-W01 name=Wrong number\nEND"
    expect send("office", "MISSING") == "{phone} NETS 2027-W03..2027-W08 name=Wrong number\nEND"
    expect send("office", "RESUPPLY").starts_with("{phone} NETS send=0 ")
  })
}

test "a delivery and its write-off survive a power failure, in data from before deliveries" {
  with_server(old_files, () => {
    phone = "+2540712345678"
    sent = "SENT {phone} A1 2026-W52 2026-W52 SOAP 30"
    expect send("office", "DELIVERIES") == "END"
    expect send("office", "{sent}\nWRITEOFF {phone} A1 SOAP") == "OK\nOK"

    power_loss()
    restart()
    expect send("office", sent) == "OK"
    expect send("office", "DELIVERIES {phone}") == """
      {phone} SOAP ref=A1 left=2026-W52 due=2026-W52 amount=30 arrived=20 written_off=10 state=done name=Old
      END
      """
  })
}

// A build from before ARRIVED wrote these. They have two deliveries, a write-off and a report.
const old_deliveries: [(Str, [u8])] = embed "../test/old_deliveries/"

test "deliveries that an earlier build saved still open, and can be ticked off" {
  with_server(old_deliveries, () => {
    expect send("office", "DELIVERIES 0711000000") == """
      +254711000000 SOAP ref=A1 left=2026-W49 due=2026-W50 amount=30 arrived=0 written_off=0 state=unconfirmed name=Achieng
      +254711000000 SOAP ref=B2 left=2026-W51 due=2026-W51 amount=9 arrived=4 written_off=5 state=done name=Achieng
      END
      """
    expect send("office", "ARRIVED 0711000000 A1 SOAP 2026-W50") == "OK"
    listed = send("office", "DELIVERIES 0711000000")
    expect listed.contains(" amount=30 arrived=30 written_off=0 state=done ")

    power_loss()
    restart()
    expect send("office", "DELIVERIES 0711000000") == listed
    expect send("office", "ARRIVED 0711000000 A1 SOAP 2026-W49") == "ERR already_arrived"
    expect send("office", "ARRIVED 0711000000 A1 SOAP 2026-W50") == "OK"
    expect send("office", "DELIVERIES 0711000000") == listed
  })
}

// ## Power failures, and faults in the disk and the network

test "reports, corrections and calls survive a power failure" {
  with_server(() => {
    enroll_achieng()
    for minute, text in ["W1 SOAP 9 0 9 0", "W2 SOAP 0 1 5 0", "FIX W1 SOAP 8 0 8 0"] {
      expect send("gateway", sms(minute, text)).contains("SOAP saved")
    }

    expect send("office", "CALLED 0711000000 SOAP W2").starts_with("OK")

    power_loss()
    start([])
    log_in("later", "coordinator")
    expect balances("later", "SOAP")
      == ["SOAP 2027-W01 balance=unchecked", "SOAP 2027-W02 balance=short:2"]
    expect send("later", "CALLS") == "END"
  })
}

test "a correction's exact time survives a restart, so an older one still can't undo it" {
  with_server(() => {
    enroll_achieng()
    second = "SMS 0711000000 2027-03-01T08:00:00"
    expect send("gateway", "{second}.000002Z FIX W1 SOAP 2 0 2 0").contains("SOAP saved")

    power_loss()
    restart()
    expect send("gateway", "{second}.000001Z FIX W1 SOAP 1 0 1 0").ends_with("are 2 0 2 0.")
    expect send("gateway", "{second}.000003Z FIX W1 SOAP 3 0 3 0").contains("SOAP saved")
  })
}

test "a text that can't be saved isn't confirmed, and can be sent again" {
  with_server(() => {
    enroll_achieng()
    set_disk_fault(:full)
    expect send("gateway", sms(0, "W1 SOAP 9 0 9 0")) == "ERR retry"
    expect balances("office", "SOAP").is_empty()

    set_disk_fault(:ok)
    expect send("gateway", sms(0, "W1 SOAP 9 0 9 0")).contains("SOAP saved")
  })
}

fn check_whole_or_not_at_all(with_faults: fn(fn() -> Text) -> Text) {
  with_server(() => {
    enroll_achieng()
    line = sms(0, "W1 SOAP 9 0 9 0, NETS 2 0 2 0")
    reply = with_faults(() => send("gateway", line))

    // A text that got no reply may still be on its way to the disk, so one list has to show both
    // supplies.
    log_in("later", "coordinator")
    listed = send("later", "RESUPPLY")
    saved = (listed.count(" as_of=2027-W01 "), listed.count(" as_of=never "))
    expect saved == (2, 0) or (saved == (0, 2) and not reply.starts_with("REPLY"))

    log_in("again", "gateway")
    expect send("again", line).count(" saved, ") == 2
    expect (balances("later", "SOAP").size, balances("later", "NETS").size) == (1, 1)
  })
}

test "whatever fails, a text is saved whole or not at all, and a confirmed one is kept" {
  check_whole_or_not_at_all(forward => simulate(() => forward()))
}

test "a text is saved whole if its connection is reset during a slow sync" {
  faults = "random_fault(step, 1), random_fault(step, 2), random_fault(step, 3), order(4009868480), dice(1016225161310)"
  check_whole_or_not_at_all(forward => simulate(replay: faults, () => forward()))
}

// The second copy writes nothing, so its "saved" rests on the first one's sync.
test "whatever fails, a text that arrives on two links is kept if either one confirms it" {
  with_server(() => {
    enroll_achieng()
    line = sms(0, "W1 SOAP 9 0 9 0")
    replies = race_with_faults([line, line])

    power_loss()
    restart()
    if replies.any(reply => reply.contains("SOAP saved")) {
      expect balances("office", "SOAP") == ["SOAP 2027-W01 balance=unchecked"]
    }
  })
}

test "whatever fails, a waybill is saved whole or not at all, and what's confirmed is kept" {
  with_server(() => {
    enroll_achieng()
    lines = ["SENT 0711000000 A1 W8 W9 SOAP 30 NETS 5", "WRITEOFF 0711000000 A1 NETS"]
    replies = simulate(() => lines.map(line => send("office", line)))

    power_loss()
    restart()
    listed = send("office", "DELIVERIES 0711000000")
    saved = listed.count(" ref=A1 ")
    expect saved == 2 or (saved == 0 and not replies.any(reply => reply.starts_with("OK")))
    if replies == ["OK", "OK"] { expect listed.contains(" written_off=5 ") }

    expect lines.map(line => send("office", line)) == ["OK", "OK"]
    expect send("office", "DELIVERIES 0711000000").count(" ref=A1 ") == 2
    expect send("office", "RESUPPLY").count(" on_way=30 ") == 1
  })
}

test "whatever fails, an ARRIVED that's confirmed on either of two links is kept" {
  with_server(() => {
    send_unconfirmed()
    line = "ARRIVED 0711000000 A1 SOAP W6"
    replies = race_with_faults([line, line])

    power_loss()
    restart()
    if replies.has("OK") { expect send("office", "DELIVERIES") == "END" }
    expect send("office", line) == "OK"
    expect send("office", "DELIVERIES 0711000000").contains(" arrived=30 written_off=0 state=done ")
  })
}

// ## Races over reports and the roster

test "of two different reports of a week that arrive at once, one is saved and one refused" {
  with_server(() => {
    enroll_achieng()
    replies = race([sms(0, "W1 SOAP 0 1 0 0"), sms(1, "W1 SOAP 0 1 1 0")])

    winner = replies.find_where(reply => reply.contains("SOAP saved")) else panic("none was saved")
    expect replies[1 - winner].contains("NOT saved: you already sent 0 1 {winner} 0.")
  })
}

test "when corrections and the following week arrive at once, the last correction opens it" {
  with_server(() => {
    enroll_achieng()
    _ = race([
      sms(0, "FIX W1 SOAP 7 0 7 0"),
      sms(1, "W2 SOAP 0 1 8 0"),
      sms(2, "FIX W1 SOAP 9 0 9 0"),
    ])

    expect balances("office", "SOAP")
      == ["SOAP 2027-W01 balance=unchecked", "SOAP 2027-W02 balance=ok"]
  })
}

test "when a coordinator and a worker correct two supplies at once, the later text has both" {
  with_server(() => {
    enroll_achieng()
    replies = race([
      sms(0, "FIX W1 SOAP 1 0 1 0, NETS 1 0 1 0"),
      "ENTER 0711000000 FIX W1 NETS 2 0 2 0, SOAP 2 0 2 0",
      "RESUPPLY",
    ])

    expect replies[0].count(" saved, ") == 2 or replies[0].count("figures are 2 0 2 0.") == 2
    expect replies[1].count(" saved, ") == 2
    expect ["unknown", "1", "2"].any(left => replies[2].count(" on_hand={left} ") == 2)
    expect send("office", "RESUPPLY").count(" on_hand=2 ") == 2
  })
}

test "when coordinators track a supply from different weeks at once, the earliest stands" {
  with_server(() => {
    expect send("office", "ENROLL 0711000000 Achieng") == "OK"
    replies = race(["W1", "W2", "W3"].map(week => "TRACK 0711000000 {week} SOAP"))

    expect replies[0] == "OK"
    expect send("office", "ROSTER") == "+254711000000 supplies=SOAP:2027-W01 name=Achieng\nEND"
  })
}

// ## Races over deliveries

test "of two different waybills with one ref that arrive at once, one is saved and one refused" {
  with_server(() => {
    enroll_achieng()
    supplies = ["SOAP", "NETS"]
    replies = race(supplies.map(supply => "SENT 0711000000 A1 W8 W9 {supply} 5"))

    winner = replies.find_where(reply => reply == "OK") else panic("none was saved")
    expect replies[1 - winner] == "ERR ref_used"
    listed = send("office", "DELIVERIES")
    expect listed.count(" ref=A1 ") == 1 and listed.contains(" {supplies[winner]} ")
  })
}

test "when two write-offs, a repeated SENT and a report arrive at once, nothing counts twice" {
  with_server(() => {
    enroll_achieng()
    sent = "SENT 0711000000 A1 W8 W8 SOAP 30"
    expect send("office", sent) == "OK"
    replies = race([
      "WRITEOFF 0711000000 A1 SOAP",
      "WRITEOFF 0711000000 A1 SOAP",
      sent,
      sms(0, "W8 SOAP 12 0 12 0"),
    ])

    expect replies[..3] == ["OK", "OK", "OK"] and replies[3].contains("SOAP saved")
    listed = send("office", "DELIVERIES 0711000000")
    expect listed.contains(" arrived=12 written_off=18 ")
      or listed.contains(" arrived=0 written_off=30 ")
  })
}

test "of two weeks for one delivery that arrive at once, one is saved and one refused" {
  with_server(() => {
    send_unconfirmed()
    lines = ["W6", "W7"].map(week => "ARRIVED 0711000000 A1 SOAP {week}")
    replies = race(lines)

    expect replies.sorted() == ["ERR already_arrived", "OK"]
    expect lines.map(line => send("office", line)) == replies
  })
}

test "when an ARRIVED, a write-off and that week's report arrive at once, nothing counts twice" {
  with_server(() => {
    send_unconfirmed()
    expect send("office", "SENT 0711000000 B2 W6 W7 SOAP 30") == "OK"
    replies = race([
      "ARRIVED 0711000000 A1 SOAP W6",
      "WRITEOFF 0711000000 A1 SOAP",
      sms(1, "W6 SOAP 30 0 30 0"),
    ])

    // B2 gets the units if the write-off came first.
    expect replies[..2] == ["OK", "OK"] and replies[2].contains("SOAP saved")
    listed = send("office", "DELIVERIES 0711000000")
    expect (listed.count(" arrived=30 "), listed.count(" arrived=0 ")) == (1, 1)
    expect not send("office", "DELIVERIES").contains(" ref=A1 ")
  })
}

test "of two deliveries that claim one report's receipts at once, one gets them for good" {
  with_server(() => {
    send_unconfirmed()
    expect send("office", "SENT 0711000000 B2 W6 W7 SOAP 30") == "OK"
    expect send("gateway", sms(1, "FIX W8 SOAP 59 1 70 0")).contains("SOAP saved")
    refs = ["A1", "B2"]
    lines = refs.map(ref => "ARRIVED 0711000000 {ref} SOAP W8")
    replies = race(lines)

    expect replies.sorted() == ["ERR bad_week", "OK"]
    loser = refs[if replies[0] == "OK" { 1 } else { 0 }]
    listed = send("office", "DELIVERIES")
    expect listed.lines().size == 2
    expect listed.contains(" ref={loser} ") and listed.contains(" arrived=29 ")

    power_loss()
    restart()
    expect lines.map(line => send("office", line)) == replies
    expect send("office", "DELIVERIES") == listed
  })
}

// ## Generated sessions

type FewSteps = List<Step> where it.size <= 8
type Period = Int where 3 <= it <= 20

test "the real server agrees with the model, and a crash loses nothing that it confirmed" (
  steps: FewSteps,
  lines_per_crash: Period,
) {
  set_time_limit(120s)
  script = sessions.script(steps)
  with_server(() => {
    for i, exchange in script {
      move_clock(exchange.at - Clock.now())
      connection = if exchange.role is :gateway { "gateway" } else { "office" }
      reply = send(connection, exchange.line).trim_suffix("END").trim_end()
      expect (exchange.line, reply) == (exchange.line, exchange.reply)

      if i % lines_per_crash == 0 {
        power_loss()
        restart()
      }
    }
  })
}
