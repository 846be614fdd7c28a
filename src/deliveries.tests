// Tests deliveries through the coordinator's commands. main.tests has their races and restarts.
import time
import ./fields { pick }
import ./village { Village, in_january }

// ## Helpers

// Sends each of these lines. A report has to be saved, and any other has to get OK.
fn Village.accept(edit self, lines: Str) {
  for line in lines.lines() {
    if line.is_blank() { continue }
    reply = @ask(line)
    if line.starts_with("ENTER ") {
      expect reply.contains(" saved, ")
    } else {
      expect (line, reply) == (line, "OK")
    }
  }
}

// Returns how each of Achieng's deliveries stands, or each one in another list.
fn Village.deliveries(edit self, list: Str = "DELIVERIES 0712345678") -> List<Text> {
  pick(@ask(list), ["ref", "arrived", "written_off", "state"])
}

// Returns the figures in Achieng's line of RESUPPLY that deliveries can change.
fn Village.outlook(edit self, supply: Str = "SOAP") -> Text {
  list = @ask("RESUPPLY")
  hers = list.lines().filter(line => line.starts_with("+254712345678 {supply} "))
  pick(hers.join("\n"), ["send", "on_way", "expected"]).join("\n")
}

const every_list: [Str] = [
  "RESUPPLY",
  "DELIVERIES",
  "DELIVERIES 0712345678",
  "CALLS",
  "MISSING",
  "ROSTER",
  "HISTORY 0712345678 SOAP",
]

// Returns whole lists, for a test to compare before and after.
fn Village.lists(edit self, lines: [Str] = every_list) -> List<Text> {
  replies = lines.map(line => @ask(line))
  expect not replies.any(reply => reply.starts_with("ERR"))
  replies
}

// It's 2027-W01, and Achieng's latest report is of 2026-W50. Nothing has been sent to her.
fn with_two_reports() -> Village {
  var here = in_january("0712345678", "Achieng")
  here.accept("""
    TRACK 0712345678 2026-W47 NETS
    ENTER 0712345678 2026-W49 SOAP 54 14 40 0
    ENTER 0712345678 2026-W50 SOAP 0 14 26 0
    """)
  here
}

// ## SENT

test "a SENT with a mistake is told why, and doesn't use up its ref" {
  var here = with_two_reports()
  (rest, reason) = each(
    ("2027-W02 2027-W02 SOAP 1", "bad_week"),
    ("2026-W53 2026-W52 SOAP 1", "bad_week"),
    ("2026-W53 2027-W13 SOAP 1", "bad_week"),
    ("today 2026-W53 SOAP 1", "bad_week"),
    ("2026-W53 soon SOAP 1", "bad_week"),
    ("2026-W53 2026-W53 SOAP 0", "bad_amount"),
    ("2026-W53 2026-W53 SOAP 1000001", "bad_amount"),
    ("2026-W53 2026-W53 SOAP 99999999999999999999", "bad_amount"),
    ("2026-W53 2026-W53 SOAP -1", "bad_amount"),
    ("2026-W53 2026-W53 SOAP 1,000", "bad_amount"),
    ("2026-W53 2026-W53 SOAP 1 SOAP 2", "bad_arguments"),
    ("2026-W53 2026-W53 SOAP 1 NETS 1 soap 1", "bad_arguments"),
    ("2026-W53 2026-W53 SOAP 1 NETS", "bad_arguments"),
    ("2026-W53 2026-W53 SOAP", "bad_arguments"),
    ("2026-W53 2026-W53", "bad_arguments"),
    ("2026-W53 2026-W53 5KG 1", "bad_supply"),
    ("2026-W53 2026-W53 SOAP 1 ZINC 2", "unknown_supply"),
  )
  expect here.ask("SENT 0712345678 D4 {rest}") == "ERR {reason}"
  expect here.ask("SENT 0712345678 D4 2026-W51 2026-W51 NETS 7") == "OK"
}

test "a SENT names a worker who's enrolled" {
  var here = with_two_reports()
  expect here.ask("SENT 0722000000 A1 W53 W53 SOAP 1") == "ERR unknown_worker"
  expect here.ask("SENT 12345 A1 W53 W53 SOAP 1") == "ERR bad_phone"
}

test "a ref has 1 to 20 letters, digits and hyphens" {
  var here = with_two_reports()
  for ref in ["7", "-", "wb-2027-001", "a".repeat(20)] {
    expect here.ask("SENT 0712345678 {ref} W53 W53 SOAP 1") == "OK"
  }

  for ref in ["D/4", "D_4", "É4", "a".repeat(21)] {
    expect here.ask("SENT 0712345678 {ref} W53 W53 SOAP 1") == "ERR bad_ref"
  }
}

test "a delivery can leave this week, take twelve, and carry a million of a stopped supply" {
  var here = with_two_reports()
  here.accept("STOP 0712345678 NETS")
  expect here.ask("SENT 0712345678 A1 2027-W01 2027-W13 NETS 1000000") == "OK"
}

test "a delivery can't leave next week until Monday, in Kenya" {
  var here = with_two_reports()
  here.now = time.parse("2027-01-10T23:59:58+03:00") else panic("not a time")
  expect here.ask("SENT 0712345678 A1 W2 W2 SOAP 1") == "ERR bad_week"
  expect here.ask("SENT 0712345678 A1 W2 W2 SOAP 1") == "OK"
}

test "a ref can be repeated in any order and case, and can't be used for anything else" {
  var here = with_two_reports()
  here.accept("TRACK 0712345678 W1 GLOVES")
  expect here.ask("SENT 0712345678 a1 2026-W51 2026-W52 SOAP 30 NETS 5") == "OK"
  other = each(
    "W51 W52 SOAP 30",
    "W51 W52 GLOVES 1",
    "W51 W52 SOAP 30 NETS 5 GLOVES 1",
    "W51 W52 SOAP 30 GLOVES 5",
    "W51 W52 SOAP 5 NETS 30",
    "W50 W52 SOAP 30 NETS 5",
    "W51 W53 SOAP 30 NETS 5",
  )
  expect here.ask("SENT 0712345678 A1 {other}") == "ERR ref_used"
  expect here.ask("SENT 0712345678 A1 W51 W52 ZINC 1") == "ERR unknown_supply"
  expect here.ask("SENT 0712345678 A1 2026-W51 2026-W52 nets 5 soap 30") == "OK"

  // Neither a longer ref nor another worker's is the same one.
  expect here.ask("SENT 0712345678 A10 {other}") == "OK"
  here.accept("ENROLL 0722000000 Baraka")
  here.accept("TRACK 0722000000 W1 SOAP NETS GLOVES")
  expect here.ask("SENT 0722000000 A1 {other}") == "OK"
}

test "a repeat or a rejected line changes no list" {
  var here = with_two_reports()
  here.accept("""
    SENT 0712345678 a1 2026-W51 2026-W52 SOAP 30 NETS 5
    SENT 0712345678 B2 2026-W52 2026-W53 SOAP 20
    SENT 0712345678 C3 2026-W53 2027-W02 SOAP 10
    """)
  before = here.lists()
  for (line, reply) in [
    ("SENT 0712345678 A1 2026-W51 2026-W52 nets 5 soap 30", "OK"),
    ("SENT 0712345678 A1 2026-W51 2026-W52 SOAP 30", "ERR ref_used"),
    ("SENT 0712345678 D4 2027-W02 2027-W02 SOAP 1", "ERR bad_week"),
    ("SENT 0712345678 D4 2026-W53 2026-W52 SOAP 1", "ERR bad_week"),
    ("SENT 0712345678 D4 2026-W53 2027-W13 SOAP 1", "ERR bad_week"),
    ("SENT 0712345678 D4 2026-W53 2026-W53 SOAP 0", "ERR bad_amount"),
    ("SENT 0712345678 D4 2026-W53 2026-W53 SOAP 1 SOAP 2", "ERR bad_arguments"),
    ("SENT 0712345678 D4 2026-W53 2026-W53 SOAP 1 ZINC 2", "ERR unknown_supply"),
    ("SENT 0712345678 D/4 2026-W53 2026-W53 SOAP 1", "ERR bad_ref"),
    ("WRITEOFF 0712345678 B2 NETS", "ERR no_delivery"),
  ] {
    expect here.ask(line) == reply
    expect here.lists() == before
  }
}

// Without its year, a week means another one after six months.
test "a SENT that arrives again changes nothing, however late it is" {
  var here = with_two_reports()
  expect here.ask("SENT 0712345678 A1 W51 W52 SOAP 30 NETS 5") == "OK"
  expect here.ask("WRITEOFF 0712345678 A1 SOAP") == "OK"
  before = here.ask("DELIVERIES 0712345678")

  (days, reply) =
    each((0, "OK"), (250, "ERR bad_week"), (365, "ERR ref_used"), (3650, "ERR ref_used"))
  here.now += 24h * days
  expect here.ask("SENT 0712345678 A1 W51 W52 SOAP 30 NETS 5") == reply
  expect here.ask("SENT 0712345678 A1 2026-W51 2026-W52 SOAP 30 NETS 5") == "OK"
  expect here.ask("DELIVERIES 0712345678") == before
}

// ## Arrivals from reports, and DELIVERIES

test "the list has what's outstanding, and one worker's has all of theirs" {
  var here = with_two_reports()
  here.accept("SENT 0712345678 z9 W49 W49 SOAP 50")
  here.accept("SENT 0712345678 B2 W48 W50 SOAP 9")
  here.accept("SENT 0712345678 A1 W50 W50 SOAP 3 NETS 5")
  here.accept("STOP 0712345678 NETS")
  lines = [
    "+254712345678 NETS ref=A1 left=2026-W50 due=2026-W50 amount=5 arrived=0 written_off=0 state=on_way name=Achieng",
    "+254712345678 SOAP ref=Z9 left=2026-W49 due=2026-W49 amount=50 arrived=50 written_off=0 state=done name=Achieng",
    "+254712345678 SOAP ref=A1 left=2026-W50 due=2026-W50 amount=3 arrived=0 written_off=0 state=short name=Achieng",
    "+254712345678 SOAP ref=B2 left=2026-W48 due=2026-W50 amount=9 arrived=4 written_off=0 state=unconfirmed name=Achieng",
  ]
  expect here.ask("DELIVERIES 0712345678") == lines.join("\n")
  expect here.ask("DELIVERIES") == [lines[0], lines[2], lines[3]].join("\n")
}

test "a list of one worker's deliveries names a worker who's enrolled" {
  var here = with_two_reports()
  expect here.ask("DELIVERIES 0712345678") == ""
  expect here.ask("DELIVERIES 0722000000") == "ERR unknown_worker"
  expect here.ask("DELIVERIES SOAP") == "ERR bad_phone"
  expect here.ask("DELIVERIES 0712345678 SOAP") == "ERR bad_arguments"
}

test "a flagged report fills a delivery too" {
  var here = with_two_reports()
  here.accept("SENT 0712345678 A1 W51 W51 SOAP 30")
  expect here.ask("ENTER 0712345678 W51 SOAP 30 14 2 0").contains("is 40 short")
  expect here.ask("DELIVERIES") == ""
}

test "a delivery that didn't come is short, and isn't counted as stock" {
  var here = with_two_reports()
  here.accept("""
    SENT 0712345678 B2 2026-W52 2026-W53 SOAP 20
    SENT 0712345678 a1 2026-W51 2026-W52 SOAP 30 NETS 5
    SENT 0712345678 C3 2026-W53 2027-W02 SOAP 10
    ENTER 0712345678 2026-W51 SOAP 0 14 12 0
    ENTER 0712345678 2026-W52 SOAP 0 12 0 1
    """)
  expect here.deliveries("DELIVERIES").has("SOAP ref=A1 arrived=0 written_off=0 state=short")
  expect here.outlook() == "SOAP send=40 on_way=30 expected=16"

  expect here.ask("ENTER 0712345678 2026-W53 SOAP 25 14 11 0")
    == "REPLY 2026-W53: SOAP saved, adds up."
  expect here.deliveries().has("SOAP ref=B2 arrived=20 written_off=0 state=done")
  expect here.ask("DELIVERIES")
    .lines()
    .has(
      "+254712345678 SOAP ref=A1 left=2026-W51 due=2026-W52 amount=30 arrived=5 written_off=0 state=short name=Achieng"
    )
  expect here.outlook() == "SOAP send=35 on_way=10 expected=21"
  expect here.ask("CALLS") == ""
}

// Of the 25 bars that came in 2026-W53, B2 has 20 and A1 has 5. C3 is on its way, and so are the
// nets, which have no report.
fn with_a_short_delivery() -> Village {
  var here = in_january("0712345678", "Achieng")
  here.accept("""
    TRACK 0712345678 2026-W47 NETS
    SENT 0712345678 A1 2026-W51 2026-W52 SOAP 30 NETS 5
    SENT 0712345678 B2 2026-W52 2026-W53 SOAP 20
    SENT 0712345678 C3 2026-W53 2027-W02 SOAP 10
    ENTER 0712345678 2026-W49 SOAP 54 14 40 0
    ENTER 0712345678 2026-W50 SOAP 0 14 26 0
    ENTER 0712345678 2026-W51 SOAP 0 14 12 0
    ENTER 0712345678 2026-W52 SOAP 0 12 0 1
    ENTER 0712345678 2026-W53 SOAP 25 14 11 0
    """)
  here
}

test "arrivals follow a correction, and follow it back" {
  var here = with_a_short_delivery()
  before = here.lists()
  here.accept("ENTER 0712345678 FIX 2026-W53 SOAP 54 14 40 0")
  expect here.deliveries()[1..] == [
    "SOAP ref=A1 arrived=30 written_off=0 state=done",
    "SOAP ref=B2 arrived=20 written_off=0 state=done",
    "SOAP ref=C3 arrived=4 written_off=0 state=on_way",
  ]
  expect here.outlook() == "SOAP send=10 on_way=6 expected=46"
  here.accept("ENTER 0712345678 FIX 2026-W53 SOAP 25 14 11 0")
  expect here.lists() == before
}

test "a delivery that may have come in an unreported week is unconfirmed, until that's reported" {
  var here = with_a_short_delivery()
  here.accept("WRITEOFF 0712345678 A1 SOAP")  // The nets on that waybill are still outstanding.
  here.accept("ENTER 0712345678 2026-W53 NETS 0 1 3 0")
  unconfirmed = "NETS ref=A1 arrived=0 written_off=0 state=unconfirmed"
  expect here.deliveries("DELIVERIES").has(unconfirmed)
  expect here.outlook("NETS") == "NETS send=1 on_way=0 expected=3"
  here.accept("STOP 0712345678 NETS")
  expect here.deliveries("DELIVERIES").has(unconfirmed)

  here.accept("TRACK 0712345678 2026-W49 NETS")
  here.accept("ENTER 0712345678 2026-W52 NETS 5 1 4 0")
  expect here.deliveries().has("NETS ref=A1 arrived=5 written_off=0 state=done")
}

test "a stopped supply's last delivery stays on its way, until the supply is tracked again" {
  var here = in_january("0712345678", "Achieng")
  here.accept("""
    ENTER 0712345678 2026-W51 SOAP 0 14 40 0
    SENT 0712345678 A1 2026-W51 2026-W52 SOAP 30
    STOP 0712345678 SOAP
    """)
  report = "ENTER 0712345678 2026-W52 SOAP 30 14 56 0"
  expect here.ask(report) == "REPLY 2026-W52: SOAP NOT saved: it is not on your list."
  expect here.ask("SMS 0712345678 2026-12-28T08:00:00+03:00 W52 SOAP 30 14 56 8", :gateway)
    == "REPLY Nothing saved. The last number for SOAP is days without stock, from 0 to 7."
  expect here.ask("ARRIVED 0712345678 A1 SOAP 2026-W52") == "ERR bad_week"
  expect here.deliveries() == ["SOAP ref=A1 arrived=0 written_off=0 state=on_way"]

  here.accept("TRACK 0712345678 2026-W47 SOAP")
  expect here.ask(report) == "REPLY 2026-W52: SOAP saved, adds up."
  expect here.deliveries() == ["SOAP ref=A1 arrived=30 written_off=0 state=done"]
}

// ## What's on its way, in RESUPPLY

test "what's on its way lowers a resupply" {
  var here = with_two_reports()
  expect here.ask("RESUPPLY").ends_with(
    "\n+254712345678 SOAP send=56 per_week=14.0 stocked_days=14 on_hand=26 as_of=2026-W50 on_way=0 expected=0 calls=0 name=Achieng"
  )
  here.accept("SENT 0712345678 B2 2026-W52 2026-W53 SOAP 20")
  expect here.outlook() == "SOAP send=50 on_way=20 expected=6"

  here.accept("SENT 0712345678 a1 2026-W51 2026-W52 SOAP 30 NETS 5")
  here.accept("SENT 0712345678 C3 2026-W53 2027-W02 SOAP 10")
  expect here.outlook() == "SOAP send=12 on_way=60 expected=44"
  expect here.ask("RESUPPLY").starts_with(
    "+254712345678 NETS send=unknown per_week=unknown stocked_days=0 on_hand=unknown as_of=never on_way=5 expected=unknown calls=0 name=Achieng\n"
  )
  expect here.deliveries("DELIVERIES") == [
    "NETS ref=A1 arrived=0 written_off=0 state=on_way",
    "SOAP ref=A1 arrived=0 written_off=0 state=on_way",
    "SOAP ref=B2 arrived=0 written_off=0 state=on_way",
    "SOAP ref=C3 arrived=0 written_off=0 state=on_way",
  ]
}

test "a worker who stops reporting is sent more as the weeks end" {
  var here = with_two_reports()
  here.accept("SENT 0712345678 A1 W1 W2 SOAP 50")
  here.now = time.parse("2027-01-17T23:59:58+03:00") else panic("not a time")
  expect here.outlook() == "SOAP send=6 on_way=50 expected=50"
  expect here.outlook() == "SOAP send=20 on_way=50 expected=36"
  here.now += 24h * 21
  expect here.outlook() == "SOAP send=56 on_way=50 expected=0"
}

test "a report on Sunday has nothing taken off, and settles what was due that week" {
  var here = with_two_reports()
  here.accept("SENT 0712345678 A1 W1 W1 SOAP 50")
  here.accept("SENT 0712345678 B2 W1 W2 SOAP 7")
  here.now += 24h * 3
  here.accept("ENTER 0712345678 W1 SOAP 0 14 20 0")
  expect here.outlook() == "SOAP send=29 on_way=7 expected=27"
}

test "a week's demand is taken off unrounded" {
  var here = with_a_short_delivery()  // Achieng's A1 has nothing to do with Baraka's.
  here.accept("""
    ENROLL 0722000000 Baraka
    TRACK 0722000000 2026-W51 GLOVES
    ENTER 0722000000 2026-W51 GLOVES 40 10 30 1
    """)
  expect here.ask("RESUPPLY").ends_with(
    "\n+254722000000 GLOVES send=41 per_week=11.7 stocked_days=6 on_hand=30 as_of=2026-W51 on_way=0 expected=6 calls=0 name=Baraka"
  )
  here.accept("SENT 0722000000 A1 2027-W01 2027-W13 GLOVES 1")
  expect here.ask("RESUPPLY 6").ends_with(
    "\n+254722000000 GLOVES send=63 per_week=11.7 stocked_days=6 on_hand=30 as_of=2026-W51 on_way=1 expected=7 calls=0 name=Baraka"
  )
}

test "more can be on its way than a report could count" {
  var here = with_two_reports()
  for due in ["W53", "W1", "W2"] {
    here.accept("SENT 0712345678 A-{due} W53 {due} SOAP 1000000")
  }

  expect here.outlook() == "SOAP send=0 on_way=3000000 expected=2999986"
}

test "a report from two thousand years ago still gives a resupply" {
  var here = with_two_reports()
  here.accept("TRACK 0712345678 0026-W01 NETS")
  here.accept("ENTER 0712345678 0026-W01 NETS 0 1000000 1000000 6")
  here.accept("SENT 0712345678 A1 0026-W02 0026-W03 NETS 1000000")
  expect here.outlook("NETS") == "NETS send=28000000 on_way=1000000 expected=0"
}

// ## WRITEOFF

test "a WRITEOFF with a mistake is told why" {
  var here = with_two_reports()
  here.accept("SENT 0712345678 A10 W51 W52 SOAP 30")
  (rest, reason) = each(
    ("0722000000 A10 SOAP", "unknown_worker"),
    ("0712345678 A1 SOAP", "no_delivery"),
    ("0712345678 A10 NETS", "no_delivery"),
    ("0712345678 A10 ZINC", "no_delivery"),
    ("0712345678 A/10 SOAP", "bad_ref"),
    ("0712345678 A10 5KG", "bad_supply"),
    ("0712345678 A10", "bad_arguments"),
    ("0712345678 A10 SOAP NETS", "bad_arguments"),
  )
  expect here.ask("WRITEOFF {rest}") == "ERR {reason}"
}

test "a write-off takes a delivery off the list, and no repeat changes that" {
  var here = with_a_short_delivery()
  expect here.ask("WRITEOFF 0712345678 A1 SOAP") == "OK"
  expect here.deliveries().has("SOAP ref=A1 arrived=5 written_off=25 state=done")
  expect here.deliveries("DELIVERIES") == [
    "NETS ref=A1 arrived=0 written_off=0 state=on_way",
    "SOAP ref=C3 arrived=0 written_off=0 state=on_way",
  ]
  expect here.outlook() == "SOAP send=35 on_way=10 expected=21"

  before = here.lists()
  expect here.ask("WRITEOFF 0712345678 A1 SOAP") == "OK"
  expect here.ask("SENT 0712345678 a1 2026-W51 2026-W52 SOAP 30 NETS 5") == "OK"
  expect here.lists() == before
}

test "a write-off stands through corrections" {
  var here = with_a_short_delivery()
  here.accept("""
    WRITEOFF 0712345678 A1 SOAP
    ENTER 0712345678 FIX 2026-W53 SOAP 54 14 40 0
    SENT 0712345678 D4 2027-W01 2027-W01 SOAP 8
    """)
  expect here.deliveries()[1..] == [
    "SOAP ref=A1 arrived=5 written_off=25 state=done",
    "SOAP ref=B2 arrived=20 written_off=0 state=done",
    "SOAP ref=D4 arrived=0 written_off=0 state=on_way",
    "SOAP ref=C3 arrived=10 written_off=0 state=done",
  ]
  expect here.outlook() == "SOAP send=8 on_way=8 expected=48"

  here.accept("ENTER 0712345678 FIX 2026-W53 SOAP 22 14 8 0")
  expect here.deliveries("DELIVERIES").has("SOAP ref=A1 arrived=2 written_off=25 state=short")
  expect here.outlook() == "SOAP send=30 on_way=18 expected=26"
}

test "a write-off is for good, and a second one adds what a correction took back" {
  var here = with_two_reports()
  here.accept("SENT 0712345678 A1 W51 W51 SOAP 30")
  here.accept("ENTER 0712345678 W51 SOAP 20 14 32 0")
  expect here.ask("writeoff 0712345678 a1 soap") == "OK"
  here.accept("ENTER 0712345678 FIX W51 SOAP 30 14 42 0")
  expect here.ask("DELIVERIES 0712345678").contains(" arrived=20 written_off=10 state=done ")

  here.accept("ENTER 0712345678 FIX W51 SOAP 5 14 17 0")
  expect here.ask("DELIVERIES").contains(" arrived=5 written_off=10 state=short ")
  expect here.ask("WRITEOFF 0712345678 A1 SOAP") == "OK"
  expect here.ask("DELIVERIES 0712345678").contains(" arrived=5 written_off=25 state=done ")
}

test "a delivery that turns up after its write-off fills the next one, and hides that one's loss" {
  var here = in_january("0712345678", "Achieng")
  here.accept("""
    SENT 0712345678 A1 2026-W49 2026-W50 SOAP 30
    ENTER 0712345678 2026-W49 SOAP 0 14 40 0
    ENTER 0712345678 2026-W50 SOAP 0 14 26 0
    WRITEOFF 0712345678 A1 SOAP
    SENT 0712345678 B2 2026-W51 2026-W52 SOAP 30
    ENTER 0712345678 2026-W51 SOAP 30 14 42 0
    ENTER 0712345678 2026-W52 SOAP 0 14 28 0
    """)
  expect here.deliveries() == [
    "SOAP ref=A1 arrived=0 written_off=30 state=done",
    "SOAP ref=B2 arrived=30 written_off=0 state=done",
  ]
}

// ## ARRIVED, for a week with no report

// Achieng hasn't reported 2026-W48 or 2026-W52. Baraka has the same refs, and a D4, so that a test
// would notice if the two were mixed up.
fn with_skipped_weeks() -> Village {
  var here = in_january("0712345678", "Achieng")
  here.accept("""
    TRACK 0712345678 2026-W47 NETS
    SENT 0712345678 A1 2026-W47 2026-W48 SOAP 30 NETS 5
    SENT 0712345678 B2 2026-W48 2026-W49 SOAP 20
    SENT 0712345678 C3 2026-W51 2027-W01 SOAP 25
    ENTER 0712345678 2026-W47 SOAP 0 14 26 0
    ENTER 0712345678 2026-W49 SOAP 0 14 28 0
    ENTER 0712345678 2026-W50 SOAP 20 14 34 0
    ENTER 0712345678 2026-W51 SOAP 0 14 20 0
    ENTER 0712345678 2026-W53 SOAP 0 14 17 0

    ENROLL 0722000000 Baraka
    TRACK 0722000000 2026-W49 SOAP NETS
    SENT 0722000000 A1 2026-W51 2026-W52 SOAP 30 NETS 5
    SENT 0722000000 B2 2026-W52 2026-W53 SOAP 20
    SENT 0722000000 C3 2026-W53 2027-W02 SOAP 10
    SENT 0722000000 D4 2027-W01 2027-W01 SOAP 8
    ENTER 0722000000 2026-W52 SOAP 0 12 0 1
    ENTER 0722000000 2026-W53 SOAP 25 14 11 0
    WRITEOFF 0722000000 A1 SOAP
    """)
  here
}

test "a delivery from a skipped week takes a later one's units, and both are unconfirmed" {
  var here = with_skipped_weeks()
  expect here.deliveries() == [
    "NETS ref=A1 arrived=0 written_off=0 state=on_way",
    "SOAP ref=A1 arrived=20 written_off=0 state=unconfirmed",
    "SOAP ref=B2 arrived=0 written_off=0 state=unconfirmed",
    "SOAP ref=C3 arrived=0 written_off=0 state=on_way",
  ]
  expect here.outlook() == "SOAP send=14 on_way=25 expected=42"
}

test "an ARRIVED with a mistake is told why, and changes no list" {
  var here = with_skipped_weeks()
  before = here.lists()
  for (rest, reason) in [
    ("0712345678 A1 SOAP 2026-W49", "bad_week"),
    ("0712345678 C3 SOAP 2026-W48", "bad_week"),
    ("0712345678 C3 SOAP 2027-W01", "bad_week"),
    ("0712345678 C3 SOAP 2026-W53", "bad_week"),
    ("0712345678 A1 SOAP 2026-W46", "bad_week"),
    ("0712345678 A1 NETS 2026-W48", "bad_week"),
    ("0712345678 Z9 SOAP soon", "bad_week"),
    ("0712345678 B2 NETS 2026-W48", "no_delivery"),
    ("0712345678 A1 ZINC 2026-W48", "no_delivery"),
    ("0712345678 D4 SOAP 2026-W48", "no_delivery"),
    ("0712345678 A/1 SOAP 2026-W48", "bad_ref"),
    ("0712345678 A1 5KG 2026-W48", "bad_supply"),
    ("0712345678 A1 SOAP", "bad_arguments"),
    ("0712345678 A1 SOAP 2026-W48 NETS", "bad_arguments"),
    ("0799999999 A1 SOAP 2026-W48", "unknown_worker"),
  ] {
    expect (rest, here.ask("ARRIVED {rest}")) == (rest, "ERR {reason}")
    expect here.lists() == before
  }
}

test "a delivery that's ticked off is done, and later receipts go to the next" {
  var here = with_skipped_weeks()
  unaffected = ["RESUPPLY", "MISSING", "CALLS", "HISTORY 0712345678 SOAP", "DELIVERIES 0722000000"]
  before = here.lists(unaffected)
  expect here.ask("ARRIVED 0712345678 a1 soap W48") == "OK"
  expect here.ask("DELIVERIES 0712345678")
    .lines()
    .has(
      "+254712345678 SOAP ref=A1 left=2026-W47 due=2026-W48 amount=30 arrived=30 written_off=0 state=done name=Achieng"
    )
  expect here.deliveries().has("SOAP ref=B2 arrived=20 written_off=0 state=done")
  expect here.ask("DELIVERIES").lines().filter(line => line.ends_with("Achieng")) == [
    "+254712345678 NETS ref=A1 left=2026-W47 due=2026-W48 amount=5 arrived=0 written_off=0 state=on_way name=Achieng",
    "+254712345678 SOAP ref=C3 left=2026-W51 due=2027-W01 amount=25 arrived=0 written_off=0 state=on_way name=Achieng",
  ]
  expect here.lists(unaffected) == before
}

// This ticks off A1 and C3, one in each of the weeks that were skipped.
const two_ticks = """
  ARRIVED 0712345678 A1 SOAP 2026-W48
  ARRIVED 0712345678 C3 SOAP 2026-W52
  """

test "a delivery that came early is no longer on its way" {
  var here = with_skipped_weeks()
  here.accept(two_ticks)
  expect here.deliveries().has("SOAP ref=C3 arrived=25 written_off=0 state=done")
  expect here.outlook() == "SOAP send=39 on_way=0 expected=17"
}

test "no repeat, write-off or other week changes a delivery that's ticked off" {
  var here = with_skipped_weeks()
  here.accept(two_ticks)
  before = here.lists()
  for (line, reply) in [
    ("ARRIVED 0712345678 A1 SOAP 2026-W48", "OK"),
    ("WRITEOFF 0712345678 A1 SOAP", "OK"),
    ("SENT 0712345678 A1 2026-W47 2026-W48 SOAP 30 NETS 5", "OK"),
    ("ARRIVED 0712345678 A1 SOAP 2026-W52", "ERR already_arrived"),
    ("ARRIVED 0712345678 A1 SOAP 2026-W49", "ERR already_arrived"),
    ("ARRIVED 0712345678 A1 SOAP soon", "ERR bad_week"),
  ] {
    expect here.ask(line) == reply
    expect here.lists() == before
  }
}

test "an ARRIVED that comes again changes nothing, however late it is" {
  var here = with_skipped_weeks()
  here.accept(two_ticks)
  before = here.ask("DELIVERIES 0712345678")
  here.now += 24h * 365
  expect here.ask("ARRIVED 0712345678 A1 SOAP 2026-W48") == "OK"
  expect here.ask("ARRIVED 0712345678 A1 SOAP W48") == "ERR already_arrived"
  expect here.ask("DELIVERIES 0712345678") == before
}

test "what's written off stays so when its delivery is ticked off" {
  var here = with_skipped_weeks()
  here.accept(two_ticks)
  here.accept("""
    SENT 0712345678 D4 2026-W52 2026-W52 SOAP 10
    WRITEOFF 0712345678 D4 SOAP
    ARRIVED 0712345678 D4 SOAP 2026-W52
    """)
  expect here.deliveries().has("SOAP ref=D4 arrived=0 written_off=10 state=done")
}

test "a delivery that's ticked off stays done when an earlier week is corrected" {
  var here = with_skipped_weeks()
  here.accept(two_ticks)
  here.accept("ENTER 0712345678 2026-W47 NETS 2 1 1 0")
  here.accept("ENTER 0712345678 2026-W49 NETS 0 1 2 0")
  expect here.deliveries()[0] == "NETS ref=A1 arrived=2 written_off=0 state=unconfirmed"

  here.accept("ARRIVED 0712345678 A1 NETS 2026-W48")
  expect here.deliveries()[0] == "NETS ref=A1 arrived=5 written_off=0 state=done"
  here.accept("ENTER 0712345678 FIX 2026-W47 NETS 0 1 1 0")
  expect here.deliveries()[0] == "NETS ref=A1 arrived=5 written_off=0 state=done"
}

test "a late report of a week that was ticked off doesn't fill a second delivery with the same units" {
  var here = with_skipped_weeks()
  here.accept(two_ticks)
  here.accept("ENTER 0712345678 FIX 2026-W50 SOAP 0 14 14 0")
  (received, rest) = each((0, 0), (12, 0), (30, 0), (35, 5))
  here.accept("ENTER 0712345678 2026-W48 SOAP {received} 14 42 0")
  expect here.ask("ARRIVED 0712345678 A1 SOAP 2026-W48") == "OK"
  expect here.deliveries()[1..3] == [
    "SOAP ref=A1 arrived=30 written_off=0 state=done",
    "SOAP ref=B2 arrived={rest} written_off=0 state=short",
  ]
}

test "a stopped supply can be ticked off, in a week before its first" {
  var here = with_skipped_weeks()
  here.accept("SENT 0712345678 D4 2026-W45 2026-W45 SOAP 10")
  here.accept("STOP 0712345678 SOAP")
  expect here.ask("ARRIVED 0712345678 D4 SOAP 2026-W45") == "OK"
  expect here.deliveries().has("SOAP ref=D4 arrived=10 written_off=0 state=done")
}

// ## ARRIVED, for a week that has a report

// A1 was lost, and B2 came early, in 2026-W53.
fn with_a_loss_hidden() -> Village {
  var here = in_january("0712345678", "Achieng")
  here.accept("""
    SENT 0712345678 A1 2026-W51 2026-W52 SOAP 50
    SENT 0712345678 B2 2026-W53 2027-W02 SOAP 50
    ENTER 0712345678 2026-W51 SOAP 0 14 28 0
    ENTER 0712345678 2026-W52 SOAP 0 14 14 0
    ENTER 0712345678 2026-W53 SOAP 50 14 50 0
    """)
  here
}

test "a delivery that came early is given its own receipts, which shows that another was lost" {
  var here = with_a_loss_hidden()
  history = here.ask("HISTORY 0712345678 SOAP")
  expect here.ask("RESUPPLY 6")
    == "+254712345678 SOAP send=0 per_week=14.0 stocked_days=21 on_hand=50 as_of=2026-W53 on_way=50 expected=100 calls=0 name=Achieng"

  expect here.ask("ARRIVED 0712345678 B2 SOAP 2026-W53") == "OK"
  expect here.deliveries() == [
    "SOAP ref=A1 arrived=0 written_off=0 state=short",
    "SOAP ref=B2 arrived=50 written_off=0 state=done",
  ]
  expect here.ask("RESUPPLY 6")
    == "+254712345678 SOAP send=34 per_week=14.0 stocked_days=21 on_hand=50 as_of=2026-W53 on_way=0 expected=50 calls=0 name=Achieng"
  expect here.ask("HISTORY 0712345678 SOAP") == history
}

test "a report's receipts can't be given to a second delivery, and a repeat changes no list" {
  var here = with_a_loss_hidden()
  here.accept("ARRIVED 0712345678 B2 SOAP 2026-W53")
  before = here.lists()
  for (rest, reply) in [
    ("A1 SOAP 2026-W53", "ERR bad_week"),
    ("A1 SOAP 2026-W52", "ERR bad_week"),
    ("B2 SOAP 2026-W53", "OK"),
    ("B2 SOAP 2026-W52", "ERR already_arrived"),
  ] {
    expect (rest, here.ask("ARRIVED 0712345678 {rest}")) == (rest, reply)
    expect here.lists() == before
  }
}

test "a correction doesn't undo the tick of a week that had a report" {
  var here = with_a_loss_hidden()
  here.accept("ARRIVED 0712345678 B2 SOAP 2026-W53")
  before = here.deliveries()
  here.accept("ENTER 0712345678 FIX 2026-W53 SOAP {each(0, 49)} 14 0 0")
  expect here.ask("ARRIVED 0712345678 B2 SOAP 2026-W53") == "OK"
  expect here.deliveries() == before
}

test "a reported week has to cover all that earlier weeks left outstanding, and no more" {
  var here = with_a_loss_hidden()
  (earlier, reply) = each((0, "ERR bad_week"), (19, "ERR bad_week"), (20, "OK"), (50, "OK"))
  here.accept("ENTER 0712345678 FIX 2026-W51 SOAP {earlier} 14 28 0")
  here.accept("ENTER 0712345678 FIX 2026-W52 SOAP 30 14 44 0")
  expect here.ask("ARRIVED 0712345678 B2 SOAP 2026-W52") == "ERR bad_week"
  expect here.ask("ARRIVED 0712345678 A1 SOAP 2026-W52") == reply
}

test "the right waybill gets back the receipts that a mistyped one took" {
  var here = in_january("0712345678", "Achieng")
  here.accept("""
    SENT 0712345678 A1 2026-W52 2026-W53 SOAP 300
    SENT 0712345678 A1B 2026-W52 2026-W53 SOAP 30
    ENTER 0712345678 2026-W52 SOAP 0 14 40 0
    ENTER 0712345678 2026-W53 SOAP 30 14 56 0
    """)
  expect here.ask("ARRIVED 0712345678 A1 SOAP 2026-W53") == "ERR bad_week"

  here.accept("WRITEOFF 0712345678 A1 SOAP")
  expect here.ask("ARRIVED 0712345678 A1B SOAP 2026-W53") == "OK"
  expect here.deliveries() == [
    "SOAP ref=A1 arrived=0 written_off=270 state=short",
    "SOAP ref=A1B arrived=30 written_off=0 state=done",
  ]
  here.accept("WRITEOFF 0712345678 A1 SOAP")
  expect here.deliveries()[0] == "SOAP ref=A1 arrived=0 written_off=300 state=done"
}

// ARRIVED checks only the week that it names. README.md warns of this.
test "a tick stands when an earlier week's tick takes away its units" {
  var here = with_a_loss_hidden()
  here.accept("""
    SENT 0712345678 C3 2026-W51 2026-W53 SOAP 40
    ENTER 0712345678 FIX 2026-W52 SOAP 50 14 64 0
    ENTER 0712345678 FIX 2026-W53 SOAP 1 14 51 0
    ARRIVED 0712345678 A1 SOAP 2026-W53
    ARRIVED 0712345678 C3 SOAP 2026-W52
    """)
  expect here.deliveries() == [
    "SOAP ref=A1 arrived=50 written_off=0 state=done",
    "SOAP ref=C3 arrived=40 written_off=0 state=done",
    "SOAP ref=B2 arrived=0 written_off=0 state=on_way",
  ]
}

type Offset = Int where 0 <= it <= 3
type Units = Int where 0 <= it <= 9

// This doesn't go by the rule for accepting an ARRIVED. The weeks are ticked off oldest first, as
// README.md advises, since the test above shows what another order can do.
test "ticking off reported weeks never makes more arrive than was received" (
  waybills: [(Offset, Offset, Units); 4],
  receipts: [Units; 4],
  order: [Offset; 6],
) {
  var here = in_january("0712345678", "Achieng")
  for i, (left, road, units) in waybills {
    here.accept("SENT 0712345678 A{i} W{47 + left} W{47 + left + road} SOAP {1 + units}")
  }

  for i, received in receipts {
    here.accept("ENTER 0712345678 W{47 + i} SOAP {received} 1 1 0")
  }

  for week in 47..=50 {
    for i in order { _ = here.ask("ARRIVED 0712345678 A{i} SOAP W{week}") }
  }

  arrived = pick(here.ask("DELIVERIES 0712345678"), ["arrived"]).sum(line => {
    line.trim_prefix("SOAP arrived=").to_int() else panic("not a count")
  })

  expect arrived <= receipts.sum()
}
