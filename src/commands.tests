import time
import ./figures { Figures }
import ./village { Village, in_january, with_achieng }

test "supplies are tracked, stopped and tracked again" {
  var here = with_achieng()
  expect here.ask("track 0711000000 2026-w50 gloves-m") == "OK"
  expect here.ask("STOP 0711000000 NETS SOAP") == "OK"
  expect here.ask("TRACK 0711000000 2027-W12 SOAP") == "OK"
  expect here.ask("ENROLL 0711000000 Achieng  Otieno") == "OK"
  expect here.ask("ROSTER")
    == "+254711000000 supplies=GLOVES-M:2026-W50,SOAP:2027-W12 name=Achieng Otieno"
}

// 2026-W53 has just ended. Achieng's soap is tracked from 2026-W45, which is her only report.
fn with_overdue_soap() -> Village {
  var here = Village { now: time.parse("2027-01-06T09:00:00Z") else panic("not a time") }
  expect here.ask("ENROLL 0712345678 Achieng") == "OK"
  expect here.ask("TRACK 0712345678 2026-W45 SOAP") == "OK"
  expect here.ask("ENTER 0712345678 2026-W45 SOAP 20 14 6 0").contains("SOAP saved")
  here
}

const late_soap = "SMS 0712345678 2027-01-04T08:00:00+03:00 2026-W46 SOAP 14 14 6 0"

test "adding a supply doesn't wipe out another's missing weeks, or shut out its late report" {
  var here = with_overdue_soap()
  supplies = each("NETS SOAP", "SOAP NETS")
  expect here.ask("TRACK 0712345678 2026-W52 {supplies}") == "ERR already_tracked"
  expect here.ask("ROSTER") == "+254712345678 supplies=SOAP:2026-W45 name=Achieng"
  expect here.ask("MISSING") == "+254712345678 SOAP 2026-W46..2026-W53 name=Achieng"
  expect here.ask(late_soap, :gateway) == "REPLY 2026-W46: SOAP saved, adds up."
}

test "a first week can be repeated or moved back, and only moves later after a STOP" {
  var here = with_overdue_soap()
  _ = here.ask(late_soap, :gateway)
  for _ in 0..2 { expect here.ask("TRACK 0712345678 2026-W52 NETS") == "OK" }
  expect here.ask("TRACK 0712345678 2026-W53 NETS") == "ERR already_tracked"
  expect here.ask("TRACK 0712345678 2026-W50 NETS SOAP") == "ERR already_tracked"
  expect here.ask("ROSTER") == "+254712345678 supplies=NETS:2026-W52,SOAP:2026-W45 name=Achieng"

  expect here.ask("TRACK 0712345678 2026-W44 SOAP") == "OK"
  expect here.ask("MISSING") == """
    +254712345678 NETS 2026-W52..2026-W53 name=Achieng
    +254712345678 SOAP 2026-W44 name=Achieng
    +254712345678 SOAP 2026-W47..2026-W53 name=Achieng
    """

  expect here.ask("STOP 0712345678 SOAP") == "OK"
  expect here.ask("TRACK 0712345678 2026-W51 SOAP") == "OK"
  expect here.ask("MISSING") == """
    +254712345678 NETS 2026-W52..2026-W53 name=Achieng
    +254712345678 SOAP 2026-W51..2026-W53 name=Achieng
    """
  history = here.ask("HISTORY 0712345678 SOAP")
  expect history.contains(" SOAP 2026-W45 ") and history.contains(" SOAP 2026-W46 ")
}

test "a week from last year isn't silently tracked from next May" {
  var here = in_january("0777000000", "Uzuri")
  expect here.ask("TRACK 0777000000 {each("W20", "W03")} NETS") == "ERR bad_week"
  expect here.ask("ROSTER") == "+254777000000 supplies=SOAP:2026-W47 name=Uzuri"

  expect here.ask("TRACK 0777000000 2027-W20 NETS") == "OK"
  expect here.ask("TRACK 0777000000 W02 GLOVES") == "OK"
  expect here.ask("ROSTER")
    == "+254777000000 supplies=GLOVES:2027-W02,NETS:2027-W20,SOAP:2026-W47 name=Uzuri"
}

test "a rejected change to the roster is told why" {
  var here = with_achieng()
  expect here.ask("TRACK 0711000000 W1") == "ERR bad_arguments"
  expect here.ask("TRACK 0711000000 W60 SOAP") == "ERR bad_week"
  expect here.ask("TRACK 0711000000 W1 5KG") == "ERR bad_supply"
  expect here.ask("TRACK 0722000000 W1 SOAP") == "ERR unknown_worker"
  expect here.ask("STOP 0722000000 SOAP") == "ERR unknown_worker"
  expect here.ask("STOP 0711000000 GLOVES") == "ERR unknown_supply"
}

test "a Kenyan number that can't exist isn't enrolled" {
  var here = Village {}
  for phone in ["+2540712345678", "+25471234567", "+2547123456789", "+254071234567", "0012345678"] {
    expect here.ask("ENROLL {phone} Achieng") == "ERR bad_phone"
  }

  for phone in ["0712345678", "0112345678", "+25671234567"] {
    expect here.ask("ENROLL {phone} Achieng") == "OK"
  }

  expect here.ask("ROSTER") == """
    +254112345678 supplies= name=Achieng
    +254712345678 supplies= name=Achieng
    +25671234567 supplies= name=Achieng
    """
}

test "a new Kenyan number needs nine digits that don't begin with 0, and others need 8 to 15" {
  prefix = each("+254", "254", "0", "+253", "+255", "+154")
  first = each(0..=9)
  size = each(1..=13)
  is_right = match prefix {
    "+254" | "254" | "0" => size == 9 and first != 0
    else => 8 <= 3 + size <= 15
  }

  var here = Village {}
  reply = here.ask("ENROLL {prefix}{first}{"025402540254".first_bytes(size - 1)} Achieng")
  expect reply == if is_right { "OK" } else { "ERR bad_phone" }
}

test "a full roster can still be edited" {
  var here = Village {}
  for n in 0..5_000 { expect here.ask("ENROLL 07{n.zero_pad(8)} Worker") == "OK" }
  expect here.ask("ENROLL 0799999999 Worker") == "ERR full"
  expect here.ask("ENROLL +2540799999999 Worker") == "ERR bad_phone"
  expect here.ask("ENROLL 0700000000 Renamed") == "OK"

  for n in 0..100 { expect here.ask("TRACK 0700000000 W1 S{n}") == "OK" }
  expect here.ask("TRACK 0700000000 W1 SOAP") == "ERR full"
  expect here.ask("TRACK 0700000000 W2 SOAP S0") == "ERR already_tracked"
  expect here.ask("TRACK 0700000000 W53 S0") == "OK"
}

test "stopped supplies count toward a worker's limit, and other workers' don't" {
  var here = with_achieng()
  expect here.ask("ENROLL 0722000000 Baraka") == "OK"
  for n in 0..100 {
    expect here.ask("TRACK 0722000000 W1 S{n}") == "OK"
    expect here.ask("STOP 0722000000 S{n}") == "OK"
  }

  expect here.ask("TRACK 0722000000 W1 SOAP") == "ERR full"
  expect here.ask("TRACK 0711000000 W1 GLOVES") == "OK"
}

test "each report is checked against the week before" {
  var here = with_achieng()
  expect here.text("W1 SOAP 25 5 20 0, NETS 9 1 5 0")
    == "REPLY 2027-W01: SOAP saved, has no week before to check against. NETS saved, is at least 3 short."
  expect here.text("W2 SOAP 10 4 23 0, NETS 0 1 4 0")
    == "REPLY 2027-W02: SOAP saved, is 3 short (20+10-4 is 26, not 23). NETS saved, adds up."
  expect here.text("W3 SOAP 0 3 20 2, NETS 0 6 0 1")
    == "REPLY 2027-W03: SOAP saved, adds up, but check its days without stock. NETS saved, is 2 over (4+0-6 is -2, not 0)."
}

test "a report isn't checked across a gap, until a late one fills it" {
  var here = with_achieng()
  _ = here.text("W1 SOAP 20 0 20 0")
  expect here.text("W3 SOAP 0 5 9 0").ends_with("has no week before to check against.")
  expect here.text("W2 SOAP 0 5 15 0")
    == "REPLY 2027-W02: SOAP saved, adds up. 2027-W03 now is 1 short (15+0-5 is 10, not 9)."
}

test "the first week of a year is checked against the last week of the year before" {
  var here = with_achieng()
  expect here.ask("TRACK 0711000000 W53 SOAP") == "OK"
  _ = here.text("W53 SOAP 20 0 20 0")
  expect here.text("W1 SOAP 0 5 15 0") == "REPLY 2027-W01: SOAP saved, adds up."
}

test "a repeat gets the same reply, and other figures for the same week are refused" {
  var here = with_achieng()
  first = here.text("W1 SOAP 25 5 20 0")
  expect here.text("W1 SOAP 1 1 1 0").contains("SOAP NOT saved: you already sent 25 5 20 0.")
  expect here.text("W1 SOAP 25 5 20 0") == first
}

test "a supply or a week that needs no report is refused, and the rest of the text is saved" {
  var here = with_achieng()
  expect here.ask("STOP 0711000000 NETS") == "OK"
  expect here.text("W53 SOAP 1 1 1 0")
    == "REPLY 2026-W53: SOAP NOT saved: your reports start at 2027-W01."
  expect here.text("W1 SOPA 1 1 1 0 NETS 1 1 1 0 SOAP 1 1 1 0").starts_with(
    "REPLY 2027-W01: SOPA NOT saved: it is not on your list. NETS NOT saved: it is not on your list. SOAP saved"
  )
}

test "advice on a mistake fits in one text" {
  var here = with_achieng()
  reply = here.text(each("", "W9", "W10 SOAP 1 1 1 0", "W9 SOAP 1 1 1 8", "W9 {"S".repeat(20)} 1"))
  expect reply.strip_prefix("REPLY ") is some(text)
    and text.starts_with("Nothing saved. ")
    and text.size <= 160
}

test "a mistake in one supply saves none of the text, and says which" {
  var here = with_achieng()
  (nets, advice) = each(
    ("NETS 1 1000001 1 0", "NETS has a number over 1000000."),
    ("NETS 1 1 1 8", "The last number for NETS is days without stock, from 0 to 7."),
    ("NETS 1 1 1 0, NETS 1 1 1 0", "NETS is there twice."),
  )
  expect here.text("W1 SOAP 1 1 1 0, {nets}") == "REPLY Nothing saved. {advice}"
  expect here.ask("HISTORY 0711000000 SOAP") == ""
}

test "a text with several mistakes is told of its week, then a thousands comma, then the first" {
  var here = in_january("0788000000", "Vumilia")
  for (text, advice) in [
    ("2027-W01 SOAP 1,200 300 0", "2027-W01 is not over. Report it on its Sunday or later."),
    ("2026-W53 FIX SOAP 1,200 300 0", "Write 1200, not 1,200, and put a space between numbers."),
    ("2026-W53 SOAP 1 1 1 8 FIX", "The last number for SOAP is days without stock, from 0 to 7."),
  ] {
    expect here.ask("ENTER 0788000000 {text}") == "REPLY Nothing saved. {advice}"
  }

  expect here.ask("HISTORY 0788000000 SOAP") == ""
}

const put_fix_first =
  "REPLY Nothing saved. Put FIX before the week. Example: FIX W12 SOAP 10 4 26 0"

test "a worker who puts FIX after the week is told where it goes" {
  var here = in_january("0744000000", "Rehema")
  text =
    each("W53 FIX SOAP 0 14 26 0", "W53 SOAP 0 14 26 0 fix", "W53 SOAP 0 14 26 0, FIX NETS 0 1 1 0")
  expect here.ask("SMS 0744000000 {here.now} {text}", :gateway) == put_fix_first
  expect here.ask("ENTER 0744000000 {text}") == put_fix_first
  expect here.ask("HISTORY 0744000000 SOAP") == ""
}

// Some of these supplies could be taken for a week, for a number or for FIX.
test "wherever a stray FIX is among the supplies, its sender gets advice that works" (
  figures: [Figures; 5],
  has_commas: Bool,
) {
  var here = with_achieng()
  supplies = ["NAN", "FIX", "W5", "FIXER", "E5"].first_items(each(0..=5))
  expect here.ask("TRACK 0711000000 W1 SOAP {supplies.join(" ")}") == "OK"
  items = List.filled_by(supplies.size, i => {
    Figures { received, used, remaining, days_out } = figures[i]
    "{supplies[i]} {received} {used} {remaining} {days_out}"
  })

  separator = if has_commas { ", " } else { " " }
  for at in 0..=items.size {
    var words = copy items
    words.insert(at, ["FIX", "fix", "Fix"][at % 3])
    expect here.text("W9 {words.join(separator)}") == put_fix_first
    expect here.state.reports.size() == 0
  }

  expect here.text("FIX W9 {items.join(separator)}").count(" saved, ") == items.size
}

test "a supply that's named FIX is read like any other" {
  var here = in_january("0744000000", "Rehema")
  expect here.ask("TRACK 0744000000 2026-W53 FIX") == "OK"
  for text in ["W53 FIX 3 1 2 0", "FIX W53 FIX 4 1 3 0"] {
    expect here.ask("ENTER 0744000000 {text}")
      == "REPLY 2026-W53: FIX saved, has no week before to check against."
  }

  figures = each("3", "3 1 2", "3 x 2 0", "1.5 1 2 0", "-3 1 2 0", "{"9".repeat(400)} 1 2 0")
  expect here.ask("ENTER 0744000000 W53 FIX {figures}")
    .starts_with("REPLY Nothing saved. FIX needs 4 whole numbers.")
}

test "a number with a thousands comma isn't saved as two figures" {
  var here = with_achieng()
  figures = each("1,000 1 0", "1,200 300 0", "1,200 300 900 0", "5 1,000,000")
  expect here.text("W1 SOAP {figures}")
    == "REPLY Nothing saved. Write 1200, not 1,200, and put a space between numbers."
  expect here.ask("HISTORY 0711000000 SOAP") == ""
}

test "a text from a stranger, or with a bad time, gets no reply to send" {
  var here = with_achieng()
  for (line, reason) in [
    ("SMS 0722000000 2027-03-10T09:00:00Z W1 SOAP 1 1 1 0", "unknown_worker"),
    ("SMS SAFARICOM 2027-03-10T09:00:00Z Top up now", "bad_phone"),
    ("SMS 0711000000 yesterday W1 SOAP 1 1 1 0", "bad_time"),
    ("SMS 0711000000 2027-03-10T09:06:00Z W1 SOAP 1 1 1 0", "bad_time"),
    ("SMS 0711000000", "bad_arguments"),
  ] {
    expect here.ask(line, :gateway) == "ERR {reason}"
  }
}

test "a correction replaces its original and rechecks the following week" {
  var here = with_achieng()
  _ = here.text("W1 SOAP 20 0 20 0")
  expect here.text("W2 SOAP 0 5 51 0").contains("is 36 over")
  expect here.text("W3 SOAP 0 5 10 0").contains("is 36 short")
  expect here.text("FIX W2 SOAP 0 5 15 0")
    == "REPLY 2027-W02: SOAP saved, adds up. 2027-W03 now adds up."
  expect here.text("FIX W2 SOAP 0 6 14 0")
    == "REPLY 2027-W02: SOAP saved, adds up. 2027-W03 now is 1 over (14+0-5 is 9, not 10)."
}

test "a coordinator can enter a correction, even for a supply that has been stopped" {
  var here = with_achieng()
  _ = here.text("W1 SOAP 20 0 20 0")
  _ = here.text("W2 SOAP 0 5 51 0")
  expect here.ask("STOP 0711000000 SOAP") == "OK"
  expect here.ask("ENTER 0711000000 FIX W2 SOAP 0 5 15 0") == "REPLY 2027-W02: SOAP saved, adds up."
}

const sifas_shortage = "SMS 0755000000 2026-12-28T08:00:00+03:00 W52 SOAP 0 14 6 0"

// Sifa's soap was 80 short in 2026-W52, and has been stopped. Her nets are still tracked.
fn with_stopped_soap() -> Village {
  var here = in_january("0755000000", "Sifa")
  expect here.ask("TRACK 0755000000 2026-W47 NETS") == "OK"
  _ = here.ask("SMS 0755000000 2026-12-21T08:00:00+03:00 W51 SOAP 0 14 100 0", :gateway)
  expect here.ask(sifas_shortage, :gateway).contains("is 80 short")
  expect here.ask("STOP 0755000000 SOAP") == "OK"
  here
}

test "a text can't rewrite a stopped supply's report, and its other supplies are saved" {
  var here = with_stopped_soap()
  before = here.ask("HISTORY 0755000000 SOAP")
  fix = "SMS 0755000000 2027-01-04T08:00:00+03:00 FIX W52 SOAP 50 144 6 0 NETS 3 1 2 0"
  expect here.ask(fix, :gateway)
    == "REPLY 2026-W52: SOAP NOT saved: it is not on your list. NETS saved, has no week before to check against."
  expect here.ask("HISTORY 0755000000 SOAP") == before
  expect here.ask("CALLS").contains(" balance=short:80 ")
}

test "a text isn't told a stopped supply's figures, even if it's a repeat" {
  var here = with_stopped_soap()
  line = each(
    "SMS 0755000000 2027-01-04T09:00:00+03:00 W52 SOAP 0 0 0 0",
    "SMS 0755000000 2026-12-27T08:00:00+03:00 FIX W52 SOAP 0 0 0 0",
    sifas_shortage,
  )
  expect here.ask(line, :gateway) == "REPLY 2026-W52: SOAP NOT saved: it is not on your list."
  expect here.ask("CALLS").contains(" balance=short:80 ")
}

test "a stopped supply is corrected by hand, and by its worker once it's tracked again" {
  var here = with_stopped_soap()
  expect here.ask("ENTER 0755000000 FIX 2026-W52 SOAP 0 14 86 0")
    == "REPLY 2026-W52: SOAP saved, adds up."
  expect here.ask("TRACK 0755000000 {each("2026-W47", "2027-W01")} SOAP") == "OK"
  expect here.ask("SMS 0755000000 2027-01-05T08:00:00+03:00 FIX W51 SOAP 0 14 99 0", :gateway)
    == "REPLY 2026-W51: SOAP saved, has no week before to check against. 2026-W52 now is 1 over (99+0-14 is 85, not 86)."
}

// The second correction is a mistake, which the third undoes.
test "the last correction stands, in whatever order the texts arrive and repeat" {
  sent = ["W1 SOAP 1 0 1 0", "FIX W1 SOAP 2 0 2 0", "FIX W1 SOAP 3 0 3 0", "FIX W1 SOAP 2 0 2 0"]
  for order in 0..4.pow(5) {
    arrivals = List.filled_by(5, place => order / 4.pow(place) % 4)
    var here = with_achieng()
    for i in arrivals {
      _ = here.ask("SMS 0711000000 2027-03-10T08:0{i}:00Z {sent[i]}", :gateway)
    }

    newest = sent[arrivals.max() else panic("there are five")]
    expect here.text("W1 SOAP 9 9 9 0").contains("you already sent {newest.last_bytes(7)}.")
  }
}

test "of two corrections with the same time, the first stands and the second is told so" {
  var here = with_achieng()
  sms = "SMS 0711000000 2027-03-10T08:00:00Z FIX W1 SOAP"
  expect here.ask("{sms} 1 0 1 0", :gateway).contains("SOAP saved")
  expect here.ask("{sms} 2 0 2 0", :gateway)
    == "REPLY 2027-W01: SOAP NOT saved: your newest figures are 1 0 1 0."
}

test "a correction of several supplies replaces each, and rechecks each one's following week" {
  var here = with_achieng()
  _ = here.text("W1 SOAP 20 0 20 0, NETS 9 0 9 0")
  _ = here.text("W2 SOAP 0 5 10 0, NETS 0 1 8 0")
  expect here.text("FIX W1 SOAP 15 0 15 0, NETS 7 0 7 0")
    == [
      "REPLY 2027-W01:",
      "SOAP saved, has no week before to check against. 2027-W02 now adds up.",
      "NETS saved, has no week before to check against. 2027-W02 now is 2 over (7+0-1 is 6, not 8).",
    ].join(" ")
}

test "what a coordinator enters counts as sent at that moment" {
  var here = with_achieng()
  _ = here.ask("ENTER 0711000000 W1 SOAP 1 0 1 0")
  entered = here.now

  expect here.ask("SMS 0711000000 {entered} FIX W1 SOAP 2 0 2 0", :gateway)
    == "REPLY 2027-W01: SOAP NOT saved: your newest figures are 1 0 1 0."
  expect here.ask("SMS 0711000000 {entered + 1us} FIX W1 SOAP 2 0 2 0", :gateway)
    == "REPLY 2027-W01: SOAP saved, has no week before to check against."
}

test "a coordinator can correct a text from a gateway whose clock is fast" {
  var here = with_achieng()
  slip = "SMS 0711000000 {here.now + 4m} FIX W1 SOAP 10 4 60 0"
  expect here.ask(slip, :gateway).contains("SOAP saved")
  expect here.ask("ENTER 0711000000 FIX W1 SOAP 10 4 6 0").contains("SOAP saved")

  // A repeat of the slip doesn't undo that, and the worker can still correct it.
  expect here.ask(slip, :gateway).ends_with("your newest figures are 10 4 6 0.")
  expect here.ask("SMS 0711000000 {here.now + 4m} FIX W1 SOAP 10 3 7 0", :gateway)
    .contains("SOAP saved")
}

test "a coordinator can correct a report after the server's clock is put back" {
  var here = with_achieng()
  _ = here.ask("ENTER 0711000000 W1 SOAP 10 4 60 0")
  here.now -= each(1s, 3h)
  expect here.ask("ENTER 0711000000 FIX W1 SOAP 10 4 6 0").contains("SOAP saved")
}

test "the gateway's clock may be five minutes fast, and no more" {
  var here = with_achieng()
  (ahead, reply) = each(
    (2s, "REPLY 2027-W01: SOAP saved, has no week before to check against."),
    (5m, "REPLY 2027-W01: SOAP saved, has no week before to check against."),
    (5m + 1us, "ERR bad_time"),
  )
  arrival = here.now + 1s
  expect here.ask("SMS 0711000000 {arrival + ahead} W1 SOAP 1 0 1 0", :gateway) == reply
}

test "a text that's a year late is filed under the week that it meant when it was sent" {
  var here = with_achieng()
  sent = here.now
  here.now += 24h * 365
  expect here.ask("SMS 0711000000 {sent} W9 SOAP 1 0 1 0", :gateway)
    == "REPLY 2027-W09: SOAP saved, has no week before to check against."
}

// The model only has three supplies.
test "one line can track, report, correct or stop as many supplies as a worker may have" {
  var here = Village {}
  supplies = List.filled_by(100, n => "S{n.zero_pad(2)}")
  expect here.ask("ENROLL 0711000000 Achieng") == "OK"
  expect here.ask("TRACK 0711000000 W1 {supplies.join(" ")}") == "OK"
  _ = here.text("W1 {supplies.join(" 9 0 9 0, ")} 9 0 9 0")
  _ = here.text("W2 {supplies.join(" 0 1 4 0, ")} 0 1 4 0")
  expect here.ask("CALLS").count(" balance=short:4 ") == 100

  fix = "FIX W1 {supplies.join(" 5 0 5 0, ")} 5 0 5 0"
  reply = if each(true, false) { here.text(fix) } else { here.ask("ENTER 0711000000 {fix}") }
  outcome = "saved, has no week before to check against. 2027-W02 now adds up."
  expect reply == "REPLY 2027-W01: {supplies.map(supply => "{supply} {outcome}").join(" ")}"
  expect here.ask("CALLS") == ""

  expect here.ask("STOP 0711000000 {supplies.join(" ")}") == "OK"
  expect here.ask("ROSTER") == "+254711000000 supplies= name=Achieng"
}
