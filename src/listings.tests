import ./fields { pick }
import ./figures { Count }
import ./village { Village, in_january, with_achieng }

// The second week's 51 is a slip for 15, which flags the third week too.
fn with_a_slip() -> Village {
  var here = with_achieng()
  for text in ["W1 SOAP 20 0 20 0", "W2 SOAP 0 5 51 0", "W3 SOAP 0 5 10 0"] { _ = here.text(text) }
  here
}

fn Village.to_call(edit self) -> List<Text> { pick(@ask("CALLS"), []) }

test "the calls are the flagged reports, until they're corrected" {
  var here = with_a_slip()
  expect here.ask("CALLS") == """
    +254711000000 SOAP 2027-W02 opening=20 received=0 used=5 remaining=51 days_out=0 balance=over:36 oddity=none call=needed name=Achieng
    +254711000000 SOAP 2027-W03 opening=51 received=0 used=5 remaining=10 days_out=0 balance=short:36 oddity=none call=needed name=Achieng
    """
  _ = here.text("FIX W2 SOAP 0 5 15 0")
  expect here.ask("CALLS") == ""
}

// The model's figures are all small.
test "a difference of any size is given exactly, to the worker and the coordinator" (
  opening: Count,
  received: Count,
  used: Count,
  left: Count,
) {
  var here = with_achieng()
  _ = here.text("W1 SOAP 0 1 {opening} 0")
  reply = here.text("W2 SOAP {received} {used} {left} 0")

  expected = opening + received - used
  sum = "({opening}+{received}-{used} is {expected}, not {left})"
  (verdict, balance): (Text, Text) = if left < expected {
    ("is {expected - left} short {sum}", "short:{expected - left}")
  } else if left > expected {
    ("is {left - expected} over {sum}", "over:{left - expected}")
  } else {
    ("adds up", "ok")
  }

  expect reply.starts_with("REPLY 2027-W02: SOAP saved, {verdict}")
  expect here.ask("HISTORY 0711000000 SOAP").contains(
    "W02 opening={opening} received={received} used={used} remaining={left} days_out=0 balance={balance} "
  )
}

test "the largest shortage in a first report is written out in full" {
  var here = with_achieng()
  expect here.text("W1 SOAP 1000000 0 0 7")
    == "REPLY 2027-W01: SOAP saved, is at least 1000000 short."
  expect here.ask("CALLS").contains(" balance=short_at_least:1000000 ")
}

test "a very large resupply is written out in full" {
  var here = with_achieng()
  _ = here.text("W1 SOAP 0 1000000 999999 6")
  expect here.ask("RESUPPLY 52")
    .contains("SOAP send=364000000 per_week=7000000.0 stocked_days=1 on_hand=999999 ")
}

test "a call takes a report off the list, until it or the week before changes" {
  var here = with_a_slip()
  expect here.ask("CALLED 0711000000 SOAP W3")
    == "OK SOAP 2027-W03 opening=51 received=0 used=5 remaining=10 days_out=0 balance=short:36 oddity=none call=made"
  expect here.to_call() == ["SOAP 2027-W02"]

  _ = here.text("FIX W3 SOAP 0 5 10 0")
  expect here.to_call() == ["SOAP 2027-W02"]

  _ = here.text(each("FIX W2 SOAP 0 5 50 0", "FIX W3 SOAP 0 5 11 0"))
  expect here.to_call() == ["SOAP 2027-W02", "SOAP 2027-W03"]
}

test "a shortage that's corrected after a call, and then comes back, needs another call" {
  var here = with_achieng()
  for text in ["W1 SOAP 50 0 50 0", "W2 SOAP 0 5 9 0"] { _ = here.text(text) }
  expect here.ask("CALLED 0711000000 SOAP W2").contains(" balance=short:36 ")

  (settled, back) = each(
    ("FIX W2 SOAP 0 5 45 0", "FIX W2 SOAP 0 5 9 0"),
    ("FIX W1 SOAP 14 0 14 0", "FIX W1 SOAP 50 0 50 0"),
  )
  expect here.text(settled).ends_with("adds up.")
  expect here.text(back).contains("is 36 short")
  expect here.to_call() == ["SOAP 2027-W02"]
}

test "a repeated CALLED settles the report as it now stands, even if it was corrected since" {
  var here = in_january("0788000000", "Vumilia")
  _ = here.ask("ENTER 0788000000 2026-W52 SOAP 0 14 40 0")
  _ = here.ask("ENTER 0788000000 2026-W53 SOAP 0 14 25 0")
  expect here.ask("CALLED 0788000000 SOAP 2026-W53").contains(" balance=short:1 ")
  _ = here.ask("ENTER 0788000000 FIX 2026-W53 SOAP 0 14 2 0")
  expect here.ask("CALLS").contains(" balance=short:24 ")

  expect here.ask("CALLED 0788000000 SOAP 2026-W53")
    == "OK SOAP 2026-W53 opening=40 received=0 used=14 remaining=2 days_out=0 balance=short:24 oddity=none call=made"
  expect here.ask("CALLS") == ""
}

test "stopping a supply doesn't hide its calls" {
  var here = with_a_slip()
  expect here.ask("STOP 0711000000 SOAP") == "OK"
  expect here.to_call() == ["SOAP 2027-W02", "SOAP 2027-W03"]
}

test "only a flagged report can be called about" {
  var here = with_a_slip()
  expect here.ask("CALLED 0711000000 SOAP W1") == "ERR not_flagged"
  expect here.ask("CALLED 0711000000 SOAP W4") == "ERR no_report"
  expect here.ask("CALLED 0711000000 SOPA W2") == "ERR unknown_supply"
  expect here.ask("CALLED 0722000000 SOAP W2") == "ERR unknown_worker"
}

test "a history has one supply's reports, oldest first" {
  var here = with_achieng()
  expect here.ask("TRACK 0711000000 W1 NETS2") == "OK"
  for text in ["W2 NETS 0 5 0 7", "W1 NETS 9 1 5 0 NETS2 1 1 0 0", "W4 NETS 3 1 2 2"] {
    _ = here.text(text)
  }

  expect here.ask("HISTORY 0711000000 nets") == """
    +254711000000 NETS 2027-W01 opening=unknown received=9 used=1 remaining=5 days_out=0 balance=short_at_least:3 oddity=none call=needed name=Achieng
    +254711000000 NETS 2027-W02 opening=5 received=0 used=5 remaining=0 days_out=7 balance=ok oddity=used_without_stock call=needed name=Achieng
    +254711000000 NETS 2027-W04 opening=unknown received=3 used=1 remaining=2 days_out=2 balance=unchecked oddity=none call=not_needed name=Achieng
    """
  expect here.ask("HISTORY 0711000000 GLOVES") == "ERR unknown_supply"
}

test "a resupply allows for the days without stock" {
  var here = with_achieng()
  for text in ["W1 SOAP 20 14 6 0", "W2 SOAP 0 6 0 4", "W3 SOAP 0 0 0 7"] { _ = here.text(text) }

  expect here.ask("RESUPPLY") == """
    +254711000000 NETS send=unknown per_week=unknown stocked_days=0 on_hand=unknown as_of=never on_way=0 expected=unknown calls=0 name=Achieng
    +254711000000 SOAP send=56 per_week=14.0 stocked_days=10 on_hand=0 as_of=2027-W03 on_way=0 expected=0 calls=0 name=Achieng
    """
  expect here.ask("RESUPPLY 1").contains("SOAP send=14 ")
  expect here.ask("RESUPPLY {each("0", "53", "soon")}") == "ERR bad_cover"
}

test "three years of empty shelves leave a resupply as it was" {
  var here = with_achieng()
  expect here.ask("STOP 0711000000 NETS") == "OK"
  expect here.ask("TRACK 0711000000 2023-W52 SOAP") == "OK"
  _ = here.text("2023-W52 SOAP 14 14 0 0")
  for year in 2024..=2026 {
    for number in 1..=52 {
      week = "{year}-W{number.zero_pad(2)}"
      _ = here.text("{week} SOAP 0 0 0 7")
      expect here.ask("RESUPPLY")
        == "+254711000000 SOAP send=56 per_week=14.0 stocked_days=7 on_hand=0 as_of={week} on_way=0 expected=0 calls=0 name=Achieng"
    }
  }
}

// This lowers demand, and rule 2 in NOTES.md allows that, since the shelf wasn't empty all week.
test "use in a week with seven days out counts as a day with stock, and needs a call" {
  var here = with_achieng()
  for week in 1..=4 { _ = here.text("W{week} SOAP 70 70 1 0") }
  expect here.ask("RESUPPLY").contains(" per_week=70.0 ")
  _ = here.text("W5 SOAP 0 1 0 7")
  expect here.ask("RESUPPLY").contains(
    " per_week=67.8 stocked_days=28 on_hand=0 as_of=2027-W05 on_way=0 expected=0 calls=1 "
  )
}

test "a worker who has never had stock isn't said to need none" {
  var here = with_achieng()
  _ = here.text("W1 NETS 0 0 0 7")
  expect here.ask("STOP 0711000000 SOAP") == "OK"
  expect here.ask("RESUPPLY")
    == "+254711000000 NETS send=unknown per_week=unknown stocked_days=0 on_hand=0 as_of=2027-W01 on_way=0 expected=unknown calls=0 name=Achieng"
}

test "a worker who lost her stock before using any isn't said to need none" {
  var here = in_january("0744000000", "Rehema")
  _ = here.ask("ENTER 0744000000 2026-W47 SOAP 5 0 5 6")
  expect here.ask("RESUPPLY")
    == "+254744000000 SOAP send=0 per_week=0.0 stocked_days=1 on_hand=5 as_of=2026-W47 on_way=0 expected=5 calls=0 name=Rehema"

  _ = here.ask("ENTER 0744000000 2026-W48 SOAP 0 0 0 2")
  _ = here.ask("ENTER 0744000000 2026-W49 SOAP 0 0 0 7")
  expect here.ask("RESUPPLY")
    == "+254744000000 SOAP send=unknown per_week=0.0 stocked_days=1 on_hand=0 as_of=2026-W49 on_way=0 expected=0 calls=1 name=Rehema"

  expect here.ask("SENT 0744000000 A1 2027-W01 2027-W02 SOAP 10") == "OK"
  expect here.ask("RESUPPLY")
    == "+254744000000 SOAP send=0 per_week=0.0 stocked_days=1 on_hand=0 as_of=2026-W49 on_way=10 expected=10 calls=1 name=Rehema"

  expect here.ask("WRITEOFF 0744000000 A1 SOAP") == "OK"
  expect here.ask("RESUPPLY")
    == "+254744000000 SOAP send=unknown per_week=0.0 stocked_days=1 on_hand=0 as_of=2026-W49 on_way=0 expected=0 calls=1 name=Rehema"
}

test "a resupply shows the calls that are open, and follows a correction" {
  var here = with_a_slip()
  expect here.ask("RESUPPLY").contains(
    "SOAP send=14 per_week=3.4 stocked_days=21 on_hand=10 as_of=2027-W03 on_way=0 expected=0 calls=2"
  )
  _ = here.text("FIX W2 SOAP 6 11 15 0")
  expect here.ask("RESUPPLY").contains(
    "SOAP send=22 per_week=5.4 stocked_days=21 on_hand=10 as_of=2027-W03 on_way=0 expected=0 calls=0"
  )
}

test "a resupply goes by the latest weeks, and not by the last text to arrive" {
  var here = with_achieng()
  for week in reverse 2..=5 { _ = here.text("W{week} SOAP 7 7 3 0") }
  _ = here.text("W1 SOAP 0 700 99 0")
  expect here.ask("RESUPPLY")
    .contains("SOAP send=28 per_week=7.0 stocked_days=28 on_hand=3 as_of=2027-W05")
}

test "the missing reports are the weeks that have ended without one" {
  var here = with_achieng()
  for week in [2, 3, 5, 9] { _ = here.text("W{week} SOAP 1 1 1 0") }

  expect here.ask("MISSING") == """
    +254711000000 NETS 2027-W01..2027-W09 name=Achieng
    +254711000000 SOAP 2027-W01 name=Achieng
    +254711000000 SOAP 2027-W04 name=Achieng
    +254711000000 SOAP 2027-W06..2027-W08 name=Achieng
    """
  expect here.ask("MISSING W9") == "+254711000000 NETS 2027-W09 name=Achieng"
  expect here.ask("MISSING 2020-W01") == here.ask("MISSING")
  expect here.ask("MISSING W10") == ""
  expect here.ask("MISSING soon") == "ERR bad_week"
}

test "a loss in a week with no report shows only as that week on MISSING, until it's reported" {
  var here = in_january("0702000000", "Yusra")
  _ = here.ask("ENTER 0702000000 2026-W50 SOAP 0 14 500 0")
  _ = here.ask("ENTER 0702000000 2026-W52 SOAP 0 14 6 0")
  expect here.ask("CALLS") == ""
  expect here.ask("MISSING 2026-W50") == """
    +254702000000 SOAP 2026-W51 name=Yusra
    +254702000000 SOAP 2026-W53 name=Yusra
    """
  expect here.ask("ENTER 0702000000 2026-W51 SOAP 0 14 486 0")
    == "REPLY 2026-W51: SOAP saved, adds up. 2026-W52 now is 466 short (486+0-14 is 472, not 6)."
}

test "a week from last year isn't silently said to have nothing missing" {
  var here = in_january("0777000000", "Uzuri")
  expect here.ask("MISSING {each("W20", "W03")}") == "ERR bad_week"
  for week in ["W02", "2027-W20"] { expect here.ask("MISSING {week}") == "" }
  for week in ["W28", "2026-W28"] {
    expect here.ask("MISSING {week}") == "+254777000000 SOAP 2026-W47..2026-W53 name=Uzuri"
  }
}

test "a report can be sent on Sunday, and is missing from Monday" {
  var here = with_achieng()
  here.now += 24h * 4
  expect here.text("W10 SOAP 1 1 1 0").contains("SOAP saved")
  expect here.ask("MISSING W10") == ""
  here.now += 24h
  expect here.ask("MISSING W10") == "+254711000000 NETS 2027-W10 name=Achieng"
}

test "nothing is missing while a supply is stopped, or from before it's tracked again" {
  var here = with_achieng()
  _ = here.text("W1 SOAP 1 1 1 0")
  expect here.ask("STOP 0711000000 SOAP NETS") == "OK"
  expect here.ask("MISSING") == ""
  expect here.ask("TRACK 0711000000 W8 SOAP") == "OK"
  expect here.ask("MISSING") == "+254711000000 SOAP 2027-W08..2027-W09 name=Achieng"
}
