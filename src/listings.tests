import ./village { Village, with_achieng }

// The second week's 51 is a slip for 15, which flags the third week too.
fn with_a_slip() -> Village {
  var here = with_achieng()
  for text in ["W1 SOAP 20 0 20 0", "W2 SOAP 0 5 51 0", "W3 SOAP 0 5 10 0"] { _ = here.text(text) }
  here
}

fn weeks_to_call(edit here: Village) -> Text {
  here.ask("CALLS").lines().map(line => line.words().list()[2]).join(" ")
}

test "the calls are the flagged reports, until they're corrected" {
  var here = with_a_slip()
  expect here.ask("CALLS") == """
    +254711000000 SOAP 2027-W02 opening=20 received=0 used=5 remaining=51 days_out=0 balance=over:36 oddity=none call=needed name=Achieng
    +254711000000 SOAP 2027-W03 opening=51 received=0 used=5 remaining=10 days_out=0 balance=short:36 oddity=none call=needed name=Achieng
    """
  _ = here.text("FIX W2 SOAP 0 5 15 0")
  expect here.ask("CALLS") == ""
}

test "a call takes a report off the list, until it or the week before changes" {
  var here = with_a_slip()
  expect here.ask("CALLED 0711000000 SOAP W3")
    == "OK SOAP 2027-W03 opening=51 received=0 used=5 remaining=10 days_out=0 balance=short:36 oddity=none call=made"
  expect weeks_to_call(edit here) == "2027-W02"

  _ = here.text("FIX W3 SOAP 0 5 10 0")
  expect weeks_to_call(edit here) == "2027-W02"

  _ = here.text(each("FIX W2 SOAP 0 5 50 0", "FIX W3 SOAP 0 5 11 0"))
  expect weeks_to_call(edit here) == "2027-W02 2027-W03"
}

test "stopping a supply doesn't hide its calls" {
  var here = with_a_slip()
  expect here.ask("STOP 0711000000 SOAP") == "OK"
  expect weeks_to_call(edit here) == "2027-W02 2027-W03"
}

test "only a flagged report can be called about" {
  var here = with_a_slip()
  expect here.ask("CALLED 0711000000 SOAP W1") == "ERR not_flagged"
  expect here.ask("CALLED 0711000000 SOAP W4") == "ERR no_report"
  expect here.ask("CALLED 0711000000 SOPA W2") == "ERR unknown_supply"
  expect here.ask("CALLED 0722000000 SOAP W2") == "ERR unknown_worker"
}

test "a history has one supply's reports, oldest first" {
  var here = with_achieng()
  expect here.ask("TRACK 0711000000 W1 NETS2") == "OK"
  for text in ["W2 NETS 0 5 0 7", "W1 NETS 9 1 5 0 NETS2 1 1 0 0", "W4 NETS 3 1 2 2"] {
    _ = here.text(text)
  }

  expect here.ask("HISTORY 0711000000 nets") == """
    +254711000000 NETS 2027-W01 opening=unknown received=9 used=1 remaining=5 days_out=0 balance=short_at_least:3 oddity=none call=needed name=Achieng
    +254711000000 NETS 2027-W02 opening=5 received=0 used=5 remaining=0 days_out=7 balance=ok oddity=used_without_stock call=needed name=Achieng
    +254711000000 NETS 2027-W04 opening=unknown received=3 used=1 remaining=2 days_out=2 balance=unchecked oddity=none call=not_needed name=Achieng
    """
  expect here.ask("HISTORY 0711000000 GLOVES") == "ERR unknown_supply"
}
