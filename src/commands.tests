import ./village { Village, with_achieng }

test "supplies are tracked, stopped and tracked again" {
  var here = with_achieng()
  expect here.ask("track 0711000000 2026-w50 gloves-m") == "OK"
  expect here.ask("STOP 0711000000 NETS SOAP") == "OK"
  expect here.ask("TRACK 0711000000 W12 SOAP") == "OK"
  expect here.ask("ENROLL 0711000000 Achieng  Otieno") == "OK"
  expect here.ask("ROSTER")
    == "+254711000000 supplies=GLOVES-M:2026-W50,SOAP:2027-W12 name=Achieng Otieno"
}

test "a rejected change to the roster is told why" {
  var here = with_achieng()
  expect here.ask("TRACK 0711000000 W1") == "ERR bad_arguments"
  expect here.ask("TRACK 0711000000 W60 SOAP") == "ERR bad_week"
  expect here.ask("TRACK 0711000000 W1 5KG") == "ERR bad_supply"
  expect here.ask("TRACK 0722000000 W1 SOAP") == "ERR unknown_worker"
  expect here.ask("STOP 0722000000 SOAP") == "ERR unknown_worker"
  expect here.ask("STOP 0711000000 GLOVES") == "ERR unknown_supply"
}

test "a full roster can still be edited" {
  var here = Village {}
  for n in 0..5_000 { expect here.ask("ENROLL 07{n.zero_pad(8)} Worker") == "OK" }
  expect here.ask("ENROLL 0799999999 Worker") == "ERR full"
  expect here.ask("ENROLL 0700000000 Renamed") == "OK"

  for n in 0..100 { expect here.ask("TRACK 0700000000 W1 S{n}") == "OK" }
  expect here.ask("TRACK 0700000000 W1 SOAP") == "ERR full"
  expect here.ask("TRACK 0700000000 W2 S0") == "OK"
}
