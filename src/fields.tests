// Shortens a list to the fields that a test is about.

// Returns each line's supply, its week if it has one, and the fields with these names. It fails the
// test if a line lacks one of them or isn't an entry, so an error can't pass for a list.
pub fn pick(list: Str, names: [Str]) -> List<Text> {
  list.lines().map(line => {
    expect line.starts_with("+")
    words = line.cut_text(" name=").0.words().list()
    subject = words[1..].filter(word => not word.contains("="))
    named = names.map(name => {
      words.first_where(word => word.starts_with("{name}=")) else panic("a line has no {name}")
    })

    (subject + named).join(" ")
  })
}

expect pick("+254711000000 SOAP 2027-W01 used=1 call=made name=Achieng Otieno", ["call"])
  == ["SOAP 2027-W01 call=made"]
