// Proves that a text can't be used to read the lists. Nothing calls this code.
part of commands

type Outcome = replied(Text) | rejected(Rejection)

fn outcome_of(edit state: State, phone: Phone, origin: Origin, text: Text) -> Outcome {
  :replied(run(edit state, :text(phone, origin, text)) catch reason { return :rejected(reason) })
}

// The two may differ in all that's about other workers, in any name, and in calls and deliveries.
// If the text is forwarded, they may also differ in the reports of stopped supplies.
spec fn look_the_same_to(phone: Phone, origin: Origin, a: State, b: State) -> Bool {
  (a.workers.row(phone) is none) == (b.workers.row(phone) is none)
    and every supply: Supply { a.cards.row((phone, supply)) == b.cards.row((phone, supply)) }
    and every key: ReportKey {
      if key.0 == phone
          and (origin is :entered(_) or a.cards.row((phone, key.1))?.is_tracked != false) {
        a.reports.row(key) == b.reports.row(key)
      }
    }
}

// **Privacy.** The reply to a text, or its rejection, depends only on whether the sender is
// enrolled, and on their own supplies and reports. A stopped supply's reports are no longer theirs.
pub fn a_reply_tells_only_of_its_sender(
  edit a: State,
  edit b: State,
  phone: Phone,
  origin: Origin,
  text: Text,
) -> ProofOnly<Bool> fails nothing {
  claim result

  spec look_the_same = look_the_same_to(phone, origin, a, b)
  first = outcome_of(edit a, phone, origin, text)
  second = outcome_of(edit b, phone, origin, text)
  proof if look_the_same and first is :replied(_) and texts.parse(text, origin) returns message {
    filing_keeps_the_look(old a, old b, a, b, phone, message)
    same_look_same_receipts(a, b, phone, message)
  }

  proof_only(if look_the_same { first == second })
}

proof fn filing_keeps_the_look(
  a: State,
  b: State,
  new_a: State,
  new_b: State,
  phone: Phone,
  message: Message,
) {
  require look_the_same_to(phone, message.origin, a, b)
  require new_a.has_filed(a, phone, message, message.items)
  require new_b.has_filed(b, phone, message, message.items)
  claim look_the_same_to(phone, message.origin, new_a, new_b)
}

proof fn same_look_same_receipts(a: State, b: State, phone: Phone, message: Message) {
  require look_the_same_to(phone, message.origin, a, b)
  claim identical(a.receipts_to_give(phone, message), b.receipts_to_give(phone, message))
}
