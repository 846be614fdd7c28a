// Files the supplies in a text. texts.stet has read it, and replies.stet words what became of each.
part of state

pub type Filing =
  | saved                      // The report now has these figures.
  | already_reported(Figures)  // It keeps these other figures, since the text isn't a correction.
  | outdated(Figures)          // It keeps these other figures, which were sent no earlier.
  | not_tracked
  | before_first_week(Week)

// What became of one supply in a text. If it was saved, this also has how its week and the
// following one now stand.
pub data Receipt { supply: Supply, filing: Filing, tally: Tally?, following: Tally? }

// Each supply in a text is saved or refused by itself.
pub fn State.file_message(edit self, phone: Phone, message: Message) -> List<Receipt> {
  proved require texts.has_no_repeats(message.items)
  claim @has_filed(old self, phone, message, message.items)
  claim result == @receipts_to_give(phone, message)

  var receipts = List<Receipt>()
  for done, item in message.items {
    invariant @has_filed(old self, phone, message, message.items[..done])
    invariant receipts.size == done
    invariant every i in 0..done {
      receipts[i] == @receipt_to_give(phone, message, message.items[i])
    }

    receipts.push(@file_with_receipt(phone, message, item))
  }

  receipts
}

fn State.file_with_receipt(edit self, phone: Phone, message: Message, item: Item) -> Receipt {
  claim result == @receipt_to_give(phone, message, item)

  supply = item.supply
  filing = @file(phone, message, item)
  if filing is not :saved {
    return Receipt { supply, filing, tally: none, following: none }
  }

  Receipt {
    supply,
    filing,
    tally: @tally(phone, supply, message.week),
    following: @tally(phone, supply, message.week + 1),
  }
}

// This is the only place that decides whether a supply is filed.
//
// The gateway may deliver texts twice, or out of order. So corrections go by when they were sent,
// and one that arrives ahead of its original stands in for it.
fn State.file(edit self, phone: Phone, message: Message, item: Item) -> Filing {
  spec named = (phone, item.supply, message.week)

  // A report that's said to be saved has the figures that were sent, and no other is touched.
  claim if result is :saved { @reports.row(named)?.figures == some(item.figures) }
  claim if result is not :saved { identical(self, old self) }
  claim @has_same_roster(old self) and @reports.differs_only_at(old @reports, named)
  claim @keeps_calls_of(old self) and identical(@deliveries, old @deliveries)

  // **Stopped supplies.** A forwarded text can't file one, even as a correction or a repeat.
  claim if @is_shut_out(phone, message, item) { result is :not_tracked }

  // **Corrections.** Otherwise, a later correction replaces a report, and nothing else does.
  claim if (old @reports).row(named) is some(original) and not @is_shut_out(phone, message, item) {
    spec time = time_to_file(message.origin, original)
    if message.is_correction and time > original.sent {
      result is :saved and @reports.row(named) == some(Report { figures: item.figures, sent: time })
    } else {
      @reports.row(named) == some(original)
    }
  }

  // A week's first report is saved exactly when that week needs one.
  claim if (old @reports).row(named) is none { (result is :saved) == @needs_report(named) }

  key = (phone, item.supply, message.week)
  card = @cards.get((phone, item.supply))
  match @reports.get(key) {
    // Only a coordinator can correct a stopped supply. Its worker may have left, and someone else
    // may have her number.
    some(_) if card?.is_tracked == false and message.origin is :forwarded(_) => :not_tracked
    some(original) => {
      sent = time_to_file(message.origin, original)
      if message.is_correction and sent > original.sent {
        @save(key, Report { figures: item.figures, sent })
        return :saved
      }

      if item.figures == original.figures { return :saved }
      if message.is_correction {
        :outdated(original.figures)
      } else {
        :already_reported(original.figures)
      }
    }
    // Nobody can file a first report for a week that doesn't need one.
    none => {
      some(Card { first_week, is_tracked: true }) = card else return :not_tracked
      if message.week < first_week { return :before_first_week(first_week) }
      @save(key, Report { figures: item.figures, sent: message.origin.moment() })
      :saved
    }
  }
}

// What's entered now comes after the report that's already here, even if that one's clock was
// ahead.
fn time_to_file(origin: Origin, original: Report) -> Moment {
  match origin {
    :forwarded(moment) => moment
    :entered(now) => max(now, original.sent + 1us)
  }
}

// A call was about the figures and the opening stock of its day, so a change to either ends it.
fn State.save(edit self, key: ReportKey, report: Report) {
  (phone, supply, week) = key
  earlier = @reports.get(key)?.figures
  if earlier != some(report.figures) { @calls_made.remove(key) }
  if earlier?.remaining != some(report.figures.remaining) {
    @calls_made.remove((phone, supply, week + 1))
  }

  @reports.put(key, report)
}

// ## What a text has to do

// A text is only rejected if it's from a stranger, and it never changes the roster.
pub spec fn State.has_handled_text(
  self,
  before: State,
  phone: Phone,
  rejection: Rejection?,
) -> Bool {
  if before.workers.row(phone) is none {
    rejection is some(:unknown_worker) and identical(self, before)
  } else {
    rejection is none and @has_same_roster(before)
  }
}

// Whether this is `before` with these items of a text filed and the calls about what they changed
// ended. Nothing else differs.
pub spec fn State.has_filed(
  self,
  before: State,
  phone: Phone,
  message: Message,
  items: [Item],
) -> Bool {
  @has_same_roster(before)
    and identical(@deliveries, before.deliveries)
    and @keeps_calls_of(before)
    and every item in items {
      @reports.row((phone, item.supply, message.week))
        == before.report_to_keep(phone, message, item)
    }
    and every key: ReportKey {
      @reports.row(key) == before.reports.row(key)
        or (key.0 == phone and key.2 == message.week and any item in items { item.supply == key.1 })
    }
}

// A forwarded text has no say about a supply that's stopped.
spec fn State.is_shut_out(self, phone: Phone, message: Message, item: Item) -> Bool {
  message.origin is :forwarded(_) and @cards.row((phone, item.supply))?.is_tracked == false
}

// The report that filing this item has to leave. A correction replaces a report that was sent
// before it, and one by hand is dated just after a report that wasn't. A week's first report is
// saved if that week needs one.
spec fn State.report_to_keep(self, phone: Phone, message: Message, item: Item) -> Report? {
  report = Report { figures: item.figures, sent: message.origin.moment() }
  match @reports.row((phone, item.supply, message.week)) {
    some(original) if @is_shut_out(phone, message, item) => original
    some(original) if not message.is_correction => original
    some(original) if report.sent > original.sent => report
    some(original) => {
      next = Report { ..report, sent: original.sent + 1us }
      if message.origin is :entered(_) and next.sent > original.sent { next } else { original }
    }
    none => {
      card = try @cards.row((phone, item.supply))
      if card.is_tracked and card.first_week <= message.week { report } else { none }
    }
  }
}

pub spec fn State.receipts_to_give(self, phone: Phone, message: Message) -> [Receipt] {
  message.items.map(item => @receipt_to_give(phone, message, item))
}

// This is asked once the whole text has been filed. Unless they're shut out, a sender is told
// "saved" exactly when their figures are the ones that are kept, and then how that week and the
// following one stand.
spec fn State.receipt_to_give(self, phone: Phone, message: Message, item: Item) -> Receipt {
  supply = item.supply
  filing: Filing = match @reports.row((phone, supply, message.week))?.figures {
    _ if @is_shut_out(phone, message, item) => :not_tracked
    some(kept) if kept == item.figures => :saved
    some(kept) => if message.is_correction { :outdated(kept) } else { :already_reported(kept) }
    none => match @cards.row((phone, supply)) {
      some(card) if card.is_tracked => :before_first_week(card.first_week)
      else => :not_tracked
    }
  }

  if filing is not :saved {
    return Receipt { supply, filing, tally: none, following: none }
  }

  Receipt {
    supply,
    filing,
    tally: @tally_in(phone, supply, Int(message.week)),
    following: @tally_in(phone, supply, Int(message.week) + 1),
  }
}

// ## What follows from that
// `commands.run` claims that a text either changes nothing or `has_filed`, so these hold of every
// text.

// **Stopped supplies.** No forwarded text changes one's reports, or ends a call about them.
pub proof fn a_stopped_supply_is_left_alone(
  after: State,
  before: State,
  phone: Phone,
  message: Message,
) {
  require after.has_filed(before, phone, message, message.items)
  require message.origin is :forwarded(_)
  claim every key: ReportKey {
    if before.cards.row((key.0, key.1))?.is_tracked == false {
      after.reports.row(key) == before.reports.row(key)
        and after.calls_made.row(key) == before.calls_made.row(key)
    }
  }
}

// **Corrections by hand** are never refused, whatever the clocks say. The exception is a report
// dated at the very end of time, which nothing can follow.
pub proof fn a_correction_by_hand_is_saved(
  after: State,
  before: State,
  phone: Phone,
  message: Message,
) {
  require after.has_filed(before, phone, message, message.items)
  require message.origin is :entered(_) and message.is_correction
  claim every item in message.items {
    spec key = (phone, item.supply, message.week)
    if before.reports.row(key) is some(original) and original.sent < original.sent + 1us {
      after.reports.row(key)?.figures == some(item.figures)
    }
  }
}
