// One week's figures for one supply, and the checks on them.
must not panic

pub const max_count = 1_000_000

pub type Count = Int where 0 <= it <= max_count
pub type Days = Int where 0 <= it <= 7

pub data Figures { received: Count, used: Count, remaining: Count, days_out: Days }

// A week's figures beside its opening stock, which is none if the week before has no report.
pub data Tally { opening: Count?, figures: Figures }

pub type Balance =
  | balanced
  | off(difference: Int)    // The stock that was counted, less what the figures leave.
  | unchecked               // The opening stock isn't known.
  | short_by_at_least(Int)  // It isn't known, but even an empty shelf would leave more than this.

pub fn Tally.balance(self) -> Balance {
  spec received = @figures.received
  spec used = @figures.used
  spec remaining = @figures.remaining

  // **Balance.** A report balances if it adds up, and otherwise has the exact difference.
  claim if @opening is some(opening) {
    if opening + received - used == remaining {
      result is :balanced
    } else {
      result is :off(difference) and opening + received - used + difference == remaining
    }
  }

  // With no opening stock, it's flagged only if there's none that would make it add up.
  claim if @opening is none {
    if received - used <= remaining {
      result is :unchecked
    } else {
      result is :short_by_at_least(lost) and received - used - lost == remaining
    }
  }

  implied_opening = @figures.remaining + @figures.used - @figures.received
  match @opening {
    some(opening) if opening == implied_opening => :balanced
    some(opening) => :off(implied_opening - opening)
    none if implied_opening < 0 => :short_by_at_least(-implied_opening)
    none => :unchecked
  }
}

// Ways in which the days without stock contradict the other figures.
pub type Oddity =
  | used_without_stock  // The shelf was empty all week, yet some was used.
  | never_had_stock  // None was used and none is left, yet some days had stock.
  | never_ran_out  // More is left than arrived, so the old stock lasted, yet some days had none.

pub fn Figures.oddity(self) -> Oddity? {
  // **Oddities.** Figures are odd exactly when they can't all be true.
  claim (result is none)
    == if @used == 0 and @remaining == 0 {
      @days_out == 7
    } else {
      (@used == 0 or @days_out < 7) and (@days_out == 0 or @remaining <= @received)
    }

  if @days_out == 7 and @used > 0 { return :used_without_stock }
  if @days_out < 7 and @used == 0 and @remaining == 0 { return :never_had_stock }
  if @days_out > 0 and @remaining > @received { return :never_ran_out }
  none
}

pub fn Tally.is_flagged(self) -> Bool {
  claim if @opening is some(opening) and @figures.oddity() is none {
    result == (opening + @figures.received - @figures.used != @figures.remaining)
  }

  claim if @opening is none and @figures.oddity() is none {
    result == (@figures.received - @figures.used > @figures.remaining)
  }

  claim if @figures.oddity() is not none { result }

  @balance() is :off(_) | :short_by_at_least(_) or @figures.oddity() is not none
}
