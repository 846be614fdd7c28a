# Notes

## Rules that must always hold
1. If opening stock plus receipts minus use isn't the closing stock, the report is flagged with the exact difference. One that adds up is never said to be off.
2. Days with empty shelves never lower estimated demand. A day on which anything was handed out isn't one of them. So a week with seven days out and some use counts as one day with stock, and is flagged.
3. A correction replaces its original, touches no other report, and rechecks the following week. But no forwarded text changes a stopped supply's reports, and one that arrives twice or late never undoes a newer correction. Between a text and an ENTER, that takes clocks that agree.
4. Nothing that was confirmed is ever lost, whether it's a report, a delivery, a write-off or an ARRIVED. Data that an earlier build saved still opens, with all that's in it.
5. A SENT or an ARRIVED that comes again, however late, changes nothing.
6. A suggested resupply brings a worker's expected stock, with what's on its way, up to the stock that they need, and no further. It never counts as stock an amount that's short, unconfirmed or written off, and it's never `send=0` for a worker who's expected to have none.
7. Only the gateway and the coordinators can send figures. Only coordinators can read the lists, or record, tick off or write off a delivery. The server never runs with a token under 16 bytes.
8. The reply to a text tells only of its sender's own supplies and reports. The reply to a forwarded one never tells of a stopped supply's figures.
9. While a supply stays tracked, no TRACK takes one of its weeks off MISSING or shuts out a report that would have been saved.
10. Nothing is counted twice. A unit received fills at most one delivery, and no delivery's arrived plus written off exceeds its amount. So if a week that an ARRIVED named has a report, what that delivery took in the week comes out of the report's receipts, and only the rest fills others.
11. A delivery that's ticked off is done for good, whatever is reported or corrected afterward. Ticking it off never changes a report or a write-off.

## Other rules
- A mistake in a text's form, or a week that isn't over, refuses all of it, even if it names a stopped supply. Otherwise each supply in it is saved or refused by itself.
- A text with several mistakes is told of one: its week, then a thousands comma, and then the first among its supplies, which may be a misplaced FIX.
- After a FIX in a supply's place, `1.5` and `-1` count as numbers. So the reply is that FIX needs 4 whole numbers.
- A comma separates figures. A text is refused if one could be a thousands comma, as in `1,200 300 0`, unless all four of that supply's figures are joined by commas alone, as in `1,200,300,0`.
- A second report of a week with other figures is refused unless it says FIX. A FIX with no original is saved as the report.
- Forwarded corrections go by when they were sent. Of two with the same time, the first to arrive stands.
- A text from a number that isn't enrolled gets no reply to send back.
- A new report is refused for a supply that isn't tracked, or a week before its first. An existing one can be corrected even if it's from before the first week.
- What counts is whether a supply is stopped when a text arrives, and not when it was sent.
- A stopped supply is left out of RESUPPLY and MISSING, but its flagged reports stay in CALLS, and its deliveries in DELIVERIES.
- For demand, a week with nothing used and nothing left had no day with stock, whatever its days without stock say.
- A week that only partly fits in the 28 days counts in proportion. That share, the weekly demand that's shown and the resupply are rounded up.
- A SENT is saved whole or not at all. Its form is checked first, then its worker and supplies, and then its ref. So a reused ref with an unknown supply gets `ERR unknown_supply`.
- A delivery's ref stays used after it's written off.
- If a correction takes back some of what had arrived of a delivery that isn't ticked off, that much is outstanding again, even after a WRITEOFF. Another WRITEOFF adds it to the first.
- A word in a WRITEOFF or an ARRIVED that can't be a ref or a supply gets `ERR bad_ref` or `ERR bad_supply`. A supply that the worker has never had gets `ERR no_delivery`.
- An ARRIVED's form is checked first. So a word that can't be a week gets `ERR bad_week`, even if the delivery is unknown or already ticked off.
- An ARRIVED is accepted for a stopped supply, and for a week before the supply's first.
- A delivery that earlier weeks have filled, or that's all written off, takes nothing in a later week. So it can be ticked off in one that received anything, if that covers the week's other ticks.
- A worker is their phone number. 0712345678, 254712345678 and +254712345678 are the same worker, and a new number starts a new history.
- Each worker's lines in a list are from one moment, but texts may arrive between one worker's and the next's.
