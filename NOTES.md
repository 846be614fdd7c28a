# Notes

## Open questions
SPEC.md is a short brief, so these were decided here. The owner may want them otherwise.

- **What does the real gateway send?** No format was given. This server takes the sender's number, the time that the text was sent, and the text. It needs that time to put corrections in order.
- **Should a flagged report count toward demand?** It does, since leaving it out could starve a worker whose stock was lost or stolen. A suggestion that rests on one is marked until the call is made.
- **How much history, and how much cover?** Demand comes from the latest 28 days that had stock, and a resupply covers four weeks unless the coordinator asks for another number.
- **What opens a week when the week before has no report?** Nothing is guessed. The report is kept as unchecked, and is checked when the earlier one arrives. So a worker's first report stays unchecked.

## Rules that must always hold
1. If opening stock plus receipts minus use isn't the closing stock, the report is flagged with the exact difference. One that adds up is never said to be off.
2. Days with empty shelves never lower estimated demand.
3. A correction replaces its original, touches no other report, and rechecks the following week.
4. A text that arrives twice or late never undoes a newer correction.
5. A report that was confirmed to its sender is never lost.
6. A suggested resupply brings a worker up to the stock that they need, and no further.
7. Only the gateway and the coordinators can send figures, and only coordinators can read the lists.
