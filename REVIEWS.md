# Reviews

## 2027-01-07, at 621951d
**No bug found.**

### What I tried, on the built server
- 42,000 random `SENT`, `WRITEOFF`, `ARRIVED` and `FIX` lines, against a model written for this review. The three commands' replies, `DELIVERIES` and samples of `RESUPPLY` all agreed.
- Odd input: commas, bad UTF-8, huge numbers, supplies named `FIX` and `W52`, the years 0 and 9999, Sunday's first second, lines of 4,095 to 4,097 bytes, and a line cut off by a hang-up.
- Strangers, each role's token in the other role, and 21 forms of the token list.
- Seven `ARRIVED`s and a `WRITEOFF` racing for one delivery, 100 times. Then 16 kills and stops while busy, which lost none of 27,052 confirmed `ARRIVED`s.
- The data folder reached through a link, opened twice, replaced or removed while in use, and with a file cut short, altered or missing. No write was lost silently. The one weak case is a log whose last few writes are cut off after a kill: the server starts without them, and only logs that it removed an incomplete line.
- 5,000 workers with 10 supplies and a year of reports and deliveries. Each list took under 5 s and didn't hold up texts, a restart took 2 s, and memory peaked at 110 MB.

### For the owner to decide
These work as README.md, NOTES.md or a ticket says, but could hurt a user. The worst come first. Each was seen on 2027-01-07, for a worker `P` with SOAP tracked from 2026-W47. Reports are sent as `ENTER P …`.

1. **An early delivery can hide a lost one, and be counted twice as stock.** Send `SENT P A1 W51 W52 SOAP 50`, which is lost, and `SENT P B2 W53 2027-W02 SOAP 50`, which comes early. Report `W51 SOAP 0 14 28 0`, `W52 SOAP 0 14 14 0` and `W53 SOAP 50 14 50 0`. A1 goes from `short` to `done`. `RESUPPLY 6` has `expected=100 send=0`, though she has 50, with nothing coming, and needs 34 more. `ARRIVED P B2 SOAP W53` gets `ERR bad_week`, since that week has a report. Should a coordinator be able to say which waybill a report's receipts were?
2. **A wrong `ARRIVED` hides a loss for good.** Send `SENT P A1 W50 W51 SOAP 30`, report `W50 SOAP 0 14 40 0` and `W52 SOAP 0 14 12 0`, and send `ARRIVED P A1 SOAP W51`. The late report `W51 SOAP 0 14 26 0` says that nothing came, and all three weeks add up. A1 stays `arrived=30 state=done`, `CALLS` is empty, and `WRITEOFF` answers `OK` but records no loss. Should a list show the conflict?
3. **A delivery that's ticked off late takes another's receipts.** Send `SENT P A1 W47 W48 SOAP 30` and `SENT P B2 W48 W49 SOAP 20`. Report W48, W49, W50 and W52, with nothing received but B2's 20 in W50. After `ARRIVED P A1 SOAP W51`, B2 is `short` with `arrived=0`, though both came in full. Only a `WRITEOFF` clears it, which shows a loss.
4. **So does a mistyped `SENT`, even once it's written off.** Send `SENT P A1 W52 W53 SOAP 300`, and then the right one, `SENT P A1B W52 W53 SOAP 30`. Report W52, and then W53 with 30 received. After `WRITEOFF P A1 SOAP`, A1 keeps the 30, and A1B is `short` with `arrived=0`.
5. **A flagged slip drives the resupply.** `W52 SOAP 0 14 40 0` and `W53 SOAP 0 1400 26 0` give `send=2802 calls=1`. A `CALLED` on such a report takes away that warning, and leaves the amount.
6. **Empty shelves can lower demand, if anything was used.** After `W52 SOAP 0 70 1 0`, the report `W53 SOAP 0 1 0 7` takes `per_week` from 70.0 to 62.2. It's flagged, but SPEC.md says "never".
7. **Plain `RESUPPLY` can leave a shelf empty for months.** After `W53 SOAP 0 14 0 0` and `SENT P A1 2027-W01 2027-W13 SOAP 56`, it has `on_hand=0 send=0`.
8. **A repeated `WRITEOFF` can write off more, for good.** With 25 of 30 received, write off the rest, correct the 25 to 5, and repeat the `WRITEOFF`. Correcting it back to 25 leaves `arrived=5 written_off=25`.
9. **A report under the wrong week stays.** W52's figures sent as W53 take W53 off `MISSING`, and can't be withdrawn.
10. **`MISSING W20` prints only `END`,** since it means 2027-W20. `MISSING 2026-W20` lists the gaps. Should a week that hasn't ended be refused?
11. **Much rests on the gateway.** A `FIX` with the same time as its original is refused, which matters if times are only to the minute. A `FIX` from a clock that's two minutes slow is refused just after an `ENTER`, and one that's three minutes fast replaces an `ENTER`. If a line break is left in a stranger's text, the next line runs, and can be an `SMS` from any worker.

## 2027-01-07, a second review, at 94b4e97
**No bug found.** The first review looked mostly at deliveries, so this one looked at reports, connections and running short of room.

### What I tried, on the built server
- 60,000 random steps of texts, corrections, `TRACK`, `STOP` and `CALLED`, with 185 kills among them, against a model written for this review. Every reply agreed, as did `ROSTER`, `HISTORY`, `MISSING`, `CALLS` and `RESUPPLY`.
- Times with odd offsets, a leap second or no zone. Texts with no-break spaces, a bare CR, NUL or stray words, and one of 50 MB. Names in Unicode.
- 2,000 commands sent ahead of their replies, a blank line among commands, half a line left hanging, ten minutes of silence, and 600 strangers for 96 slots. The gateway still got in.
- Eight links racing to correct the same reports, through failing writes and 19 kills. None of 112,172 confirmed texts was undone by an older one, or saved in part.
- A full memory and a file that can't grow. Writes got `ERR retry`, reads went on, and a restart had all that was confirmed. So did 25 copies of the folder taken while it was being written.
- Data from three earlier builds opens unchanged. Each of those builds refuses today's data, and leaves it whole.
- The largest roster: 5,000 workers with 100 supplies each, and a year of reports (26 million) and deliveries. `RESUPPLY` took 29 s and held up no text by more than 0.03 s. A restart took 40 s, memory peaked at 1.1 GB, and the folder had 1.9 GB.

### For the owner to decide
These are in addition to the list above, and are set up in the same way. They also work as README.md or NOTES.md says, and the worst come first.

1. **A worker who has left can still rewrite her reports, and nothing shows it.** Send `SENT P A1 W51 W52 SOAP 50`, report `W51 SOAP 0 14 100 0` and `W52 SOAP 0 14 6 0`, and send `STOP P SOAP`. `CALLS` has `short:80`, and A1 is `short`. Her text `FIX W52 SOAP 50 144 6 0` then empties both lists, and `HISTORY` has no sign of a correction. Whoever has her phone or is given her number can do the same, or be told her figures. Should a coordinator be able to shut a number out?
2. **One quiet day can leave a shelf empty for good.** Report `W47 SOAP 5 0 5 6`, and then `W48 SOAP 0 0 0 2`, as the five were lost. Send `CALLED P SOAP W48`, and report `0 0 0 7` for W49 to W53. Even `RESUPPLY 52` has `send=0 per_week=0.0 on_hand=0 calls=0`, and more empty weeks can't change that. Should a demand of zero with an empty shelf be `unknown`?
3. **A delivery that turns up after its `WRITEOFF` hides the next one's loss.** Send `SENT P A1 W49 W50 SOAP 30`, report W49 and W50 with nothing received, and write A1 off. Send `SENT P B2 W51 W52 SOAP 30`, which is lost. Report A1's 30 in W51, and nothing in W52. B2 is `done` with `arrived=30`, and the loss stays on A1.
4. **Skipping a report keeps a loss off `CALLS`.** After `W50 SOAP 0 14 500 0` and `W52 SOAP 0 14 6 0`, 480 have gone in a week, from a worker who uses 14. The only sign is W51 on `MISSING`.
5. **A repeated `CALLED` can settle a shortage that nobody phoned about.** Report `W52 SOAP 0 14 40 0` and `W53 SOAP 0 14 25 0`, and send `CALLED P SOAP W53`. After `FIX W53 SOAP 0 14 2 0`, the same `CALLED` takes `short:24` off `CALLS`, though its reply does show that. README.md says to resend a write that got no reply, and warns only of `ENTER` and `WRITEOFF`.
6. **A week that's nearly all empty lowers demand with no flag.** After four weeks of `70 70 1 0`, the report `W53 SOAP 0 1 0 6` takes `per_week` from 70.0 to 67.8, with `calls=0`. Unlike 6 above, this is how a worker would truly report handing out her last bar.
7. **A `TRACK` can start months from now by mistake.** For a new worker, `TRACK P W20 SOAP` gets `OK`, and means 2027-W20. Her report of W53 is refused, and `MISSING` is empty.
8. **A stopped supply's last delivery can't be recorded as arrived.** Report `W51 SOAP 0 14 40 0`, and send `SENT P A1 W51 W52 SOAP 30` and `STOP P SOAP`. W52's report is refused, even by `ENTER`, and `ARRIVED P A1 SOAP W52` gets `ERR bad_week`. A1 stays `on_way`, unless it's written off or the supply is tracked again.
9. **A reply can cost far more than its text.** A worker's 125 characters, naming 11 supplies that she doesn't have, get over 400 back. With 315 such supplies, the reply has 12,500 characters, or some 80 SMS parts.
