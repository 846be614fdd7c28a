# Village Supply Report Collector

A TCP line server for community health workers' weekly stock reports. An SMS gateway forwards each text, and the server checks it against the week before and words the reply. It estimates demand from the days that had stock. A coordinator reads what to send to whom, which reports are missing, which deliveries haven't arrived, and who needs a phone call.

## Running it

    stet build
    export GATEWAY_TOKENS=sms:change-this-gateway-token
    export COORDINATOR_TOKENS=amina:change-this-coordinator-token
    tmp/main --listen 127.0.0.1:7400 --data data

Each variable holds `name:token` pairs, separated by commas. If any token is under 16 bytes, the server exits with code 2, before it listens or touches the data folder. Make a real token random, since guesses from a local or private address, such as a tunnel's, aren't slowed down. The connection isn't encrypted, so put a tunnel in front of it for callers on another machine.

After the first start, set `DATA_THERE=1`, or a wrong `--data` path starts an empty store. Nothing backs that folder up.

Here is a session, such as you could type into `nc 127.0.0.1 7400`. Lines with `>` are sent.

    > LOGIN coordinator change-this-coordinator-token
    OK
    > ENROLL 0712345678 Achieng Otieno
    OK
    > TRACK 0712345678 2026-W50 SOAP
    OK

The gateway forwards three texts on a connection of its own. In the second, 60 is a slip for 6.

    > LOGIN gateway change-this-gateway-token
    OK
    > SMS +254712345678 2026-12-14T08:00:00+03:00 W50 SOAP 20 14 6 0
    REPLY 2026-W50: SOAP saved, has no week before to check against.
    > SMS +254712345678 2026-12-21T08:00:00+03:00 W51 SOAP 14 14 60 0
    REPLY 2026-W51: SOAP saved, is 54 over (6+14-14 is 6, not 60).
    > SMS +254712345678 2026-12-28T08:00:00+03:00 W52 SOAP 0 6 0 4
    REPLY 2026-W52: SOAP saved, is 54 short (60+0-6 is 54, not 0).
    > SMS +254712345678 2026-12-28T08:10:00+03:00 FIX W51 SOAP 14 14 6 0
    REPLY 2026-W51: SOAP saved, adds up. 2026-W52 now adds up.

She used 34 bars in three weeks, but had soap on only 17 days. So her demand is 14 a week, and not 11.

    > LOGIN coordinator change-this-coordinator-token
    OK
    > RESUPPLY
    +254712345678 SOAP send=56 per_week=14.0 stocked_days=17 on_hand=0 as_of=2026-W52 on_way=0 expected=0 calls=0 name=Achieng Otieno
    END

## What a worker texts

    W52 SOAP 10 4 26 0, NETS 0 2 0 3

That's the week, and then each supply with the amounts **received**, **used** and **remaining**, and the **days without stock**. To correct a report, send it again with `FIX` in front, before the week. A `FIX` in a supply's place is answered with that advice, unless a number follows, which makes it a supply's name. Case doesn't matter, and commas between figures are optional. A number can't have one in it, so write `1200`.

Weeks are ISO weeks, Monday to Sunday, in Kenya's time. A week can be reported from its Sunday on. `W52` is the nearest week with that number, and `2026-W52` names any.

## The protocol
A request is one line, of up to 4,096 bytes. The first is `LOGIN gateway token` or `LOGIN coordinator token`. A request that's rejected gets `ERR word` (src/rejection.stet has the words) and changes nothing. The exception is `ERR retry`: after that, or after no reply, a write may or may not have been saved, so send it again. A repeated `ENTER` counts as new and would replace a correction made in between, so read `HISTORY` first. A repeated `WRITEOFF` would also write off whatever a correction in between made outstanding, so read `DELIVERIES` first.

**The gateway** has one command, `SMS phone time text`, where `time` is when the worker sent the text, in RFC 3339. The answer is `REPLY` and the text to send back. It's safe to deliver a text again, with the same time. The gateway must replace any line breaks in a text with spaces, or a sender could write commands of their own. A reply quotes the worker's figures, so whoever has the gateway's token can learn them, though not a name or a list. It tells of every supply in the text and has no longest size, since cutting it could hide a difference.

**The gateway's and the server's clocks need to agree.** A text goes by the gateway's clock, and an `ENTER` by the server's. For as long after an `ENTER` as they differ by, a fast gateway's delayed `FIX` can undo it, and a slow gateway's new `FIX` is refused.

**A coordinator** has the rest. A list has a line for each entry, and then `END`.

| Command | What it does |
|-|-|
| `ENROLL phone name` | Adds a worker, or renames one |
| `TRACK phone week supply…` | Expects reports of these supplies from that week on. The worker's other supplies stay as they are |
| `STOP phone supply…` | Stops expecting them, and stops taking texts about them |
| `ENTER phone text` | Takes a report or a `FIX` by hand, as if the worker had just texted it. Such a `FIX` always replaces the report |
| `CALLED phone supply week` | Takes a report off `CALLS`, until its figures or its opening stock change |
| `SENT phone ref left due supply amount…` | Records a delivery of one or more supplies, each with its amount |
| `WRITEOFF phone ref supply` | Writes off what's now outstanding of that delivery, for good. It's for a loss or a mistyped `SENT` |
| `ARRIVED phone ref supply week` | Ticks off a delivery as having come in that week. It can't be taken back |
| `DELIVERIES [phone]` | Lists every delivery that's outstanding, or all of one worker's, by phone, supply, due week and ref |
| `RESUPPLY [weeks]` | Lists what to send, so that each worker is expected to have 4 weeks of stock, or as many as are given |
| `MISSING [week]` | Lists the weeks that have ended with no report, optionally from this one on |
| `CALLS` | Lists the flagged reports |
| `HISTORY phone supply` | Lists all of a worker's reports of one supply |
| `ROSTER` | Lists the workers and their supplies |

A new worker's number gets `ERR bad_phone` if it begins with +254 and that isn't followed by exactly nine digits, the first of them not 0. Any other country's has 8 to 15 digits after the plus. Every command works for a worker who's already saved, whatever their number.

In `TRACK` and `MISSING`, a week without its year gets `ERR bad_week` if it would be later than next week. So in January, write `2026-W20` or `2027-W20`, and not `W20`.

If any supply in a `TRACK` is already tracked from an earlier week, the whole line gets `ERR already_tracked`. The same week is `OK`, so a repeat is safe, and an earlier one moves the first week back. To move a first week later on purpose, `STOP` the supply and then `TRACK` it.

In a forwarded text, a stopped supply gets `NOT saved: it is not on your list.` and changes nothing, even in a `FIX` or a repeat. So when a worker leaves, `STOP` all of her supplies. `ENTER` can still correct their reports, and so can she once they're tracked again.

In `RESUPPLY`, demand is from the latest 28 days with stock, and flagged reports count toward it. `on_hand` is from the latest report, whose week is `as_of`, and `calls` counts that supply's open calls. `send=unknown` means that someone has to choose a delivery. Either no day with stock has been reported, or `per_week` is 0.0 and `expected` is 0.

A report is flagged if its `balance` is `short:N`, `over:N` or `short_at_least:N`. The last is for one with no week before, which couldn't add up even from an empty shelf. Any other with no week before stays `unchecked` until that week is reported. A report is also flagged if its days without stock contradict its counts, which shows as an `oddity`: `used_without_stock`, `never_had_stock` or `never_ran_out`.

## Deliveries

    > SENT 0712345678 a1 2026-W51 2026-W52 SOAP 30
    OK
    > DELIVERIES
    +254712345678 SOAP ref=A1 left=2026-W51 due=2026-W52 amount=30 arrived=14 written_off=0 state=short name=Achieng Otieno
    END

`ref` is the waybill: 1 to 20 letters, digits and hyphens, in any case. `left` is the week when the delivery left, which can't be after the current one, and it's `due` 0 to 12 weeks later. An amount is 1 to 1,000,000, each supply is named once, and a stopped supply is accepted.

Each worker has their own refs. Repeating one with the same weeks, supplies and amounts is `OK` and changes nothing, and any other reuse gets `ERR ref_used`. A week without its year means another one after six months, so a repeat of that can be rejected, but it still changes nothing.

**Arrivals** come from `ARRIVED` (below), and from each supply's reports as they now stand, flagged or not, oldest week first. What a report says was received fills the deliveries that had left by its week: first those due that very week, and then the others by due week. Ties go by ref, in byte order. Each takes at most what's *outstanding*, which is what was sent, less what has arrived and what's written off. Any surplus came from elsewhere, and isn't carried forward.

**Texts name no waybill.** So when deliveries overlap, the one shown short may not be the one that was lost. One that came early can even fill an older one that was lost, and stay on its way until its due week is reported. `ARRIVED` puts that right.

A delivery's `state` is the first of these that fits.

| State | Meaning |
|-|-|
| `done` | Nothing is outstanding |
| `on_way` | The supply has no report for the due week or any later one |
| `short` | Every week from `left` through `due` has a report |
| `unconfirmed` | It may have come in a week with no report |

In `RESUPPLY`, `on_way` totals what's outstanding in that state, and `send` tops up `expected`. That starts from `on_hand`. Each week after `as_of` that has ended adds what's on its way and due that week, and then takes off a week's demand, unrounded, stopping at zero. The result is rounded down, and the rest of what's on its way is added. It's `unknown` when demand is.

**Cover must include the time on the road.** `expected` counts all that's on its way, however far off it's due, and takes off nothing for the weeks until then. So for four weeks of stock with two-week deliveries, ask for `RESUPPLY 6`.

### Ticking off a delivery
When a worker skips a report, that week's delivery stays `unconfirmed`. Once a phone call has settled that it came, record the week with `ARRIVED`. Here, Achieng has reported 2026-W50 but not 2026-W49.

    > SENT 0712345678 B2 2026-W48 2026-W49 SOAP 25
    OK
    > ARRIVED 0712345678 B2 SOAP 2026-W49
    OK

In that week, the delivery takes all that earlier weeks left outstanding, which counts in its `arrived`. So it's `done` for good, and receipts in later weeks go to other deliveries. That works in any state, since a delivery may have come early or late. What's written off stays written off. `RESUPPLY` goes by the new arrivals, but `ARRIVED` isn't a report, so it changes nothing in `HISTORY`, `MISSING`, `CALLS` or demand.

**An `ARRIVED` can't be taken back,** and its week can't be changed, so check the ref, the supply and the week first. Naming the same week again is always `OK` and changes nothing, and naming another gets `ERR already_arrived`. As in `SENT`, a week without its year means another one after six months.

`ARRIVED` can also say which waybill a report's receipts were, as when a delivery that came early has filled one that was lost, or a mistyped `SENT` has taken the right one's units.

The first time, the week must be no earlier than `left`, and be one of these. Otherwise it gets `ERR bad_week`. An unknown worker or delivery is refused as by `WRITEOFF`.
- It has no report of that supply, and is before the supply's latest report.
- It has a report, which may be the latest, and that says something was received. That's at least what this delivery, and any others ticked off in that week, would take in it together.

**If the week has a report, now or later,** its receipts are taken to include what was ticked off in it, and only the rest fills other deliveries. A delivery that loses units this way is outstanding again, even after a `WRITEOFF`, and another `WRITEOFF` clears it.

**A delivery that came only in part can't be ticked off in a reported week,** since it would take more than came. **And a later correction doesn't undo the tick.** If the week's report comes to say that less came, or nothing, the delivery stays `done`, and no list points that out. The same goes if it loses an earlier week's units, to a correction, a `SENT` or another `ARRIVED`. So tick off the oldest week first.

## What's proved
**Checks**
- If the week before has a report, a report balances exactly when opening stock plus receipts minus use is what remains. Otherwise it's flagged, with the exact difference. Its opening stock is what the week before says now.
- A report is flagged for nothing else, except days without stock that contradict its counts or, with no week before, figures that couldn't add up even from an empty shelf.

**Texts and corrections**
- No forwarded text changes a stopped supply's reports, or ends a call about them. The reply counts that supply as not on the sender's list. The next two points are about every other supply in a text, and all of those in an `ENTER`.
- Once an enrolled worker's text has been read, each of its supplies is filed, however many it has. A week's first report is saved exactly when it's due, and a correction replaces its original exactly when it was sent later or a coordinator entered it. Nothing else changes, except that calls about the old figures end, and a text with a mistake changes nothing at all.
- The reply counts a supply as saved exactly when the figures sent are the ones that are kept. It has fresh checks of that week and the following one. Putting this into words is only tested.
- A forwarded text has the time that the gateway gave. That may be any time in the past, or up to five minutes ahead and no more. An `ENTER` has the server's time, or a microsecond after the report that it replaces, if that's later.
- No command removes a report, a worker or a worker's supply, or replaces a report with one that was sent earlier or at the same time. None saves a report for a supply that its worker has never had tracked.

**The coordinator's commands**
- Once it's been read and accepted, an `ENROLL`, `TRACK`, `STOP` or `CALLED` changes the worker, the supplies or the call that it names, and nothing else.
- While a supply stays tracked, a week that was due stays due. So no `TRACK` takes one of its weeks off `MISSING`, or shuts out a report that would have been saved.
- A `TRACK` that's been read gets `ERR already_tracked` exactly when one of its supplies is tracked from an earlier week.
- No command adds a worker whose number fails the check of Kenyan numbers. An `ENROLL` that's been read gets `ERR bad_phone` exactly when it would add one, and a saved worker can always be renamed. Which numbers that check passes is only tested.
- The other reasons for rejecting these commands are only tested.

**Deliveries**
- A `SENT` that's been read is accepted exactly when its worker and supplies are known, and its ref is new or says the same as before. A new one is saved in full, and touches nothing else. One whose ref has been used changes nothing.
- A `WRITEOFF` that's been read is accepted exactly when the worker and the delivery exist. It writes off just what hadn't arrived, and touches nothing else.
- An `ARRIVED` that's been read is accepted exactly when the rules above say, and otherwise gets the error that they give. It saves that delivery's week and nothing else, so it never changes a report or a write-off. A repeat changes nothing. For a week with a report, working out what the deliveries would take in it is only tested.
- No command removes a delivery, changes its weeks or amount, lowers what's written off, or changes or clears the week that it was ticked off in. Only `SENT` adds one, and only `WRITEOFF` and `ARRIVED` change one.
- A delivery that's ticked off is `done`, whatever the reports say.
- No delivery's arrived plus written off exceeds its amount. Leaving out those that are ticked off, a supply's arrivals total no more than its reports say was received.

**Sharing out one report's receipts**
- Deliveries that were ticked off in an earlier week get none of them.
- Those that were ticked off in the report's own week are filled first, even if it says that less came. Other deliveries get no more than what's left.
- What's left only goes to deliveries that had left the store by that week, in the order above. There's a surplus only if all of those are done.

These three are proved for one report at a time. It's only tested that each report is shared out once, under its own week and oldest first, and that a ticked-off delivery still takes its share of earlier weeks' receipts. So which delivery shows as short rests partly on tests, and so do the amounts on their way in `RESUPPLY`.

**Each worker's part of a list**
- `RESUPPLY` has every tracked supply, and no other. Demand is the use on the latest 28 days with stock, however far back they are. The amount is the least that lasts the weeks asked for, on top of the expected stock.
- The amount is never 0 for a worker who's expected to have none. It's unknown exactly when demand is, or when demand and the expected stock are both zero.
- The expected stock follows the steps above, from what the latest week's report says was left. It and `on_way` count what's outstanding of the deliveries in the state `on_way`, and nothing that's short, unconfirmed or written off. A delivery that came early can still be in that state, and is then counted on top of the stock on hand.
- A new report of a week of empty shelves, with nothing used, leaves that demand as it was. One that has seven days without stock and yet some use is flagged and counts as one day with stock, so it can lower demand.
- With the same counts and deliveries, reporting more days without stock never lowers demand or the resupply. At most, a demand or a resupply of zero becomes unknown.
- `MISSING` has a week exactly when it's in the range asked for, is due, and has no report.
- `CALLS` has exactly the flagged reports with no call on record for their present figures. Only `CALLED` records a call, and only for one report. It stays on record exactly until that report's figures or opening stock change.
- A worker's `DELIVERIES` has every one of their deliveries and no other, each in the first state that fits. Their order, and leaving those that are done out of the full list, are only tested.

**Access**
- A request is only carried out in a role whose token its connection has given. Only a coordinator is sent a list, and all that the gateway can do is forward a text.
- The reply to a text, or its rejection, depends on nothing that's stored except whether the sender is enrolled, and their own supplies and reports. For a forwarded text, it doesn't depend on a stopped supply's reports either. This says nothing of timing, or of `ERR retry`.
- A write is only confirmed after the store has said that it's on disk.

The proofs take the libraries at their word, for the store's tables and syncing, for comparing tokens and for reading times.

## What's checked at run time
The store also tests every write against the rules about removing, replacing and saving reports and deliveries, and refuses one that breaks them. Phone numbers, names, supplies, refs, amounts and counts are checked against their types as they're read.

## What's only tested
- Reading the words of a text, a login or a command, the calendar of weeks, the checks of the weeks in a `SENT`, a `TRACK` or a `MISSING`, and reading the clock and the tokens.
- That the server won't start with a token under 16 bytes.
- The wording of replies and lists, including the numbers in them.
- Passing a list's weeks from the command and the clock to the proved code, and sending every worker's lines, once each and in order.
- `ROSTER`, `HISTORY`, the `calls` count in `RESUPPLY`, and the limits on sizes and silence.
- That a rejected command changes nothing, that a confirmed report, delivery, write-off or `ARRIVED` survives a crash or a power failure, and that an earlier build's data opens (test/old_store and test/old_deliveries).

src/sessions.tests generates sessions of every command, for three workers and three supplies over more than a year, and compares each whole reply with the plain model in src/model.tests. src/main.tests plays such sessions against the real server between simulated power failures, and tests races and a failing disk. test/full_roster.py runs the built server with 5,000 workers, one of them with ten years of weekly deliveries, and test/short_token.py starts it with tokens that are too short.

## The code
In src/, **figures** has the checks, **demand** the estimate, **gaps** the missing weeks, **deliveries** what was sent, **arrivals** what has come, **forecast** the expected stock, and **state** the stored tables and corrections. **texts** and **replies** are what workers write and read. **protocol** parses a line, and **commands** carries out a write. **findings** works out what the lists say, and **listings** words them. **talk** runs a connection, and **privacy** is only a proof.
