# Village Supply Report Collector

Community health workers in Kenya text a weekly count of supplies such as soap, gloves and bed nets. This server takes those texts from an SMS gateway, checks each against the week before, and words the reply. It estimates demand from the days that had stock, so empty shelves don't make a village seem to need less. A coordinator asks it what to send to whom, which reports are missing, which deliveries haven't arrived, and who needs a phone call.

## Try it
In the project's folder, build the server and start it in an empty one.

    stet build
    server="$PWD/tmp/main"
    cd "$(mktemp -d)"
    export GATEWAY_TOKENS=sms:change-this-gateway-token
    export COORDINATOR_TOKENS=amina:change-this-coordinator-token
    "$server" --listen 127.0.0.1:7400 --data data

Then open two connections, by running `nc 127.0.0.1 7400` in two other terminals. One is the coordinator's, and the other stands in for the gateway. Below, `coordinator>` or `gateway>` says which one to type the rest of the line into, and the server's answer follows it.

The coordinator enrolls a worker, who has to report her soap from week 50 of 2026.

    coordinator> LOGIN coordinator change-this-coordinator-token
    OK
    coordinator> ENROLL 0712345678 Achieng Otieno
    OK
    coordinator> TRACK 0712345678 2026-W50 SOAP
    OK

The gateway forwards four texts from her. Each gives the bars that she received, used and has left, and her days without stock. In the second, 60 is a slip for 6, which the fourth corrects.

    gateway> LOGIN gateway change-this-gateway-token
    OK
    gateway> SMS +254712345678 2026-12-14T08:00:00+03:00 W50 SOAP 20 14 6 0
    REPLY 2026-W50: SOAP saved, has no week before to check against.
    gateway> SMS +254712345678 2026-12-21T08:00:00+03:00 W51 SOAP 14 14 60 0
    REPLY 2026-W51: SOAP saved, is 54 over (6+14-14 is 6, not 60).
    gateway> SMS +254712345678 2026-12-28T08:00:00+03:00 W52 SOAP 0 6 0 4
    REPLY 2026-W52: SOAP saved, is 54 short (60+0-6 is 54, not 0).
    gateway> SMS +254712345678 2026-12-28T08:10:00+03:00 FIX W51 SOAP 14 14 6 0
    REPLY 2026-W51: SOAP saved, adds up. 2026-W52 now adds up.

The coordinator asks what to send.

    coordinator> RESUPPLY
    +254712345678 SOAP send=56 per_week=14.0 stocked_days=17 on_hand=0 as_of=2026-W52 on_way=0 expected=0 calls=0 name=Achieng Otieno
    END

Achieng used 34 bars in three weeks, but had soap on only 17 days. So her demand is 14 a week, and not 11, and she needs 56 to last four weeks.

## How far you can trust it
It's **proved**, for every input, that a report which doesn't add up is flagged with the exact difference, and that a later correction of a tracked supply replaces its original and rechecks the following week. It's also proved that a new report of a week of empty shelves, with nothing used, leaves demand as it was, that no command removes a report or a delivery, and that only a coordinator can read the lists.

It's **only tested** that texts and commands are read correctly, that replies and lists are worded correctly, and that what was confirmed survives a crash. Which of several deliveries shows as short rests partly on tests too.

The rest of this page is for reference. Read [Limits](#limits) before you rely on the lists, and [What's proved](#whats-proved) for the exact promises.

## Running it for real
`GATEWAY_TOKENS` and `COORDINATOR_TOKENS` each hold `name:token` pairs, separated by commas. If any token is under 16 bytes, the server exits with code 2, before it listens or touches the data folder. Make a real token random, since guesses from a local or private address, such as a tunnel's, aren't slowed down. The connection isn't encrypted, so put a tunnel in front of it for callers on another machine.

After the first start, set `DATA_THERE=1`, or a wrong `--data` path starts an empty store. Nothing backs that folder up. **Copy the data folder before an upgrade,** since an earlier build may refuse data that a newer one has written.

## What a worker texts

    W52 SOAP 10 4 26 0, NETS 0 2 0 3

That's the week, and then each supply with the amounts **received**, **used** and **remaining**, and the **days without stock**. To correct a report, send it again with `FIX` in front, before the week. A `FIX` in a supply's place is answered with that advice, unless a number follows, which makes it a supply's name. Case doesn't matter, and commas between figures are optional. A number can't have one in it, so write `1200`.

Weeks are ISO weeks, Monday to Sunday, in Kenya's time. A week can be reported from its Sunday on. `W52` is the nearest week with that number, and `2026-W52` names any.

## The protocol
A request is one line. The first is `LOGIN gateway token` or `LOGIN coordinator token`, and the connection keeps that role. A bad login, a line that isn't a command, or ten minutes of silence closes the connection.

A request that's rejected gets one of the [errors](#errors) and changes nothing. The exception is `ERR retry`. After that, or after no reply, a write may or may not have been saved, so send it again. [Limits](#limits) says what to read before you repeat an `ENTER`, a `CALLED` or a `WRITEOFF`.

### The gateway
The gateway has one command, `SMS phone time text`, where `time` is when the worker sent the text, in RFC 3339. The answer is `REPLY` and the text to send back. It's safe to deliver a text again, with the same time. The gateway must replace any line breaks in a text with spaces, or a sender could write commands of their own.

### The coordinator
A coordinator has the other commands. A list has a line for each entry, and then `END`.

| Command | What it does |
|-|-|
| `ENROLL phone name` | Adds a worker, or renames one |
| `TRACK phone week supply…` | Expects reports of these supplies from that week on. The worker's other supplies stay as they are |
| `STOP phone supply…` | Stops expecting them, and stops taking texts about them |
| `ENTER phone text` | Takes a report or a `FIX` by hand, as if the worker had just texted it. Such a `FIX` always replaces the report |
| `CALLED phone supply week` | Takes a report off `CALLS`, until its figures or its opening stock change. The reply has those figures |
| `SENT phone ref left due supply amount…` | Records a delivery of one or more supplies, each with its amount |
| `WRITEOFF phone ref supply` | Writes off what's now outstanding of that delivery, for good. It's for a loss or a mistyped `SENT` |
| `ARRIVED phone ref supply week` | Ticks off a delivery as having come in that week. It can't be taken back |
| `DELIVERIES [phone]` | Lists every delivery that's outstanding, or all of one worker's, by phone, supply, due week and ref |
| `RESUPPLY [weeks]` | Lists what to send, so that each worker is expected to have 4 weeks of stock, or as many as are given |
| `MISSING [week]` | Lists the weeks that have ended with no report, optionally from this one on |
| `CALLS` | Lists the flagged reports |
| `HISTORY phone supply` | Lists all of a worker's reports of one supply |
| `ROSTER` | Lists the workers and their supplies |

A new worker's number gets `ERR bad_phone` if it begins with +254 and that isn't followed by exactly nine digits, the first of them not 0. Any other country's has 8 to 15 digits after the plus. Every command works for a worker who's already saved, whatever their number.

In `TRACK` and `MISSING`, a week without its year gets `ERR bad_week` if it would be later than next week. So in January, write `2026-W20` or `2027-W20`, and not `W20`.

If any supply in a `TRACK` is already tracked from an earlier week, the whole line gets `ERR already_tracked`. The same week is `OK`, so a repeat is safe, and an earlier one moves the first week back. To move a first week later on purpose, `STOP` the supply and then `TRACK` it.

In a forwarded text, a stopped supply gets `NOT saved: it is not on your list.` and changes nothing, even in a `FIX` or a repeat. So when a worker leaves, `STOP` all of her supplies. `ENTER` can still correct their reports, and so can she once they're tracked again.

A report is flagged if its `balance` is `short:N`, `over:N` or `short_at_least:N`. The last is for one with no week before, which couldn't add up even from an empty shelf. Any other with no week before stays `unchecked` until that week is reported. A report is also flagged if its days without stock contradict its counts, which shows as an `oddity`: `used_without_stock`, `never_had_stock` or `never_ran_out`.

### Errors
| After `ERR` | Why |
|-|-|
| `bad_login` | The first line isn't a `LOGIN` with a role and one of that role's tokens |
| `forbidden` | The command is for the other role |
| `unknown_command` | The first word isn't a command |
| `bad_arguments` | There are too many or too few words, or a `SENT` names a supply twice |
| `bad_phone`, `bad_name`, `bad_supply`, `bad_ref`, `bad_amount`, `bad_cover` | That argument has the wrong form, or is out of range |
| `bad_week` | The word isn't a week, or it's one that this `TRACK`, `MISSING`, `SENT` or `ARRIVED` can't take |
| `bad_time` | The time isn't in RFC 3339, or it's over five minutes ahead of the server's clock |
| `unknown_worker`, `unknown_supply` | The number isn't enrolled, or the supply has never been tracked for that worker |
| `already_tracked` | A supply in a `TRACK` is tracked from an earlier week |
| `no_report`, `not_flagged` | The week in a `CALLED` has no report, or its report isn't flagged |
| `ref_used` | The worker has a different waybill with that ref |
| `no_delivery` | The worker has no waybill with that ref and that supply |
| `already_arrived` | The delivery was ticked off in another week |
| `too_long`, `full` | The line is too long, or the roster has no more room |
| `retry` | The server can't do it just now |

## Deliveries
This goes on from the first example. Achieng was sent 30 bars, and has reported only 14 since they left.

    coordinator> SENT 0712345678 a1 2026-W51 2026-W52 SOAP 30
    OK
    coordinator> DELIVERIES
    +254712345678 SOAP ref=A1 left=2026-W51 due=2026-W52 amount=30 arrived=14 written_off=0 state=short name=Achieng Otieno
    END

`ref` is the waybill: 1 to 20 letters, digits and hyphens, in any case. `left` is the week when the delivery left, which can't be after the current one, and it's `due` 0 to 12 weeks later. Each supply is named once, and a stopped supply is accepted.

Each worker has their own refs. Repeating one with the same weeks, supplies and amounts is `OK` and changes nothing, and any other reuse gets `ERR ref_used`.

### Arrivals
Arrivals come from `ARRIVED`, and from each supply's reports as they now stand, flagged or not, oldest week first. What a report says was received fills the deliveries that had left by its week: first those due that very week, and then the others by due week. Ties go by ref, in byte order. Each takes at most what's *outstanding*, which is what was sent, less what has arrived and what's written off. Any surplus came from elsewhere, and isn't carried forward.

A delivery's `state` is the first of these that fits.

| State | Meaning |
|-|-|
| `done` | Nothing is outstanding |
| `on_way` | The supply has no report for the due week or any later one |
| `short` | Every week from `left` through `due` has a report |
| `unconfirmed` | It may have come in a week with no report |

### Ticking off a delivery
`ARRIVED` records the week in which a delivery came, once a phone call has settled it. Use it when the worker skipped that week's report, so that the delivery is `unconfirmed`, or when a report's receipts have gone to the wrong waybill. Here, Achieng has no report for 2026-W49.

    coordinator> SENT 0712345678 B2 2026-W48 2026-W49 SOAP 25
    OK
    coordinator> ARRIVED 0712345678 B2 SOAP 2026-W49
    OK

**It can't be taken back,** so check the ref, the supply and the week first. A delivery in any state can be ticked off, since it may have come early or late. The server checks these in order:

1. The worker and the delivery have to exist, or it gets `ERR unknown_worker` or `ERR no_delivery`.
2. If the delivery is already ticked off, the same week is `OK` and changes nothing, and any other gets `ERR already_arrived`.
3. The week can't be before the delivery left, or it gets `ERR bad_week`.
4. The supply's reports have to allow that week, or it gets `ERR bad_week`. A week with no report has to be before the supply's latest report. A week with a report has to have received something, and at least what this delivery and any others ticked off in it would take together.

Once it's accepted, it has these effects:

1. In that week, the delivery takes all that earlier weeks left outstanding, which counts in its `arrived`. What's written off stays written off.
2. If the week has a report, now or later, its receipts are taken to include what was ticked off in it, and only the rest fills other deliveries. A delivery that loses units this way is outstanding again, even after a `WRITEOFF`, and another `WRITEOFF` clears it.
3. The delivery is `done` for good, so receipts in later weeks go to other deliveries.
4. `RESUPPLY` goes by the new arrivals. `ARRIVED` isn't a report, so it changes nothing in `HISTORY`, `MISSING`, `CALLS` or demand.

## Resupplies
In `RESUPPLY`, demand is from the latest 28 days with stock, and flagged reports count toward it. `on_hand` is from the latest report, whose week is `as_of`, and `calls` counts that supply's open calls. `send=unknown` means that someone has to choose a delivery. Either no day with stock has been reported, or `per_week` is 0.0 and `expected` is 0.

`on_way` totals what's outstanding of the deliveries in that state, and `send` tops up `expected`. That starts from `on_hand`. Each week after `as_of` that has ended adds what's on its way and due that week, and then takes off a week's demand, unrounded, stopping at zero. The result is rounded down, and the rest of what's on its way is added. It's `unknown` when demand is.

## Limits
**Sending a line again**
- A repeated `ENTER` counts as new, and would replace a correction made in between. So read `HISTORY` first.
- A repeated `CALLED` settles the report as it now stands, even if it was corrected after the call. So read `CALLS` first.
- A repeated `WRITEOFF` would also write off whatever a correction in between made outstanding. So read `DELIVERIES` first.
- A week without its year means another one after six months. So a `SENT` or an `ARRIVED` that's repeated that late can be rejected, though it still changes nothing.

**Reports**
- A loss in a week with no report shows only as that week on `MISSING`.
- A report can be corrected but never withdrawn, even one that was filed under the wrong week.
- The gateway's and the server's clocks need to agree. A text goes by the gateway's clock, and an `ENTER` by the server's. For as long after an `ENTER` as they differ by, a fast gateway's delayed `FIX` can undo it, and a slow gateway's new `FIX` is refused.
- A reply quotes the worker's figures, so whoever has the gateway's token can learn them, though not a name or a list.

**Deliveries**
- Texts name no waybill. So when deliveries overlap, the one shown short may not be the one that was lost. One that came early can even fill an older one that was lost, and stay on its way until its due week is reported. A mistyped `SENT` can take the right one's units too. `ARRIVED` puts these right.
- A delivery that turns up after its `WRITEOFF` fills the next one, and can hide that one's loss.
- A stopped supply's last delivery stays `on_way`, unless it's written off or the supply is tracked again. That's because the report of its due week is refused.
- Cover must include the time on the road. `expected` counts all that's on its way, however far off it's due, and takes off nothing for the weeks until then. So for four weeks of stock with two-week deliveries, ask for `RESUPPLY 6`.

**Ticking off**
- A delivery that came only in part can't be ticked off in a reported week, since it would take more than came.
- Nothing undoes a tick. If its week's report comes to say that less came, or nothing, the delivery stays `done`, and no list points that out. The same goes if it loses an earlier week's units, to a correction, a `SENT` or another `ARRIVED`.
- `ARRIVED` checks only the week that it names. Ticking off an earlier week afterward can take units that a later week's tick relied on, and then more shows as arrived than was received. So tick off the oldest week first.

**Sizes**
- There's room for 5,000 workers, with 100 supplies each, including stopped ones.
- A line has up to 4,096 bytes, and a worker's name up to 100. A supply has up to 20 letters, digits and hyphens, and begins with a letter.
- A count is at most 1,000,000, a delivery's amount is 1 to 1,000,000, and cover is 1 to 52 weeks.
- A reply tells of every supply in the text and has no longest size, since cutting it could hide a difference.

## What's proved
**Checks**
- If the week before has a report, a report balances exactly when opening stock plus receipts minus use is what remains. Otherwise it's flagged, with the exact difference. Its opening stock is what the week before says now.
- A report is flagged for nothing else, except days without stock that contradict its counts or, with no week before, figures that couldn't add up even from an empty shelf.

**Texts and corrections**
- No forwarded text changes a stopped supply's reports, or ends a call about them. The reply counts that supply as not on the sender's list. The next two points are about every other supply in a text, and all of those in an `ENTER`.
- Once an enrolled worker's text has been read, each of its supplies is filed, however many it has. A week's first report is saved exactly when that week needs one, and a correction replaces its original exactly when it was sent later or a coordinator entered it. Nothing else changes, except that calls about the old figures end, and a text with a mistake changes nothing at all.
- The reply counts a supply as saved exactly when the figures sent are the ones that are kept. For a supply that's saved, it has fresh checks of that week and the following one. Putting this into words is only tested.
- A forwarded text has the time that the gateway gave. That may be any time in the past, or up to five minutes ahead and no more. An `ENTER` has the server's time, or a microsecond after the report that it replaces, if that's later.
- No command removes a report, a worker or a worker's supply, or replaces a report with one that was sent earlier or at the same time. None saves a report for a supply that its worker has never had tracked.

**The coordinator's commands**
- Once it's been read and accepted, an `ENROLL`, `TRACK`, `STOP` or `CALLED` changes the worker, the supplies or the call that it names, and nothing else.
- While a supply stays tracked, a week that needed a report goes on needing one. So no `TRACK` takes one of its weeks off `MISSING`, or shuts out a report that would have been saved.
- A `TRACK` that's been read gets `ERR already_tracked` exactly when one of its supplies is tracked from an earlier week.
- No command adds a worker whose number fails the check of Kenyan numbers. An `ENROLL` that's been read gets `ERR bad_phone` exactly when it would add one, and a saved worker can always be renamed. Which numbers that check passes is only tested.
- The other reasons for rejecting these commands are only tested.

**Deliveries**
- A `SENT` that's been read is accepted exactly when its worker and supplies are known, and its ref is new or says the same as before. A new one is saved in full, and touches nothing else. One whose ref has been used changes nothing.
- A `WRITEOFF` that's been read is accepted exactly when the worker and the delivery exist. It writes off just what hadn't arrived, and touches nothing else.
- An `ARRIVED` that's been read is accepted exactly when "Ticking off a delivery" says, and otherwise gets the error that it gives. It saves that delivery's week and nothing else, so it never changes a report or a write-off. A repeat changes nothing. For a week with a report, working out what the deliveries would take in it is only tested.
- No command removes a delivery, changes its weeks or amount, lowers what's written off, or changes or clears the week that it was ticked off in. Only `SENT` adds one, and only `WRITEOFF` and `ARRIVED` change one.
- A delivery that's ticked off is `done`, whatever the reports say.
- No delivery's arrived plus written off exceeds its amount. Leaving out those that are ticked off, a supply's arrivals total no more than its reports say was received.

**Sharing out one report's receipts**
- Deliveries that were ticked off in an earlier week get none of them.
- Those that were ticked off in the report's own week are filled first, even if it says that less came. Other deliveries get no more than what's left.
- What's left only goes to deliveries that had left the store by that week, in the order that "Arrivals" gives. There's a surplus only if all of those are done.

These three are proved for one report at a time. It's only tested that each report is shared out once, under its own week and oldest first, and that a ticked-off delivery still takes its share of earlier weeks' receipts. So which delivery shows as short rests partly on tests, and so do the amounts on their way in `RESUPPLY`.

**Each worker's part of a list**
- `RESUPPLY` has every tracked supply, and no other. Demand is the use on the latest 28 days with stock, however far back they are. The amount is the least that lasts the weeks asked for, on top of the expected stock.
- The amount is never 0 for a worker who's expected to have none. It's unknown exactly when demand is, or when demand and the expected stock are both zero.
- The expected stock follows the steps in "Resupplies", from what the latest week's report says was left. It and `on_way` count what's outstanding of the deliveries in the state `on_way`, and nothing that's short, unconfirmed or written off. A delivery that came early can still be in that state, and is then counted on top of the stock on hand.
- A new report of a week of empty shelves, with nothing used, leaves that demand as it was. One that has seven days without stock and yet some use is flagged and counts as one day with stock, so it can lower demand.
- With the same counts and deliveries, reporting more days without stock never lowers demand or the resupply. At most, a demand or a resupply of zero becomes unknown.
- `MISSING` has a week exactly when it's in the range asked for, needs a report, and has none.
- `CALLS` has exactly the flagged reports with no call on record for their present figures. Only `CALLED` records a call, and only for one report. It stays on record exactly until that report's figures or opening stock change.
- A worker's `DELIVERIES` has every one of their deliveries and no other, each in the first state that fits. Their order, and leaving those that are done out of the full list, are only tested.

**Access**
- A request is only carried out in a role whose token its connection has given. Only a coordinator is sent a list, and all that the gateway can do is forward a text.
- The reply to a text, or its rejection, depends on nothing that's stored except whether the sender is enrolled, and their own supplies and reports. For a forwarded text, it doesn't depend on a stopped supply's reports either. This says nothing of timing, or of `ERR retry`.
- A write is only confirmed after the store has said that it's on disk.

The proofs take the libraries at their word, for the store's tables and syncing, for comparing tokens and for reading times.

## What's checked at run time
The store also tests every write against the rules about removing, replacing and saving reports and deliveries, and refuses one that breaks them. Phone numbers, names, supplies, refs, amounts and counts are checked against their types as they're read.

## What's only tested
- Reading the words of a text, a login or a command, the calendar of weeks, the checks of the weeks in a `SENT`, a `TRACK` or a `MISSING`, and reading the clock and the tokens.
- That the server won't start with a token under 16 bytes.
- The wording of replies and lists, including the numbers in them.
- Passing a list's weeks from the command and the clock to the proved code, and sending every worker's lines, once each and in order.
- `ROSTER`, `HISTORY`, the `calls` count in `RESUPPLY`, and the limits on sizes and silence.
- That a rejected command changes nothing, that a confirmed report, delivery, write-off or `ARRIVED` survives a crash or a power failure, and that an earlier build's data opens (test/old_store and test/old_deliveries).

src/sessions.tests generates sessions of every command, for three workers and three supplies over more than a year, and compares each whole reply with the plain model in src/model.tests. src/main.tests plays such sessions against the real server between simulated power failures, and tests races and a failing disk. test/full_roster.py runs the built server with 5,000 workers, one of them with ten years of weekly deliveries, test/short_token.py starts it with tokens that are too short, and test/readme_example.py plays the examples on this page.

## The code
A line goes from **talk**, which runs a connection, to **protocol**, which parses it. **commands** then carries out a write, or **findings** works out a list and **listings** words it. **access** checks the tokens, and **rejection** has the errors.

**state** has the stored tables, and the rules that the store checks. Each subject is a part of it, with its own rows and commands, and ends with what those commands have to do.

| Subject | Its part of state | Other modules that it uses |
|-|-|-|
| Workers and their supplies | **roster** | **names** reads numbers and supplies |
| A text | **filing** | **texts** reads it, **replies** words the answer, and **privacy** is only a proof |
| Reports and calls | **reports**, **calls** | **figures** has the checks, and **weeks** the calendar |
| Deliveries | **deliveries** | **arrivals** shares out what was received |

For the lists, **demand** makes the estimate, **forecast** the expected stock, and **gaps** finds the missing weeks. All of these are in src/.
