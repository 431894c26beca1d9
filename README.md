# Offline voucher redemption sync

Simulates market stalls that accept single-use vouchers while offline, and upload their records over a network that loses, delays and repeats messages. Any node can report which stall is reimbursed for each voucher, and which uses were double spending. One node, the treasurer, pays the stalls, and that job can pass to another node. No voucher is ever paid twice. SPEC.md has the events and rules, and NOTES.md has what it leaves open.

## Running it
Build it with `stet build`. Name the nodes as arguments, and give it one event on each line:

    tmp/main a b office <<END
    issue v 500
    accept b v
    accept a v
    send m1 b office
    send m2 a office
    deliver m1
    deliver m2
    report office
    END

It answers each event, and the last answer is:

    v 500 credit a:1 flagged b:1
    owed a 500
    total 500

To pay the stall and let it check its money, go on with these events:

    treasurer office
    pay office a
    send m3 office a
    deliver m3
    statement a a

Their answers are:

    ok
    payment 1 500 v
    sent 2 payments 1
    merged 1 payments 1
    a:1 v 500 paid 1
    balance 0

**Finish writing an input file before you run it.** If the file has grown by the time the program reaches its starting size, it counts as unreadable, as one that shrinks does. The program answers the lines whose LF lies within that size, carries out nothing after them, says why on standard error and exits 1. A half-written line can't be noticed if the file hasn't grown by then, because the last LF is optional in an unchanged file, as it is in a pipe. So a writer that has paused after `pay office s1`, on its way to `s12`, still gets `s1` paid. A file that has been partly read already, or is open for writing too, is read like a pipe, to its end, so a change in its size goes unnoticed.

## Changing the treasurer
`handover NODE` makes NODE the treasurer at once, even if it or the old treasurer is down or split off. It moves no records or payments. So if you can, first send a message from the old treasurer to the new one, and deliver it.

| Answer | Why | What to do |
|-|-|-|
| `refused vacant`, to `handover` | No treasurer has been named. | Name one with `treasurer NODE`. |
| `refused stale`, to `pay` | Every voucher that the treasurer's report owes the stall has been paid by an earlier treasurer, to this stall or another, and those payments haven't reached it. | There's nothing to pay. To bring the treasurer's books up to date, send it a message from the earlier treasurer, or from any node that has heard from that one since it paid, and deliver it, after any `restart` or `heal` that's needed. If there were several earlier treasurers, you may need one from each. |

**A payment can be less than the report owes.** `pay` leaves out each voucher that has already been paid, to any stall, by a payment that the treasurer doesn't know. It pays all the rest in one ordinary payment, so a lost payment never holds up a stall's other money.

The treasurer learns nothing of the earlier payment by this. Its report and statements go on showing a left-out voucher as `owed`, and counting it in the stall's balance, until that payment arrives or a late record moves the credit to another stall. If the only node that knows the payment never restarts, that may be for good. **Whatever a statement still shows as `owed` straight after a payment to that stall, or `refused stale`, has been paid already, so don't pay it by hand.**

For example, `old` pays stall `a` for the 1-cent `v`, and crashes before telling anyone. `new` takes over, and `a` uploads `v` and the 1000000-cent `w`. `pay new a` answers `payment 2 1000000 w`, and `statement new a` then prints:

    a:1 v 1 owed
    a:2 w 1000000 paid 2
    balance 1

## Memory
A message carries all of its sender's records, so each stall that hears back from the office holds the whole market's records. Memory then grows as stalls times sales: 500 stalls and 25,000 sales took about 3 GB.

## What's proved
The proofs cover the work between reading a line's fields and printing its answer. Reading and printing are only tested, as the next section says. P1 and R1 and so on are the promises and rules in SPEC.md.

**The three functions**
- **Accept (P1, `Ledger.accept` in src/ledger.stet).** A voucher is accepted exactly when it's issued and no held record names it. That adds one record, stamped one above the highest held. A refusal changes nothing, and one for a spent voucher names its first record in rank.
- **Merge (P2, `Ledger.merge`).** The result has every record in either list exactly once, and no other, and the count is the number added. The first list is the node's ledger, which can't hold repeats. The second may be any list.
- **Reconcile (P3, src/reconcile.stet).** Each recorded voucher has exactly one credit, for its issued amount, and that's its paid record if the node knows of one, and otherwise its first in rank. A paid credit has its payment's number. Exactly the voucher's other records are flagged. Vouchers come in name order, and flags in rank order.

**After any sequence of events** (the claims on `Network` in src/network.stet, and src/promises.stet)
- Nodes that are up and have the same records and payments print the same reports and statements, in whatever order those came (P4).
- No held record is removed, and no two different records share an ID (P5).
- No voucher is in two payments, or twice in one, whoever made them (P6, src/payments.stet). After a handover, this depends on `pay` seeing every payment ever made, even one that no message has brought. So does numbering the payments. The simulation can see them all, but real offices would need a list that they share.
- No payment ever changes, and no node forgets one. A node holds the records of every payment that it knows, so by P3 those credits never move there (P7).
- One node at most may pay at any moment (P9). Only the treasurer's `pay` makes a payment, and only a handover replaces the treasurer.
- A handover changes no node's report or statements (P10).
- Every held record's voucher was issued, and no voucher's amount or message ever changes.

**Each event** (`Network.apply`, whose rules are in src/rules.stet)
- Every event but `report` and `statement` gives the answer and makes the change that R1 to R7, R9 to R11 and R14 say, and leaves all other records, payments, amounts, messages, links and crashes alone. So after `merged`, the receiver holds what it held before and every record and payment that the sender had at `send`, and no other.
- Only a treasurer that is up can pay. The payment has the next number, covers exactly the vouchers that its report owes the stall and that nobody has paid (P11), and is for their sum. It's refused as `nothing` exactly when the report owes the stall nothing, and as `stale` exactly when it owes something and all of that has been paid already. The treasurer learns of no payment but the one that it makes.
- No money is held back. After that `pay`, each of the stall's sales that the treasurer holds has had its voucher paid, by someone and to some stall, unless it holds another use of the voucher that ranks ahead.
- An event that fails, is refused, or answers `down` or `blocked`, changes nothing that a later answer could show.
- An event fails as `unknown` or `duplicate` exactly when the spec says so. `unknown` wins, and both win over `down`.
- `report` and `statement` change nothing. They answer `down` on a node that is down, and otherwise use that node's records and payments.

**A report's lines** (src/report.stet). Each voucher has one line, though what that line says is only tested. Then exactly the nodes with unpaid credits have an `owed` line, and exactly those with paid credits have a `paid` line, in name order. Each amount is the sum of those credits of that node, and is never 0. The amounts add up to the total on the last line (P8).

**A statement's lines** (src/account.stet, whose rules are in src/account_rules.stet). There's one for each of the stall's records that the node holds, in stamp order. Each says `paid`, `owed` or `flagged for` by the rule that reconcile is proved to follow, with the right amount, number and ID. The balance is what the node's report owes the stall.

**Input** (src/events.stet). A line's fields are read as an event exactly when they spell it, with valid names and a valid amount. Otherwise they are `missing` if there are too few for a known event, and else `malformed`. The arguments are accepted exactly when they're one or more distinct, valid names, and each node starts up, empty and connected.

**Lost answers** (`main` in src/main.stet). Unless the exit code is 101, the system has confirmed that every printed answer was written out. That doesn't cover a run that's ended by a signal, a closed pipe or a lack of memory.

**No crashes** from an index that's out of range, a voucher with no amount, or a sum of cents that overflows.

## What's only tested
Random runs are compared with a plain model of the spec, in src/model.tests. They have late, lost and repeated messages, splits, crashes, handovers, damaged lines and undeclared nodes. Those runs and listed examples are all that checks:
- Cutting the input into lines and fields, and skipping blank lines.
- That each line is parsed and then applied once, in order, so that `missing` and `malformed` win over the other failures. Every combination of up to four fields from a small set is tried too. The same order for the arguments has only listed examples.
- That a voucher's line in a report shows the amount, credit, payment and flags that reconcile gave, and that a printed report or statement has all its lines.
- That a `payment` answer lists all the vouchers that the payment covered, in order.
- Printing the answers, a failure's word and line number, and which exit code goes with it.

For size, test/large.sh runs 1.8 million events, an upload of 200,000 records, 200,000 payments, one payment for 200,000 vouchers, and 20,000 stalls that all take one voucher, or that are each paid and ask for a statement. It also runs 200,000 handovers, 200,000 stale refusals while late payments arrive or late records move credits, and 200,000 payments while 200,000 earlier vouchers stay left out. test/catching_up.sh times `pay` in 48 mixes of voucher names and orders of arrival.

Noticing that the input file has grown or shrunk (P12) is only tested too. test/changing_file.sh cuts its last lines at every byte, and appends to it during the run.

## What's checked at run time
Stamps and the line number fit in 64 bits. Breaking either would take 2^63 lines of input. Reconcile also checks that it finds a voucher's paid record, though its callers are proved to pass it. Running out of memory isn't ruled out.
