# Offline voucher redemption sync

Stalls at a farmers market accept single-use food vouchers while they are offline, and upload their sales later. This program simulates that market, on a network that can lose, delay and repeat messages. It works out which stall has earned each voucher, shows any double spending, and lets the treasurer pay for each voucher once.

## Running it
Build the program with `stet build`. Its arguments name the stalls and offices, which are all called nodes. It reads one event from each line of its input, and answers each in turn.

In this example, stalls `a` and `b` both accept the 500-cent voucher `v`. Each uploads its sale to the office, in a message that is first sent and then delivered. The office pays `a` and tells it so, and `a` prints its own statement.

    tmp/main a b office <<END
    issue v 500
    accept a v
    accept b v
    send m1 a office
    send m2 b office
    deliver m1
    deliver m2
    report office
    treasurer office
    pay office a
    send m3 office a
    deliver m3
    statement a a
    END

The program prints these answers:

    ok
    accepted a:1
    accepted b:1
    sent 1
    sent 1
    merged 1
    merged 1
    v 500 credit a:1 flagged b:1
    owed a 500
    total 500
    ok
    payment 1 500 v
    sent 2 payments 1
    merged 1 payments 1
    a:1 v 500 paid 1
    balance 0

- `a:1` names the record of a sale, which stall `a` made and stamped 1. A stall stamps each sale one higher than any record that it holds.
- `credit` marks the sale that earns the voucher's money. That is the one with the lowest stamp, and a tie goes to the stall whose name sorts first. Once a node knows that a voucher has been paid, the sale that was paid keeps the credit.
- `flagged` marks every other use of the same voucher. Those are double spending, and earn nothing.
- `payment 1 500 v` says that payment number 1 paid 500 cents for `v`. The statement shows that as `paid 1`, and its `balance` is what the stall is still owed.

SPEC.md gives all the events and rules, and NOTES.md covers what it leaves open.

## Changing the treasurer
`handover NODE` makes NODE the treasurer at once, even if it or the old treasurer is down or cut off. It answers `refused vacant` until `treasurer NODE` has named the first one. A handover moves no records or payments, so if you can, first send a message from the old treasurer to the new one, and deliver it.

## Warnings
**A payment can be less than the report owes.** `pay` leaves out each voucher that an earlier treasurer has paid, to any stall, by a payment that hasn't reached this treasurer. It pays all the rest, or answers `refused stale` if nothing is left. This treasurer's report and statements go on showing a left-out voucher as `owed` until that payment arrives or a late record moves the credit, which may be never. To bring the books up to date, deliver a message from each earlier treasurer, or from a node that has heard from it since it paid.

**Don't pay a left-out voucher by hand.** Whatever the treasurer's statement still shows as `owed` straight after a payment to that stall, or after `refused stale`, has been paid already.

**Never paying twice depends on a shared list of payments.** `pay` looks at every payment ever made, even one that no message has brought, and takes the next number from that list too. The simulation can see them all, but real offices would need a list that they share, such as their bank's.

**Finish writing an input file before you run it.** If the file grows or shrinks while the program reads it, the program says so and exits with 1. It carries out nothing past the last whole line that the file had at the start. But it can't notice a half-written line if the file hasn't grown by the time it gets there. So a writer that has paused after `pay office s1`, on its way to `s12`, still gets `s1` paid. A file that has been partly read already, or is open for writing too, is read like a pipe, to its end, so a change in its size goes unnoticed.

**A large market can run out of memory.** A message carries all of its sender's records, so each stall that hears back from the office holds the whole market's records. Memory then grows as stalls times sales, and 500 stalls with 25,000 sales took about 3 GB.

## What is proved
`stet prove` shows that these hold after any sequence of events:
- A stall accepts a voucher exactly when it was issued and the stall knows of no earlier use.
- A delivered message brings all the sales and payments that its sender had when it was sent. No node loses one or counts it twice, even after a crash.
- Each voucher's credit goes to the one sale that should have it, and its other uses are flagged.
- What a report says is owed and paid adds up to its total, and a statement's balance agrees with it. Nodes that know the same sales and payments have the same reports and statements.
- Only the treasurer pays. A payment covers exactly the vouchers that its report owes the stall and that nobody has paid, and is for their sum.
- No voucher is ever paid twice, whoever is treasurer.
- A handover, a refusal or a failed event changes nobody's books.

## What is only tested
Reading the input and printing the answers are only tested. That includes splitting lines into words, noticing a file that changes, giving the right error and exit code, the wording of a voucher's line in a report, and that a printed report, statement or payment lists all that it should. Speed is only tested too, with 200,000 sales or payments and with 20,000 stalls.

`stet test --scripts` runs the examples in src/behavior/, compares random market days with a plain model of the rules, and runs the built program through the scripts in test/.
