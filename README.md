# Offline voucher redemption sync

Simulates market stalls that accept single-use vouchers while offline, and upload their records over a network that loses, delays and repeats messages. Any node can report which stall is reimbursed for each voucher, and which uses were double spending. SPEC.md has the events and rules, and NOTES.md has what it leaves open.

## Running it
Build it with `stet build`. Name the nodes as arguments, and give it one event on each line:

    tmp/main a b office <<END
    issue v 500
    accept b v
    accept a v
    send m1 b office
    send m2 a office
    deliver m1
    deliver m2
    report office
    END

It answers each event, and the last answer is:

    v 500 credit a:1 flagged b:1
    owed a 500
    total 500

## What's proved
These hold for every call that returns. The proofs of the answers start from a line's fields, and stop at the answer's text, or at a report's list of lines.

**The three functions**
- **Accept (P1, `Ledger.accept` in src/ledger.stet).** A voucher is accepted exactly when it's issued and no held record names it. That adds one record, stamped one above the highest held. A refusal changes nothing, and one for a spent voucher names its first record in rank.
- **Merge (P2, `Ledger.merge`).** The result has every record in either list exactly once, and no other, and the count is the number added. The first list is the node's ledger, which can't hold repeats. The second may be any list.
- **Reconcile (P3, src/reconcile.stet).** Each recorded voucher has exactly one credit, for its issued amount, and that's its first record in rank. Exactly its other records are flagged. Vouchers come in name order, and flags in rank order.

**After any sequence of events** (the claims on `Network` in src/network.stet, and src/promises.stet)
- Nodes that are up and hold the same records report identically, in whatever order the records came (P4).
- No held record is removed, and no two different records share an ID (P5).
- Every held record's voucher was issued, and no voucher's amount or message ever changes.

**Each event** (`Network.apply`, whose rules are in src/rules.stet)
- Every event but `report` gives the answer and makes the change that R1 to R7 say, and leaves all other records, amounts, messages, links and crashes alone. So after `merged`, the receiver holds what it held before and every record that the sender had at `send`, and no other.
- An event that fails, or answers `down` or `blocked`, changes nothing.
- An event fails as `unknown` or `duplicate` exactly when the spec says so. `unknown` wins, and both win over `down`.
- `report` changes nothing. It answers `down` on a node that is down, and otherwise reconciles that node's records.

**A report's lines** (src/report.stet). There's one for each voucher, whose contents are only tested, then an `owed` line for exactly the credited nodes, in name order, and then the total. Each node is owed the sum of its own credits, which is never 0, and what's owed adds up to the total.

**Input** (src/events.stet). A line's fields are read as an event exactly when they spell it, with valid names and a valid amount. Otherwise they are `missing` if there are too few for a known event, and else `malformed`. The arguments are accepted exactly when they're one or more distinct, valid names, and each node starts up, empty and connected.

**Lost answers** (`main` in src/main.stet). Unless the exit code is 101, the system has confirmed that every printed answer was written out. That doesn't cover a run that's ended by a signal, a closed pipe or a lack of memory.

**No crashes** from an index that's out of range, a voucher with no amount, or a sum of cents that overflows.

## What's only tested
Random runs are compared with a plain model of the spec, in src/model.tests. They have late, lost and repeated messages, splits, crashes, damaged lines and undeclared nodes. Those runs and listed examples are all that checks:
- Cutting the input into lines and fields, and skipping blank lines.
- That each line is parsed and then applied once, in order, so that `missing` and `malformed` win over the other failures. Every combination of up to four fields from a small set is tried too. The same order for the arguments has only listed examples.
- That a voucher's line in a report shows the amount, credit and flags that reconcile gave, and that the printed report has all its lines.
- Printing the answers, a failure's word and line number, and which exit code goes with it.

For size, test/large.sh runs 1.2 million events, an upload of 200,000 records, and 20,000 stalls that all take one voucher.

## What's checked at run time
Stamps and the line number fit in 64 bits. Breaking either would take 2^63 lines of input. Running out of memory isn't ruled out.
