# Offline voucher redemption sync

Simulates market stalls that accept single-use vouchers while offline, and upload their records over a network that loses, delays and repeats messages. Any node can report which stall is reimbursed for each voucher, and which uses were double spending. SPEC.md has the events and rules, and NOTES.md has what it leaves open.

## Running it
Build it with `stet build`. Name the nodes as arguments, and give it one event on each line:

    tmp/main a b office <<END
    issue v 500
    accept b v
    accept a v
    send m1 b office
    send m2 a office
    deliver m1
    deliver m2
    report office
    END

It answers each event, and the last answer is:

    v 500 credit a:1 flagged b:1
    owed a 500
    total 500

## What's proved
These hold for every call that returns.
- **Accept (P1, `Ledger.accept` in src/ledger.stet).** A voucher is accepted exactly when it's issued and no held record names it. That adds one record, stamped one above the highest held. A refusal changes nothing, and one for a spent voucher names its first record in rank.
- **Merge (P2, `Ledger.merge`).** The result has every record in either list exactly once, and no other, and the count is the number added. The first list is the node's ledger, which can't hold repeats. The second may be any list.
- **Reconcile (P3, src/reconcile.stet).** Each recorded voucher has exactly one credit, for its issued amount, and that's its first record in rank. Exactly its other records are flagged. Vouchers come in name order, and flags in rank order.
- Each node is owed the sum of its own credits, and what's owed adds up to the sum of all credits.
- No operation on a ledger removes or reorders its records.
- An event that fails changes no node, voucher, message or link.

## What's only tested
- Nodes with the same records report identically (P4), and no sequence of events removes a held record or gives two records one ID (P5). Both are tried on random runs with late, lost and repeated messages, splits and crashes.
- Which records a delivery passes to merge, the effects of splits and crashes, and the text of every answer. Random runs are compared with a plain model of the spec, in src/model.tests.
- Reading the arguments and events, and which failure wins.
- Size: test/large.sh runs 1.2 million events, and 20,000 stalls that all take one voucher.

## What's checked at run time
Indexes are in range, stamps and sums fit in 64 bits, and every voucher that's reconciled was issued. No input that fits in memory should be able to break these.
