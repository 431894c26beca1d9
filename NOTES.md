# Notes

## Open questions about the spec
- **Should a credit that has been reported ever move?** The spec says that it can, and no event marks a voucher as paid. So each report credits a voucher once, but a treasurer who pays from an early report may find the same voucher credited to another stall in a later one. Two offices that haven't exchanged records can also each credit it, with no flag.
- **Should the later use of a voucher be able to win its credit?** Stamps count records, and not time. So a stall that holds no records stamps its sale 1, and takes the credit from a busy stall's earlier sale, even one that the office already had. The program follows R2 and R3. Ranking by time would need a time in each event.
- **Should input that ends in the middle of a line be refused?** The last LF is optional, so `accept a v12`, cut to `accept a v1`, spends another voucher with no warning. Requiring the LF would catch that.
- **How many nodes will exchange records with each other?** The spec sets no speed. Each node keeps its own copy of each record, and looks at it once for each node that sends it. With 100 stalls that all sync with each other, 20,000 vouchers take about 12 s and 600 MB, and 100,000 take over 100 s and 2 GB. With 100 stalls that sync through one office, 50,000 take about 3 s and 1.6 GB. Keeping just a count for each accepting stall would be far cheaper, but would replace the record lists of P1 and P2.
- **What does reconcile (P3) give for a record whose voucher was never issued?** No sequence of events makes such a record, and it has no amount. Reconcile requires every recorded voucher to be issued.

## Rules that must always hold
1. A stall takes a voucher exactly when it was issued and the stall knows of no earlier use. A refusal changes nothing. (P1)
2. An upload loses no record, invents none and counts none twice, however often it arrives. (P2)
3. A report reimburses each voucher once, to its first record in rank, and flags every other use. (P3)
4. Two offices that hold the same records print the same report, whatever the network did. (P4)
5. A record that a node holds is never lost, even in a crash, and no two records share an ID. (P5)
6. A delivered message gives its receiver every record that the sender had when it was sent, and none that came later. (R4, R5)
7. An event that fails, or answers `down` or `blocked`, changes nothing. Only the node that accepts or receives gains records, and an issued amount never changes. (R1, R6, R7)
8. Only a node with a credit is owed anything, and what's owed adds up to the total. (R8)
9. Exit codes 0 and 2 mean that no answer was lost or cut short. (Failures)

## Other rules that a user would notice
- Only a space separates fields, and only LF ends a line. A tab, a CR or a byte-order mark is part of a field, so a file with CR LF endings fails.
- There are no options. `--help` and `--` are valid node names.
- The arguments are judged together, so a bad name is `malformed` even if a repeated one comes before it.
- If standard input is a file, it's read up to the size that it had at the start, so events that are appended during the run are ignored. A file that shrinks counts as unreadable.
- If standard input can't be read, the program says why on standard error and exits with 1.
- If any answer can't be written, as on a full disk, the program says so when the run ends and exits with 101, even if a line failed too. A closed pipe ends it at once, with 141.
- If memory runs out, the program says so and exits with 102.
