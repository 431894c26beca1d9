# Notes

## Open questions about the spec
None.

## Rules that must always hold
1. A stall takes a voucher exactly when it was issued and the stall knows of no earlier use. A refusal changes nothing, and payments make no difference to the answer. (P1, R11)
2. An upload loses no record, invents none and counts none twice, however often it arrives. (P2)
3. A report credits each voucher once, to its paid record if the node knows of one and otherwise to its first in rank, and flags every other use. (P3)
4. Two nodes that hold the same records and payments print the same reports and statements, whatever the network did. (P4)
5. A record that a node holds is never lost, even in a crash, and no two records share an ID. (P5)
6. A delivered message gives its receiver every record and payment that the sender had when it was sent, and none that came later. (R4, R5, R11)
7. An event that fails, is refused, or answers `down` or `blocked`, changes nothing, and nor does a report or a statement. Only the node that accepts or receives gains records, and an issued amount never changes. (R1, R6, R7, R10, R13)
8. Only a node with an unpaid credit is owed anything, and what's owed and paid adds up to the total. (R8, P8)
9. Exit codes 0 and 2 mean that no answer was lost or cut short. (Failures)
10. No voucher is ever paid twice, to one stall or to two, whatever the network does and whoever is treasurer. (P6)
11. Once a node knows a payment, it never loses or changes it, and those credits never move there. (P7)
12. Only the treasurer pays, so at any moment one node at most may. A payment covers exactly the vouchers that its report owes the stall and that nobody has paid, and has the next number, whoever made the last one. (R9, R10, P9, P11)
13. A statement agrees with the same node's report. (R13)
14. Only a handover replaces the treasurer, and it changes no node's report or statements. (R14, P10)
15. A payment that the treasurer doesn't know holds up no voucher but its own, and `pay` teaches the treasurer nothing of it. (R10)
16. Once the input file is seen to have grown, its cut-off line is never carried out. (P12)

## Other rules that a user would notice
- After a handover, a node may know a payment and not an earlier one, so the numbers in its report can have gaps.
- `pay` doesn't slow down as a stall's sales pile up. 200,000 payments or refusals take seconds, whatever the vouchers' names, however many are left out, and in whatever order the messages arrive.
- Only a space separates fields, and only LF ends a line. A tab, a CR or a byte-order mark is part of a field, so a file with CR LF endings fails.
- There are no options. `--help` and `--` are valid node names.
- The arguments are judged together, so a bad name is `malformed` even if a repeated one comes before it.
- A whole line that fails ends the run with exit code 2, even if the input file has grown.
- An input file that's been partly read already, or is open for writing too, is read like a pipe: it has no starting size, and is read until it ends.
- If standard input can't be read, the program says why on standard error and exits with 1.
- If any answer can't be written, as on a full disk, the program says so when the run ends and exits with 101, even if a line failed too. A closed pipe ends it at once, with 141.
- If memory runs out, the program says so and exits with 102.
