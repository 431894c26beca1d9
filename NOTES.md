# Notes

## Open questions about the spec
None.

## Rules that must always hold
1. A stall takes a voucher exactly when it was issued and the stall knows of no earlier use. (P1)
2. A delivered message gives its receiver every record and payment that the sender had when it was sent, and no other. None counts twice, however often it arrives. (P2, R4, R5, R11)
3. Only the node that accepts or receives gains records. It never loses one, even in a crash, no two records share an ID, and an issued amount never changes. (P5, R1)
4. A report credits each voucher once, to its paid record if the node knows of one and otherwise to its first in rank, and flags every other use. Only an unpaid credit is owed, and what's owed and paid adds up to the total. (P3, P8)
5. A node's report and statements agree with each other, and with those of any node that holds the same records and payments, whatever the network did. (P4, R13)
6. No voucher is ever paid twice, to one stall or to two, whatever the network does and whoever is treasurer. (P6)
7. Only the one treasurer pays, and only a handover replaces it, which changes no report or statement. A payment has the next number, and covers exactly the vouchers that the treasurer's report owes the stall and that nobody has paid. So a payment that the treasurer doesn't know holds up only its own vouchers, and `pay` teaches the treasurer nothing of it. (P9 to P11, R10)
8. Once a node knows a payment, it never loses or changes it, and those credits never move there. (P7)
9. An event that fails, is refused, or answers `down` or `blocked`, changes nothing, and nor does a report or a statement. (P1, R6, R7, R10, R13)
10. Once the input file is seen to have grown, its cut-off line is never carried out. (P12)
11. Exit codes 0 and 2 mean that no answer was lost or cut short. (Failures)

## Other rules that a user would notice
- After a handover, a node may know a payment and not an earlier one, so the numbers in its report can have gaps.
- `pay` doesn't slow down as a stall's sales pile up. 200,000 payments or refusals take seconds, whatever the vouchers' names, however many are left out, and in whatever order the messages arrive.
- A tab, a CR or a byte-order mark is part of a field, so a file with CR LF endings fails.
- There are no options. `--help` and `--` are valid node names.
- The arguments are judged together, so a bad name is `malformed` even if a repeated one comes before it.
- If standard input can't be read, the program says why on standard error and exits with 1.
- If any answer can't be written, as on a full disk, the program says so when the run ends and exits with 101, even if a line failed too. A closed pipe ends it at once, with 141.
- If memory runs out, the program says so and exits with 102.
