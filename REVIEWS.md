# Reviews

## 2027-01-06, after the handover (e736947)
One bug, in speed. I saw no wrong answer, lost data or panic.

### Bug: `pay` takes minutes when a new treasurer catches up on late messages
The old treasurer pays a stall after each sale. There's one handover, and then the late messages from the stall and from the old treasurer reach the new one in order, each sale just ahead of its payment. The new treasurer tries to pay after each sale arrives.

    awk -v n=80000 'BEGIN {
      print "treasurer old"
      for (i = 1; i <= n; i++) {
        print "issue v" i " 7\naccept a v" i "\nsend a" i " a old\nsend b" i " a new"
        print "deliver a" i "\npay old a\nsend m" i " old new"
      }
      print "handover new"
      for (i = 1; i <= n; i++) print "deliver b" i "\npay new a\ndeliver m" i
    }' > events
    time tmp/main a old new < events > answers

**Right:** 80,000 answers of `refused stale`, in about a second. The stall is owed for just one voucher at each `pay`. SPEC.md allows late messages, sets no limit on counts but memory, and lets only all-to-all syncing be slow. The same input with one more `pay new a` after each `deliver m…` gives as many stale refusals in 0.4 s.

**Seen:** the 80,000 refusals took 4 min 26 s. Twice the sales take four times as long: 3 s for n = 10,000, 13 s for 20,000 and 56 s for 40,000. README.md said that such a refusal may reread records, but not what that costs. test/large.sh runs 200,000 of each thing, which at this rate would take about half an hour.

### For the owner to decide
These follow SPEC.md, and NOTES.md asks about both.

1. **If the old treasurer's laptop is gone for good, a stall may never be paid again.** That's the case that the handover was asked for. With the nodes `a old new`:

       treasurer old
       issue v 1
       issue w 1000000
       accept a v
       send m1 a old
       deliver m1
       pay old a
       crash old
       handover new
       accept a w
       send m2 a new
       deliver m2
       pay new a
       statement new a

   The `pay` is `refused stale`, and the statement ends in `balance 1000001`. So one cent that was paid holds up $10,000 that wasn't, and all later sales too. The refusal doesn't say which voucher is at fault. It can also hit a stall that has never been paid, if it took a voucher that the old treasurer paid to another stall. Should `pay` pay the rest?
2. **"Never paid twice" depends on a list that offline offices wouldn't have.** Above, `new` refuses because of a payment that only the crashed `old` knows of. Is a shared list of payments, such as the bank's, a fair thing to assume?

### What I tried
- 20,000 random runs against a new model written from SPEC.md, comparing output, error and exit code. They had about 89,000 payments and 103,000 stale refusals, odd names (`-`, `--help`, `down`, 32 characters), stray spaces, and a damaged line in half of them. All matched, as did the given cases.
- Every amount from 1 to 1,000,000, in one report.
- Input that's a link, partly read, a terminal, a non-blocking pipe, idle for a minute, closed, or the program's own output. A file that's replaced, appended to, or cut short in use, even in mid-line. Output that's full, closed or slow. Running out of memory. All did as NOTES.md says.
- A 1 GB line, and one of 50 million fields. 400,000 payments each sent back to the stall, 300,000 messages in reverse order, 500 stalls syncing both ways, and 50,000 treasurers in turn: each of those four took 3 s or less.
