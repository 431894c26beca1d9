# Reviews

Both reviews' slow cases of `pay` have since been fixed, and the owner has settled their four questions. SPEC.md and README.md have the answers.

## 2027-01-06, second review of the same code (e736947)
I found a second way into the slow `pay` of the review below, which is still open. I saw no other bug.

### Bug: `pay` also takes minutes when late records move credits away from a stall
Two stalls take the same vouchers, and the old treasurer pays `b` for them all at once. After a handover, `a`'s late uploads reach the new treasurer one at a time, and it tries to pay `b` before each. Unlike the input below, this has just one payment, which never arrives, so a fix should be timed on both. It needs thousands of vouchers spent twice, so it's the less likely of the two.

    awk -v n=20000 'BEGIN {
      print "treasurer old"
      for (i = 1; i <= n; i++) {
        v = 100000 + i
        print "issue " v " 7\naccept b " v "\naccept a " v "\nsend m" i " a new"
      }
      print "send x b old\nsend y b new\ndeliver x\ndeliver y\npay old b\nhandover new"
      for (i = 1; i <= n; i++) print "pay new b\ndeliver m" i
    }' > events
    time tmp/main a b old new < events > answers

**Right:** n answers of `refused stale`, in under a second. SPEC.md lets only all-to-all syncing be slow. With `100000 - i`, which changes only the vouchers' names, n = 40,000 takes 0.2 s.

**Seen:** 17 s for n = 10,000, and 76 s for 20,000. I stopped n = 40,000 after 7 min 30 s, when it had printed 39,338 of the refusals.

### For the owner to decide
The two questions in the review below still stand. These are new, and neither breaks SPEC.md or NOTES.md.

1. **A file that's still being written can pay the wrong stall, and the run exits 0.** NOTES.md says that a file is read up to the size that it had at the start. That can fall in mid-line. With the nodes `office s1 s12`, and both stalls owed, I started a long run on a file that ended in `pay office s1`, and appended `2`, an LF and a `report` while it ran. It paid `s1`, dropped the report and gave no warning. A run on the finished file pays `s12`. Should a file that grows count as unreadable, as one that shrinks does?
2. **Telling the stalls of their payments takes memory for every sale at every stall.** A stall only hears of a payment by a message, which brings it the whole market's records too (R4, R11). I ran five market days, on each of which every stall sells ten vouchers, uploads, is paid and hears back from the office. 250 stalls took 0.8 GB and 2 s. 1,000 stalls, with just 50,000 sales, took 11 GB and 28 s. SPEC.md makes memory the limit, but it expects syncing through an office, and README.md's sizes are for 20,000 stalls that never hear back. Is that size enough?

### What I tried
- 600 long random runs, 4 million events in all, against a new model of SPEC.md. They had up to 40 nodes, hundreds of vouchers, names that share long prefixes, very late messages and many treasurers, but no splits or crashes. All matched, with 65,000 payments and 164,000 stale refusals.
- In those runs, README.md's cure for `refused stale` worked all 8,228 times that I tried it. After a last full sync and a `pay` for each stall, all nodes printed the same report, nothing was owed, and the payments added up to the total.
- Speed: a million splits with heals, 100,000 nodes, 32-character names, messages to oneself, a relay through ten nodes, a ring of three, 200,000 blocked uploads, 200,000 sales behind a payment that's lost for good, and a million vouchers in reversed, sawtooth and rising-then-falling order. Each took 5 s or less, and grew about in step with its size.
- Streams: a caller that waits for each answer with the next line half sent, sockets, a connection reset in mid-line, a deleted or write-only input, non-blocking output, both outputs in one pipe, a closed or full standard error, and signals that stop, resume or end it. Also lines that cross offsets from 4 KB to 1 MB, NULs, UTF-16, and amounts such as `+5`, `1_0` and 2^64 + 5. All did as documented.

## 2027-01-06, after the handover (e736947)
One bug, in speed. I saw no wrong answer, lost data or panic.

### Bug: `pay` takes minutes when a new treasurer catches up on late messages
The old treasurer pays a stall after each sale. There's one handover, and then the late messages from the stall and from the old treasurer reach the new one in order, each sale just ahead of its payment. The new treasurer tries to pay after each sale arrives.

    awk -v n=80000 'BEGIN {
      print "treasurer old"
      for (i = 1; i <= n; i++) {
        print "issue v" i " 7\naccept a v" i "\nsend a" i " a old\nsend b" i " a new"
        print "deliver a" i "\npay old a\nsend m" i " old new"
      }
      print "handover new"
      for (i = 1; i <= n; i++) print "deliver b" i "\npay new a\ndeliver m" i
    }' > events
    time tmp/main a old new < events > answers

**Right:** 80,000 answers of `refused stale`, in about a second. The stall is owed for just one voucher at each `pay`. SPEC.md allows late messages, sets no limit on counts but memory, and lets only all-to-all syncing be slow. The same input with one more `pay new a` after each `deliver m…` gives as many stale refusals in 0.4 s.

**Seen:** the 80,000 refusals took 4 min 26 s. Twice the sales take four times as long: 3 s for n = 10,000, 13 s for 20,000 and 56 s for 40,000. README.md said that such a refusal may reread records, but not what that costs. test/large.sh runs 200,000 of each thing, which at this rate would take about half an hour.

### For the owner to decide
These follow SPEC.md, and NOTES.md asks about both.

1. **If the old treasurer's laptop is gone for good, a stall may never be paid again.** That's the case that the handover was asked for. With the nodes `a old new`:

       treasurer old
       issue v 1
       issue w 1000000
       accept a v
       send m1 a old
       deliver m1
       pay old a
       crash old
       handover new
       accept a w
       send m2 a new
       deliver m2
       pay new a
       statement new a

   The `pay` is `refused stale`, and the statement ends in `balance 1000001`. So one cent that was paid holds up $10,000 that wasn't, and all later sales too. The refusal doesn't say which voucher is at fault. It can also hit a stall that has never been paid, if it took a voucher that the old treasurer paid to another stall. Should `pay` pay the rest?
2. **"Never paid twice" depends on a list that offline offices wouldn't have.** Above, `new` refuses because of a payment that only the crashed `old` knows of. Is a shared list of payments, such as the bank's, a fair thing to assume?

### What I tried
- 20,000 random runs against a new model written from SPEC.md, comparing output, error and exit code. They had about 89,000 payments and 103,000 stale refusals, odd names (`-`, `--help`, `down`, 32 characters), stray spaces, and a damaged line in half of them. All matched, as did the given cases.
- Every amount from 1 to 1,000,000, in one report.
- Input that's a link, partly read, a terminal, a non-blocking pipe, idle for a minute, closed, or the program's own output. A file that's replaced, appended to, or cut short in use, even in mid-line. Output that's full, closed or slow. Running out of memory. All did as NOTES.md says.
- A 1 GB line, and one of 50 million fields. 400,000 payments each sent back to the stall, 300,000 messages in reverse order, 500 stalls syncing both ways, and 50,000 treasurers in turn: each of those four took 3 s or less.
