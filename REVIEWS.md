# Reviews

The owner has settled questions 1 to 15 below. Numbers 3, 6, 8 and 12 were faults, and have been
mended. The rest stay as the program answers them.

## 2027-01-09, of d7814d2
**No bug was found.** All of this was tried on the built server.
- 1,500 random logbooks agreed with a model that was written afresh from README.md and NOTES.md, in
  their work lists, target frequencies, lapses, track records and summaries' counts. They had
  repairs, deletions, posts out of order, temperaments, offsets and stops, with ties, and with
  readings on the edges of the tolerance, the 24 hours and the 1,095 days.
- Odd input: the years 0 and 9999, time zones, a leap second, the highest and lowest pitches, odd
  names, and fields that were repeated, misspelt or null.
- Another voicer and a stranger on each of an organ's routes, good and bad join codes, 16 copies of
  one repair with one `idempotency-key`, 150 amendments that raced a post, leaving and joining again
  under the same name, and restarts after a kill.
- A data file that's emptied or has a bit flipped stops the server from starting. One that's cut
  short opens with the entries before the cut, and the log says that its end was torn.
- Three logbooks of nearly 4,000,000 records: 2 ranks of 100 pipes, 31 of 128, and 1,000 of one. No
  report, amendment or restart took 3 seconds.

### For the owner to decide
Each of these follows README.md or NOTES.md, but could mislead someone. Unless it says otherwise,
the organ has one rank of 5 pipes from C3, visits are six months apart, and readings are in cents.

1. **A repair that ends a visit leaves the church told "Won't stay tuned".** Pipe 1 reads 0, +20, -20
   and +10, and is repaired an hour later. It stays `wont_stay_tuned` until some pipe is read again,
   which may be months. A check with the repair's own `at` doesn't clear the summary. A `to` after
   the repair doesn't help either, though the ticket says it should (the open question in NOTES.md).
   Should a repair count at once, as an exception to rule 13?
2. **Spot checks blame single pipes for their rank's shift.** Only the five As of a rank of 61 are
   read, at four visits, and all go 0, +8, 0, +8 together. They're five wanderers, and the church is
   told "Won't stay tuned: 5", since unread pipes count as not having moved. Should a lapse count as
   a pipe's own when half or more of its rank wasn't read?
3. **One visit can give the church 100 percent steady.** A rank of 73 pipes serves an 8' and a 4'
   stop. At the first visit ever, the 8' is read at 10:00 and the 4' at 10:20. The 49 shared pipes
   have then been read twice, so they're `steady` and `held`, and `percent_steady` is 100. Should
   readings have to be some time apart to show that a pipe is steady?
4. **Two amendments get round rule 10.** After a visit in tune, the rank is amended to 17 pipes, and
   then to start from C2. Both get 200, and the next visit in tune gives five wanderers of -1,200.
   README.md warns of it, but the replies don't. Should the second be refused?
5. **A new offset makes lapses in the past.** Pipe 1 reads 0 at four visits, and is adjusted after
   each. The rank is then retuned to +12, and amended to match. The pipe goes from `held` to
   `lapsed`, though it was always where it was meant to be. Should an offset have a starting date?
6. **A null `rank` adjusts every rank of a mixture.** `{"stop": "Mix", "key": 1, "rank": null}` was
   saved for three pipes, and a real wanderer left the work list. With `"repair": true` such a slip
   would clear their records too. Should it be refused where the key sounds several ranks?

Already settled by the owner, and seen to be as described: a pipe that's found 30 cents out at every
visit, and retuned with no check, is never on the work list. The summary then has 100 percent steady
beside "Won't stay tuned: 1".

## 2027-01-09, of 0888448
**No bug was found.** This review looked where the one above didn't, also on the built server.
- Known answers: 60 ranks, each read pipe by pipe at five visits while the church warmed, and retuned
  and checked in between. They had noise, temperaments, mutations, offsets and shared pipes. The
  planted wanderers, their slips and the ranks' shifts were all found, and nothing else was.
- 40 stops and kills while six callers posted, deleted and retried under their keys, and the log was
  being rewritten. The logbook then had just the 10,365 entries that it should.
- A second server on the same data is refused, even through a link. If the data is replaced or
  removed while in use, or its file can't grow, writes are refused and not acknowledged.
- Leaving with the fullest logbook (its 1 GB was erased), and while posts were under way. Races for
  the last places in a quota, and for a new church link. Deleting an organ during its summary.
- Keys that were reused for another body, by another voicer, after a deletion and after logging out.
  Bad and borrowed cursors, odd ids, names in a query, times finer than a millisecond, two ranks with
  one name, an amendment that only reorders ranks, and 4 MiB posts that were all mistakes.
- Amendments at 40 sizes of logbook, and 16 of the costliest adjustments at once: none got 500.
  Twelve of the largest reports at once took 3.5 GB, and didn't hold up another voicer.

### For the owner to decide
These go on from the six above, with the same organ, and none breaks a written rule. The worst is first.

7. **Old readings keep a pipe steady for ever.** All 5 pipes read 0 twice in 2014, and only pipe 1 is
   read again, in 2024. The church is told "Holding steady: 5" and 100 percent, with `last_measured`
   in 2024. Only the 4 `untried` in its `track_record` hint otherwise. Should a verdict expire?
8. **One time for a whole visit hides just the bad pipes.** Pipe 1 reads 0, and then +30 at four
   visits. Each time it's adjusted with the same `at` as the readings. Every post gets 201, but those
   four readings aren't used. The pipe is `untried`, and the church gets 100 percent steady and no
   "Won't stay tuned". Its history shows them like any others. Should a reply say that one isn't used?
9. **A rank that's read over a weekend is blamed pipe by pipe.** A rank of 6 has been tuned, and is
   found at +8 at each of three visits. Half is read and retuned on one day, and half three days
   later. All 6 are `wont_stay_tuned`, though they always moved together. This is question 2 again,
   but with every pipe read. Should a visit be allowed more than 24 hours?
10. **Retuning without a check turns the other pipes into wanderers.** All read 0, pipes 1 to 3 are
    adjusted, and at the next visit all read +8. Pipes 4 and 5 are wanderers, each with a slip of its
    own. With a check after the adjustment, it's one `rank_shift`. README.md advises that check.
    Should a pipe whose move isn't known be left out of its rank's majority?
11. **Three readings in two minutes can make "Won't stay tuned".** Pipe 1 reads 0 at two visits. At the
    third it reads +20, -8 and +5, a minute apart, as it might while it's being tuned with no
    adjustment posted. That's three slips. Should one visit give a pipe at most one lapse?
12. **A rank's job can have the wrong sign for some of its pipes.** All go from 0 to +20, pipes 1 and 2
    are retuned and checked, and then all fall by 8. There's one job of +12, which includes the two
    that are now 8 flat. Their own rows are right. Should each direction have its own job?
13. **Enlarging a rank rewrites its past.** All 5 pipes go from 0 to +8, which is one `rank_shift`.
    Once the rank is amended to 10 pipes, it's five wanderers, each with a slip of its own. Should a
    pipe count toward its rank before it has ever been read?
14. **Posting pipe by pipe soon fills a logbook.** After 20,000 posts of one reading each, the next
    gets 409, at 0.5 percent of the quota of records. On 6,100 pipes that's during the fourth visit,
    and the only cure is to delete. Should the quota of posts be higher, or README.md warn of it?
15. **One account can take more than the 2 GB that README.md warns of.** A description of 0.9 MB was
    amended 5,000 times in two minutes, each under a new `idempotency-key`. The server then held
    4.6 GB, even once the organ was deleted, as the replies are kept for a day. With a lower memory
    limit it levelled off below half, and another voicer could still post. Should keys have a quota?
