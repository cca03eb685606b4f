# Reviews

## 2027-01-09, of d7814d2
**No bug was found.** All of this was tried on the built server.
- 1,500 random logbooks agreed with a model that was written afresh from README.md and NOTES.md, in
  their work lists, target frequencies, lapses, track records and summaries' counts. They had
  repairs, deletions, posts out of order, temperaments, offsets and stops, with ties, and with
  readings on the edges of the tolerance, the 24 hours and the 1,095 days.
- Odd input: the years 0 and 9999, time zones, a leap second, the highest and lowest pitches, odd
  names, and fields that were repeated, misspelt or null.
- Another voicer and a stranger on each of an organ's routes, good and bad join codes, 16 copies of
  one repair with one `idempotency-key`, 150 amendments that raced a post, leaving and joining again
  under the same name, and restarts after a kill.
- A data file that's emptied or has a bit flipped stops the server from starting. One that's cut
  short opens with the entries before the cut, and the log says that its end was torn.
- Three logbooks of nearly 4,000,000 records: 2 ranks of 100 pipes, 31 of 128, and 1,000 of one. No
  report, amendment or restart took 3 seconds.

### For the owner to decide
Each of these follows README.md or NOTES.md, but could mislead someone. Unless it says otherwise,
the organ has one rank of 5 pipes from C3, visits are six months apart, and readings are in cents.

1. **A repair that ends a visit leaves the church told "Won't stay tuned".** Pipe 1 reads 0, +20, -20
   and +10, and is repaired an hour later. It stays `wont_stay_tuned` until some pipe is read again,
   which may be months. A check with the repair's own `at` doesn't clear the summary. A `to` after
   the repair doesn't help either, though the ticket says it should (the open question in NOTES.md).
   Should a repair count at once, as an exception to rule 13?
2. **Spot checks blame single pipes for their rank's shift.** Only the five As of a rank of 61 are
   read, at four visits, and all go 0, +8, 0, +8 together. They're five wanderers, and the church is
   told "Won't stay tuned: 5", since unread pipes count as not having moved. Should a lapse count as
   a pipe's own when half or more of its rank wasn't read?
3. **One visit can give the church 100 percent steady.** A rank of 73 pipes serves an 8' and a 4'
   stop. At the first visit ever, the 8' is read at 10:00 and the 4' at 10:20. The 49 shared pipes
   have then been read twice, so they're `steady` and `held`, and `percent_steady` is 100. Should
   readings have to be some time apart to show that a pipe is steady?
4. **Two amendments get round rule 10.** After a visit in tune, the rank is amended to 17 pipes, and
   then to start from C2. Both get 200, and the next visit in tune gives five wanderers of -1,200.
   README.md warns of it, but the replies don't. Should the second be refused?
5. **A new offset makes lapses in the past.** Pipe 1 reads 0 at four visits, and is adjusted after
   each. The rank is then retuned to +12, and amended to match. The pipe goes from `held` to
   `lapsed`, though it was always where it was meant to be. Should an offset have a starting date?
6. **A null `rank` adjusts every rank of a mixture.** `{"stop": "Mix", "key": 1, "rank": null}` was
   saved for three pipes, and a real wanderer left the work list. With `"repair": true` such a slip
   would clear their records too. Should it be refused where the key sounds several ranks?

Already settled by the owner, and seen to be as described: a pipe that's found 30 cents out at every
visit, and retuned with no check, is never on the work list. The summary then has 100 percent steady
beside "Won't stay tuned: 1".
