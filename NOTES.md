# Notes

## Open questions about the spec
None.

## Rules that must always hold
1. A change that temperature explains never puts a pipe on the work list.
2. Drift is never measured across an adjustment.
3. A rank that's deliberately tuned sharp keeps its offset: it isn't called out of tune for it, and
   I'm never told to tune it away.
4. A pipe that several keys or stops share is counted exactly once.
5. A pipe that has really drifted is never left off the work list.
6. Nobody else can read or change my records. The church sees its summary, and nothing more.
7. What the service has acknowledged is never lost, unless I delete it.
8. Adjusting some pipes, later than all of their rank's readings, never changes the verdict or the
   rank shift of any other pipe.
9. What an adjustment did to a pipe's pitch never counts as movement, of that pipe or of its rank.
10. An amendment that changes the size of a rank never changes the note of a pipe of that rank
    that's in the logbook.
11. The church is never given a percentage while half or more of the organ's pipes can't be judged.
12. While a join code is set, nobody gets an account without it.
13. Adjusting pipes, later than all of the organ's readings, never changes its track record. That
    goes for a repair too, whatever `to` is.
14. A change that temperature explains, or an intended offset, never makes a lapse, and no slip is
    measured across an adjustment.
15. Every pipe on the work list has a slip since it was last adjusted.
16. Verdicts and the work list are the same whether or not an adjustment is marked as a repair.
17. Marking an adjustment as a repair never hides a lapse that comes after it.
18. No new post gives a pipe a reading and an adjustment at the same moment, even when two posts
    arrive at once.
19. No pipe is called steady on readings that span less than 24 hours.
20. Every pipe in a job has drifted in the direction that the job gives.

## Other rules
- A pipe that's out of tune but holding still isn't work. It's reported as off pitch, and the
  summary counts it.
- An organ's tolerance is 3 cents, unless its voicer sets another.
- A temperature response is a straight line, in cents per °C.
- While a join code is set, it's checked before the name and the password, and a body that can't be
  read counts as having no code. Without the setting, a `code` is ignored.
- An organ belongs to the voicer who registered it. The church has no account, and reads the summary
  through a link that the voicer gives it and can withdraw.
- Readings and adjustments count by their `at`, whatever order they're posted in. An `at` more than
  five minutes ahead of the server's clock is refused.
- A post only gets `same_time` if it wouldn't get 400 or `notes_moved`.
- Of several readings of a pipe with the same `at`, as through two stops, the last posted counts.
  Within one post, only that one is kept.
- A post with any mistake in it saves nothing. A reading's address has to lead to just one pipe.
- A reading is never refused for being far from its target. A wrong one is undone by deleting its post.
- Drift takes two readings, so one reading since an adjustment gives `unknown`, however far out it is.
- A pipe that swings and comes back is steady, given 24 hours, and only its track record shows the
  slips. One that holds still while its rank moves is steady too.
- A pipe with no readings, or with the same one nearest to both dates, counts as not having moved,
  so a rank's shift only shows if more than half of its pipes were read. A rank of one pipe never
  shifts as a whole.
- A verdict never expires, however old its readings are.
- The summary's `last_measured` leaves out each pipe's readings from before it was last adjusted.
- A reading that isn't used has no part in a track record either: it shows no lapse, doesn't say how
  far off its rank was found, and doesn't end the default period. But it's one of the organ's
  readings for rule 13.
- In a track record, a pipe starts afresh at its latest repair up to and including `to`. Its earlier
  readings still count toward its rank's shift, so no other pipe's record changes.
- A query's unknown name is reported before any bad value in it.
- An empty `from` or `to` counts as left out. A `from` that's later than the default `to` isn't
  refused: its period is empty, so every pipe is `untried`.
- Jobs and lapses are compared before they're rounded, so two that show as the same size may not be
  a tie.
- A post that overlaps an amendment gets 409 `notes_moved` if the amendment has just changed both the
  size and the lowest note of one of its ranks. It saves nothing, and can be sent again.
- A rank's pipes are a semitone apart, so a mixture rank that breaks back is entered as one rank for
  each run between breaks. A temperament is shifted as a whole to keep A4 at `a4_hz`.
- Temperatures have up to two decimal places and are from -50 to 70 °C. Offsets, tolerances and
  responses have up to three, and are within 100 cents, or 20 cents per degree. A frequency is from
  1 to 50,000 Hz.
- An organ has up to 1,000 ranks of 128 pipes, and 2,000 stops of 64 runs. Its description may take
  1 MiB, and a post 4 MiB. A voicer may keep 200 organs, 20,000 posts, and 4,000,000 readings or
  adjustments of a pipe. One address may ask for 120 summaries a minute by link.
- A report that isn't ready in 30 seconds gets 504, as when dozens of the largest are asked for at once.
