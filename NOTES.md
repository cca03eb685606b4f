# Notes

## Open questions about the spec
None.

## Rules that must always hold
- **Temperature, offsets and adjustments are never taken for drift.** A change that temperature
  explains never makes work or a lapse. A rank that's deliberately tuned sharp keeps its offset: it
  isn't called out of tune or given a lapse for it, and I'm never told to tune it away. No drift or
  slip is measured across an adjustment, and what an adjustment did to a pipe's pitch never counts
  as movement, of that pipe or of its rank.
- **A shared pipe is counted exactly once,** however many keys or stops share it.
- **The work list has the pipes that drifted.** A pipe that has really drifted is never left off it.
  Every pipe on it has a slip since it was last adjusted, and has drifted in the direction that its
  job gives.
- **Stability is never reported on too little evidence.** No pipe is called steady on readings that
  span less than 24 hours, and the church is never given a percentage while half or more of the
  organ's pipes can't be judged.
- **An adjustment after the last reading doesn't rewrite the past.** If it's later than all of its
  rank's readings, it never changes the verdict or the rank shift of any other pipe. If it's later
  than all of the organ's readings, it never changes the track record, even if it's a repair, and
  whatever `to` is.
- **Marking an adjustment as a repair hides no trouble.** It never changes a verdict or the work
  list, and never hides a lapse that comes after it.
- **No new post gives a pipe a reading and an adjustment at the same moment,** even when two posts
  arrive at once.
- **An amendment that resizes a rank never changes the note** of a pipe of that rank that's in the
  logbook.
- **Nobody else can read or change my records.** The church sees its summary, and nothing more.
- **While a join code is set, nobody gets an account without it.**
- **What the service has acknowledged is never lost,** unless I delete it.

## Other rules
### Joining
- While a join code is set, it's checked before the name and the password, and a body that can't be
  read counts as having no code. Without the setting, a `code` is ignored.

### Organs
- A rank's pipes are a semitone apart, so a mixture rank that breaks back is entered as one rank for
  each run between breaks.
- A temperament is shifted as a whole to keep A4 at `a4_hz`.

### Posts
- A post with any mistake in it saves nothing. A reading's address has to lead to just one pipe.
- A reading is never refused for being far from its target.
- Readings and adjustments count by their `at`, whatever order they're posted in. An `at` more than
  five minutes ahead of the server's clock is refused.
- Of several readings of a pipe with the same `at`, as through two stops, the last posted counts.
  Within one post, only that one is kept.
- A post that overlaps an amendment gets 409 `notes_moved` if the amendment has just changed both the
  size and the lowest note of one of its ranks. It saves nothing, and can be sent again.
- A post only gets `same_time` if it wouldn't get 400 or `notes_moved`.

### Reports
- A pipe with no readings, or with the same one nearest to both dates, counts as not having moved.
  A rank of one pipe never shifts as a whole.
- The summary's `last_measured` leaves out each pipe's readings from before it was last adjusted.
- A reading that isn't used, because its pipe was adjusted at the same moment, shows no lapse,
  doesn't say how far off its rank was found, and doesn't end the default period. But it does count
  in deciding whether a repair is later than all of the organ's readings.
- A repaired pipe's earlier readings still count toward its rank's shift, so no other pipe's track
  record changes.
- Jobs and lapses are compared before they're rounded, so two that show as the same size may not be
  a tie.
- A query's unknown name is reported before any bad value in it.
- An empty `from` or `to` counts as left out. A `from` that's later than the default `to` isn't
  refused: its period is empty, so every pipe is `untried`.

### Limits
- Temperatures have up to two decimal places and are from -50 to 70 °C. Offsets, tolerances and
  responses have up to three, and are within 100 cents, or 20 cents per degree. A frequency is from
  1 to 50,000 Hz.
- An organ has up to 1,000 ranks of 128 pipes, and 2,000 stops of 64 runs. Its description may take
  1 MiB, and a post 4 MiB.
- A voicer may keep 200 organs, and 4,000,000 readings or adjustments of a pipe.
- One network address may ask for 120 summaries a minute by link.
- A report that isn't ready in 30 seconds gets 504, as when dozens of the largest are asked for at once.
