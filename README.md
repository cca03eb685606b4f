# Pipes That Won't Stay Tuned

An HTTP service that keeps pitch readings for every organ pipe, removes the effect of temperature
and picks out the pipes that really drift. It gives the voicer a ranked work list and a track
record that outlasts tuning, and the church a summary of stability. NOTES.md has the rules.

## Running it
Build it with `stet build`, and run `tmp/main`. It listens on `HOST` and `PORT` (127.0.0.1:8080),
and keeps its data in the folder `DATA` (data/).

**Set `JOIN_CODE` before strangers can reach the service.** Without it anyone may join, and one
account within its quotas can take about 2 GB of memory, and more with the replies that are kept
for its idempotency keys. Once memory is three quarters full, every voicer's new records are refused.
- With it, `POST /join` needs a `code` that's exactly the same. A wrong one, or none, gets 403
  `wrong_code`, whether or not the name is taken. Guesses aren't slowed, so choose a random code.
- If it's set but has fewer than 16 characters, or is empty, the server says so and doesn't start.
- Voicers who have already joined log in as before, whatever the code is now.

This example has no join code, and needs curl and python3.

```sh
field() { python3 -c "import json, sys; print(json.load(sys.stdin)['$1'])"; }
send() { curl -s "127.0.0.1:8080$1" -H "Authorization: Bearer $token" ${2:+--json "$2"}; echo; }

token=$(curl -s 127.0.0.1:8080/join --json '{"name": "ann", "password": "a long password"}' | field token)

organ=/organs/$(send /organs '{
  "name": "St Anne", "tuning": {"a4_hz": 440, "celsius": 16},
  "ranks": {
    "Flute": {"pipes": 73, "lowest_note": "C2", "cents_per_degree": 3},
    "Celeste": {"pipes": 49, "lowest_note": "C3", "cents_per_degree": 3, "offset_cents": 12}},
  "stops": {
    "Flute 8": [{"rank": "Flute", "last_key": 61}],
    "Flute 4": [{"rank": "Flute", "last_key": 61, "first_pipe": 13}]}}' | field id)

# Both pipes rise as the church warms, but the Flute's rises 9 cents too far.
send $organ/readings '{"at": "2026-03-01T10:00:00Z", "celsius": 16, "readings": [
  {"stop": "Flute 8", "key": 34, "hz": 440}, {"rank": "Celeste", "pipe": 22, "hz": 443.06}]}'
send $organ/readings '{"at": "2026-07-01T10:00:00Z", "celsius": 26, "readings": [
  {"stop": "Flute 4", "key": 22, "hz": 450.02}, {"rank": "Celeste", "pipe": 22, "hz": 450.8}]}'
send "$organ/work-list?celsius=20"

send $organ/adjustments '{"at": "2026-07-01T11:00:00Z", "pipes": [{"rank": "Flute", "pipe": 34}]}'
curl -s 127.0.0.1:8080$(send $organ/church-link '{}' | field path)
```

## Routes
| Route | What it does |
|-|-|
| `POST /join`, `POST /login` | Take a `name` and a `password`, and return the `token` for the other routes. Joining also takes the `code`, if one is set |
| `POST /logout`, `DELETE /me` | End the session, or delete the voicer and all their records |
| `POST /organs`, `GET /organs` | Register an organ, or list yours |
| `GET`, `PUT`, `DELETE /organs/:id` | Show, amend or delete one |
| `POST /organs/:id/readings` | Takes `at`, `celsius`, a `remark` if you like, and `readings`. Each is an address and `hz`, and may have its own `celsius` |
| `POST /organs/:id/adjustments` | Takes `at`, a `remark` if you like, and `pipes`, a list of addresses. `"repair": true` marks it as a repair |
| `GET /organs/:id/logbook?limit=&from=` | Lists those posts, the last first. Pass a page's `next` as `from` |
| `DELETE /organs/:id/logbook/:entry_id` | Removes one that was a mistake |
| `GET /organs/:id/work-list?celsius=` | The jobs, with the frequency to tune each pipe to at that temperature |
| `GET /organs/:id/pipes?ADDRESS&celsius=` | The state of each pipe at an address |
| `GET /organs/:id/history?ADDRESS` | One pipe's readings and adjustments, and the `lapse` that a reading shows |
| `GET /organs/:id/track-record?from=&to=` | How well the pipes have held their tuning, and those with lapses of their own |
| `GET /organs/:id/summary` | The summary of stability |
| `POST`, `DELETE /organs/:id/church-link` | Make a link to the summary, in place of any earlier one, or withdraw it |
| `GET /summaries/:token` | The summary, for whoever has the link |

The logbook, work list, pipes, history and track record give 400 `unknown_name` for a name in the
query that they don't take, even with an empty value, and say which. Other routes ignore their query.

An **address** is a `rank` and perhaps a `pipe`, or a `stop` and perhaps a `key`. Add a `rank` to a
stop to pick out one rank of a mixture. Pipes and keys are numbered from 1, at the bottom. Send a
write with an `idempotency-key` header to make it safe to retry.

To adjust a whole rank or stop, leave the number out. An adjustment gets 400, and saves nothing, for
`"pipe": null` in an address that has no stop, or `"key": null` in one that has a stop. So does
`"rank": null` beside a stop, if the address leads to pipes of more than one rank. Leave `rank` out to
mean them all. Any other null in an address counts as a field that's left out.

**A pipe can't be read and adjusted at the very same moment,** since nobody could tell which came
first. A post gets 409 `same_time`, and saves nothing, if one of its pipes already has the other kind
at its `at`. The message names one such pipe. So give an adjustment a later time than the readings
that led to it, and its check a later one still. A logbook may have such pairs from before this
limit. They stay, but their readings aren't used.

An **organ** has a `name` and these fields. Those in brackets are optional.
- `tuning`: `a4_hz`, the `celsius` at which it stands at that pitch, and (`temperament`), which is
  how many cents each note from C to B is from equal temperament.
- (`tolerance_cents`): how far a pipe may move before it matters. It's 3 by default.
- `ranks`, by name: the number of `pipes`, the `lowest_note` (middle C is C4), `cents_per_degree`,
  (`offset_cents`) and (`harmonic`). A mutation is tuned pure to a harmonic of its note, so a 2 2/3'
  twelfth has C2 and 3.
- (`stops`), by name: runs of keys, each with a `rank`, (`first_key`), `last_key` and (`first_pipe`).

## Amending an organ
The whole logbook is reassessed by the new description. Readings stay with their rank's name and
pipe number, so these get 409 and save nothing:
- `pipe_in_use`: removing a pipe that's in the logbook, or renaming its rank.
- `notes_moved`: otherwise, changing both the `lowest_note` and the number of `pipes` of a rank that
  has any reading or adjustment. To add a bass octave, enter the new pipes as a rank of their own.
  Another spelling of the same note is no change.

**A new `lowest_note` alone is taken as correcting a slip in the description,** so the rank's old
readings are then judged against the new notes. The service can't tell that from pipes that were
really moved or added. So don't add a bass octave in two amendments, one for the size and one for
the note: both are accepted, and the next visit shows drift that never happened.

## How a pipe is judged
Its target is its pitch in the tuning scheme, plus its rank's offset, plus `cents_per_degree` for
each degree above the scheme's temperature. Its **drift** is the change in its distance from that
target, from the first reading after its last adjustment to the latest. The **rank's shift** is the
furthest that more than half of the rank's pipes moved in one direction over those dates.

A pipe's **move** for that comes from all its readings, including those before its adjustments. Take
its reading nearest to each date, the earlier in a tie, and add up the changes from each reading to
the next between those two, with temperature taken out. A step with an adjustment of that pipe in it
adds nothing, so read a pipe shortly before and after you retune it.

| Verdict | When | On the work list |
|-|-|-|
| `unknown` | It hasn't been read twice since it was adjusted, or its drift is within the tolerance but over less than 24 hours | No |
| `steady` | Its drift is within the tolerance, over 24 hours or more | No |
| `moved_with_rank` | The rest of its drift, after the rank's shift, is within the tolerance and no larger than that shift | In the rank's `rank_shift` job for sharp pipes, or its one for flat pipes, as it drifted |
| `wandering` | Any other drift | In a `wanderer` job |

Drift beyond the tolerance is work however soon it shows, and an `unknown` pipe's `drift` is shown if
it has one.

A `rank_shift` job gives the largest shift among its own pipes, and isn't listed if it has none. The
job that has moved furthest comes first. Ties are in the order of the organ's ranks, and a rank has
its sharp job first, then its flat one, and then its wanderers from the bottom up.

A pipe is also **off pitch** if its latest reading since it was adjusted is further from its target
than the tolerance.

The summary's `percent_steady` is null unless more than half of the organ's pipes have a verdict
other than `unknown`. Then it's the share of those that are `steady`, rounded down.

## The track record
A verdict starts again at each adjustment, and only looks at two readings. The track record looks
at every reading that counts, oldest first, as a distance from the pipe's target. A pipe's first
reading is its **baseline**, as is the first after each adjustment.

| Reading | It's a **trial** | It shows a **lapse** |
|-|-|-|
| The first after an adjustment | Unless the pipe was adjusted less than 24 hours before | `found_off`, if the trial is more than the tolerance from its target |
| Any that isn't a baseline | If it shows a slip, or is 24 hours or more after the pipe's first reading, or its first since it was adjusted | `slip`, if it's more than the tolerance from the baseline. It's then the new baseline |

A lapse is the **rank's** if the table of verdicts gives `moved_with_rank` for its size, and is
otherwise the pipe's **own**. For a slip, the shift is the rank's from the old baseline to the trial.
For `found_off`, it's the furthest that more than half of the rank's pipes were from their targets
in one direction, each by its earliest reading within 24 hours either side, or 0 if it has none.

The **period** holds the trials after `from`, up to and including `to`, which are times such as
2026-03-01T10:00:00Z. By default it's the 1,095 days up to the organ's latest reading that counts,
and a default with nothing to go on is null. A malformed time, or a given `from` that's later than a
given `to`, gets 400. A pipe's **standing** is the first of these that fits.

| Standing | In the period, it has |
|-|-|
| `wont_stay_tuned` | Three or more lapses of its own |
| `lapsed` | Any lapse |
| `held` | Any trial |
| `untried` | No trial |

The reply has `from`, `to`, and how many pipes have each standing, in `total` and for each of `ranks`.
Its `pipes` are those with lapses of their own in the period, with how many were `slips` and
`found_off`, and the `worst_cents`, which is the earliest in a tie. Most lapses come first, then the
largest worst, and then the organ's order. The summary's `track_record` has all but `pipes`, always
for the default period, and its words end with how many won't stay tuned, if any.

A **repair** is an adjustment that's posted with `"repair": true`. Anything there but true or false
gets 400. A pipe starts afresh at its latest repair up to and including `to`: its earlier trials and
their lapses don't count, so it's `untried` until its next trial. An earlier `to` still shows how it
behaved before, its history shows every lapse, and deleting the repair undoes it. A repair has
`"repair": true` in its reply, the logbook and its pipes' histories, and nothing else has that field.

Like any adjustment, a repair that's later than all of the organ's readings doesn't change the track
record, whatever `to` is. So read the pipe after its repair, and its fresh start shows at once.

Old readings are judged by today's description. So if you retune a rank to a new offset and amend
the organ to match, its earlier readings may show as found off.

## What's proved, and what's tested
### Proved
For posts, and the pipes that they're about:
- An address gives exactly the pipes that it leads to, each once. An adjustment's entry has those
  pipes and no others. A post of readings keeps each pipe's last one, with its own temperature.
- An adjustment never takes a null `pipe` for a whole rank, a null `key` for a whole stop, or a null
  `rank` for several ranks.
- An adjustment's entry is a repair just when its `repair` is true.
- Verdicts go by every reading and adjustment that the organ's logbook has for the rank, and by no
  others.
- Its target is made of the scheme's pitch for its note, the scheme's temperature, and its rank's
  harmonic, offset and response.

For any readings and adjustments of a rank's pipes:
- Each pipe's drift, its rank's shift and its verdict are as "How a pipe is judged" says.
- A pipe needs work only if it moved by more than the tolerance, beyond what temperature explains,
  between two readings with no adjustment between them. It does need work whenever that's so of its
  first and latest readings since it was last adjusted.
- No verdict, drift or shift depends on a change that temperature explains, on an offset, or on how
  far an adjustment turned any pipe of the rank.
- Adjusting some pipes, later than all their readings, never changes the verdict, the drift or the
  rank's shift of any other pipe.
- No verdict, drift or shift depends on which adjustments are repairs.
- A pipe is never put down to a rank that didn't move, or that moved the other way.
- A pipe is only steady if two of its readings since it was last adjusted are 24 hours or more apart.
- A pipe that's always read at its target is neither work nor off pitch.

In the work list and the summary:
- The work list names each pipe that needs work exactly once, and no other. A wanderer has a job of
  its own, whose size is its drift. The pipes that moved one way with a rank share one job, whose
  size is the largest of their shifts. The largest job is first, and ties are in the order above.
- Every pipe in a job has drifted in the direction that the job gives.
- The summary has a row for each rank, and its total is the number of pipes that the organ has.
  Each count, for a rank and in all, is the number of pipes that the organ's own logbook shows to be
  in that state.
- The summary has a percentage just when more than half of the pipes can be judged. It's the share
  of those that are steady, rounded down, and is only 100 if no pipe needs work.

In the track record, for any readings and adjustments of the pipes:
- Which readings are trials, which show a lapse, its kind and size, and whose it is, are as "The
  track record" says. So are the period, each pipe's standing, `slips`, `found_off` and worst lapse,
  and how many pipes have each standing.
- A pipe starts afresh at its latest repair up to `to`, leaving out any repair that's later than all
  of the organ's readings.
- A pipe only slips if it moved by more than the tolerance, beyond what temperature explains, between
  two readings with no adjustment between them. It's only found off if it was further than the
  tolerance from its target, with its offset and at its temperature.
- Every pipe that needs work has a slip since it was last adjusted.
- Adjusting a pipe, later than all of its readings, changes no trial or lapse, nor whose a lapse is.
- Marking an adjustment as a repair changes none of those either, and never stops a later trial or
  lapse from counting.

For stored data:
- No route can change another voicer's organs, logbooks or links, edit an entry, or leave an entry
  or a link without its organ. Each write is also checked for those as it's saved.
- An id only opens an organ of the voicer that it's looked up for, and a link only gives the summary
  of the organ that it's stored with. The compiler checks that stored organs and entries are only
  opened for the signed-in voicer, to count toward their quota, or to make the summary for a link.

For joining:
- Only `POST /join` signs anyone up, and only after the join code's check has passed. While there's
  a code, the check only passes if what was sent has the code's SHA-256 hash. Joining is only left
  open if `JOIN_CODE` isn't set at all.

For the cost of a post:
- An adjustment looks up each address once, however often it's repeated. No address is looked up
  while other writers wait.

### Where the proofs stop
- They're about calls that return, so they don't rule out a panic or running out of memory. They
  take the store and signing in on trust.
- They start from cents. Turning hertz or a harmonic into cents, and cents back into hertz, is only
  tested.
- They start once a request has been read. Reading its fields, such as an address, a null, `repair`
  or a date, is only tested. So is that the entry made from a post is saved unchanged, in the right
  organ's logbook.
- They end before the replies. That each route asks about the right organ and ranks, and reports
  the answer unchanged, is only tested. That includes the frequency to tune a pipe to.
- That a track record goes by the organ's own logbook, all of its ranks, its tolerance and the dates
  that were asked for is only tested. So is that the summary shows the one for the default period.
- Where two posts have readings of a pipe with the same `at`, that the later post counts is only
  tested.
- The checks behind `pipe_in_use` and `notes_moved` are proved to be right. That they're made for
  every amendment, against the whole logbook, and for every post that overlaps an amendment, is only
  tested. So is that each key of a stop has a pipe.
- The comparison of two entries behind `same_time` is proved to be right. That each post is put to
  every entry with its time, even one that's saved meanwhile, is only tested.

### Checked at run time
A voicer's quotas are checked as each write is saved.

### Only tested
- The summary's words, and its `last_measured`.
- Which pipes a track record lists, and in what order.
- That a query's unknown names are refused.
- A pipe's `history` and the lapses in it, the logbook's pages, and replacing or withdrawing a link.
- Which replies have `repair`, and that a store from before there were repairs opens with none.
- That no count or refusal gives away another voicer's records, and that the church learns nothing
  beyond the summary. Scenes are played twice, with a secret changed, and their replies compared.
- That the hash which is checked is that of `JOIN_CODE`, that the right code is accepted and a short
  setting isn't, and that no reply, log or file shows the code.
- That acknowledged writes outlast crashes, power losses and disk faults, and that nothing but a
  deletion removes them.
- That the largest requests are answered within the server's limits, and that other voicers' writes
  don't wait for a slow post or amendment. They do wait for a deletion, which can take a second.

The plain model in src/model.tests is compared with the code on drawn logbooks of whole ranks. It's
also compared with the server's work list, track record and summary, through deletions, amendments
and power losses. The scripts in test/ run the largest organ, the fullest logbook, the longest names,
the costliest posts, the most lapses and the most repairs, and try `JOIN_CODE` in a real environment.
They check that each report on 6,100 pipes at 50 visits takes under a second. They need a few
gigabytes of memory and of disk.
