# Pipes That Won't Stay Tuned

This HTTP service finds the pipes of a church organ that really drift out of tune. That's hard to
hear on a visit, because most pipes go sharp together whenever the church warms. So the **voicer**,
who looks after the organ's sound, posts the pitches and temperatures that they measure, and the
service takes the effect of temperature out. It gives the voicer a ranked work list, and a track
record that outlasts each tuning. It gives the church a summary of how stable its organ is.

This page uses a few of the trade's words, and a few of its own.
- A **rank** is a set of pipes with one kind of sound, such as a Flute, with a pipe for each note.
- A **stop** is a control that lets the keys sound one or more ranks. Two stops may share pipes.
- A **cent** is a hundredth of a semitone. A pipe that's too high is **sharp**, and its cents are
  positive. One that's too low is **flat**.
- A pipe's **target** is the pitch that it should have at a given temperature. The **tolerance** is
  how many cents it may move before that matters.
- A **reading** is one measurement of a pipe, and an **adjustment** says that some pipes were
  retuned. An organ's **logbook** has an entry for each post of either.

## Getting a work list
You need Stet, curl and python3. Run these commands in one shell, from the top of this project. The
first ones build the server, start it on an empty folder, and wait until it answers.

```sh
stet build
DATA=$(mktemp -d) tmp/main > /dev/null 2>&1 &
server=$!
url=http://127.0.0.1:8080
curl -s --retry 10 --retry-connrefused -o /dev/null $url/healthz
```

Join as a voicer, and describe the organ. This one has a Flute that two stops share, and a Celeste
that's meant to be 12 cents sharp. Both rise 3 cents for each degree that they warm.

```sh
field() { python3 -c "import json, sys; print(json.load(sys.stdin)['$1'])"; }
token=$(curl -s $url/join --json '{"name": "ann", "password": "a long password"}' | field token)
get() { curl -s "$url$1" -H "Authorization: Bearer $token"; echo; }
post() { curl -s "$url$1" -H "Authorization: Bearer $token" --json "$2"; echo; }

organ=/organs/$(post /organs '{
  "name": "St Anne", "tuning": {"a4_hz": 440, "celsius": 16},
  "ranks": {
    "Flute": {"pipes": 73, "lowest_note": "C2", "cents_per_degree": 3},
    "Celeste": {"pipes": 49, "lowest_note": "C3", "cents_per_degree": 3, "offset_cents": 12}},
  "stops": {
    "Flute 8": [{"rank": "Flute", "last_key": 61}],
    "Flute 4": [{"rank": "Flute", "last_key": 61, "first_pipe": 13}]}}' | field id)
```

Post the readings from two visits, and ask what needs tuning in a church that's at 20 °C. The same
Flute pipe is read through a different stop each time.

```sh
post $organ/readings '{"at": "2026-03-01T10:00:00Z", "celsius": 16, "readings": [
  {"stop": "Flute 8", "key": 34, "hz": 440}, {"rank": "Celeste", "pipe": 22, "hz": 443.06}]}'
post $organ/readings '{"at": "2026-07-01T10:00:00Z", "celsius": 26, "readings": [
  {"stop": "Flute 4", "key": 22, "hz": 450.02}, {"rank": "Celeste", "pipe": 22, "hz": 450.8}]}'
get "$organ/work-list?celsius=20"
```

The work list has one job, which is shown here with spaces and line breaks added.

```json
{"organ": "St Anne", "celsius": 20.00, "jobs": [
  {"kind": "wanderer", "rank": "Flute", "cents": 8.98, "pipes": [
    {"rank": "Flute", "pipe": 34, "note": "A4", "verdict": "wandering",
     "target_hz": 443.0604, "times_adjusted": 0,
     "latest": {"at": "2026-07-01T10:00:00.000Z", "off_cents": 8.98, "is_off_pitch": true},
     "drift": {"from": "2026-03-01T10:00:00.000Z", "to": "2026-07-01T10:00:00.000Z",
               "cents": 8.98, "rank_shift_cents": 0.00}}]}]}
```

The July warmth explains a rise of 30 cents in both pipes. The Celeste's rose just that far, so it
isn't listed. The Flute's pipe 34 rose nearly 9 cents further, so it's a `wanderer`, and should be
tuned to 443.0604 Hz. Once you've done that, post the adjustment, which takes it off the list. Then
make a link for the church, read its summary, and stop the server.

```sh
post $organ/adjustments '{"at": "2026-07-01T11:00:00Z", "pipes": [{"rank": "Flute", "pipe": 34}]}'
curl -s $url$(post $organ/church-link '{}' | field path) | field in_words
kill $server
```

The summary says "The organ has 122 pipes. Holding steady: 1. Not yet measured enough to tell: 121."

## What to watch for
- **Post a visit's readings together.** A voicer may keep 20,000 posts, and posting pipe by pipe
  soon fills that quota.
- **Read more than half of a rank, within a day.** A rank's shift, which is when its pipes move
  together, only shows if more than half of them were read. So spot checks, a visit of more than 24
  hours, or a rank that has been much enlarged can blame single pipes for what the whole rank did.
- **Read a pipe shortly before and after you retune it,** and give the adjustment a time between the
  two. Otherwise the service can't tell how far the pipe moved by itself.
- **A verdict doesn't expire.** A pipe that's `steady` was so as of its own latest reading, however
  long ago that was.
- **Take care when you change an organ's description,** since its whole logbook is judged again.
  "Amending an organ" and the end of "The track record" say what can go wrong.

## Running it for others
The server listens on the settings `HOST` and `PORT`, which are 127.0.0.1 and 8080 by default. It
keeps its data in the folder that `DATA` names, or else in data/. An organ belongs to the voicer who
registered it. The church has no account, and reads its summary through a link from the voicer.

**Set `JOIN_CODE` before strangers can reach the service.** Without it anyone may join, and one
account within its quotas can take about 2 GB of memory. The replies that are kept for idempotency
keys can take one account past 3 GB. Once memory is three quarters full, every voicer's new records
are refused.
- With it, `POST /join` needs a `code` that's exactly the same. A wrong one, or none, gets 403
  `wrong_code`, whether or not the name is taken. Guesses aren't slowed, so choose a random code.
- If it's set but has fewer than 16 characters, or is empty, the server says so and doesn't start.
- Voicers who have already joined log in as before, whatever the code is now.

NOTES.md has the rules that must always hold, and the finer points that this page leaves out.

## Routes
| Route | What it does |
|-|-|
| `POST /join`, `POST /login` | Take a `name` and a `password`, and return the `token` for the other routes. Joining also takes the `code`, if one is set |
| `POST /logout`, `DELETE /me` | End the session, or delete the voicer and all their records |
| `POST /organs`, `GET /organs` | Register an organ, or list yours |
| `GET`, `PUT`, `DELETE /organs/:id` | Show, amend or delete one |
| `POST /organs/:id/readings` | Takes `at`, `celsius`, a `remark` if you like, and `readings`. Each is an address and `hz`, and may have its own `celsius` |
| `POST /organs/:id/adjustments` | Takes `at`, a `remark` if you like, and `pipes`, a list of addresses. `"repair": true` marks it as a repair |
| `GET /organs/:id/logbook?limit=&from=` | Lists those posts, the last first. Pass a page's `next` as `from` |
| `DELETE /organs/:id/logbook/:entry_id` | Removes one that was a mistake |
| `GET /organs/:id/work-list?celsius=` | The jobs, with the frequency to tune each pipe to at that temperature |
| `GET /organs/:id/pipes?ADDRESS&celsius=` | The state of each pipe at an address |
| `GET /organs/:id/history?ADDRESS` | One pipe's readings and adjustments, and the `lapse` that a reading shows |
| `GET /organs/:id/track-record?from=&to=` | How well the pipes have held their tuning, and those with lapses of their own |
| `GET /organs/:id/summary` | The summary of stability |
| `POST`, `DELETE /organs/:id/church-link` | Make a link to the summary, in place of any earlier one, or withdraw it |
| `GET /summaries/:token` | The summary, for whoever has the link |

The logbook, work list, pipes, history and track record give 400 `unknown_name` for a name in the
query that they don't take, even with an empty value, and say which. Other routes ignore their query.

Send a write with an `idempotency-key` header to make it safe to retry.

An **address** is a `rank` and perhaps a `pipe`, or a `stop` and perhaps a `key`. A mixture is a stop
whose keys each sound several ranks, and you can add a `rank` to pick out one of them. Pipes and keys
are numbered from 1, at the bottom.

To adjust a whole rank or stop, leave the number out. An adjustment gets 400, and saves nothing, for
`"pipe": null` in an address that has no stop, or `"key": null` in one that has a stop. So does
`"rank": null` beside a stop, if the address leads to pipes of more than one rank. Leave `rank` out to
mean them all. Any other null in an address counts as a field that's left out.

**A pipe can't be read and adjusted at the very same moment,** since nobody could tell which came
first. A post gets 409 `same_time`, and saves nothing, if one of its pipes already has the other kind
at its `at`. The message names one such pipe. So give an adjustment a later time than the readings
that led to it, and its check a later one still. A logbook may have such pairs from before this
limit. They stay, but their readings aren't used.

An **organ** has a `name` and these fields. Those in brackets are optional.
- `tuning` has `a4_hz`, which is the organ's pitch, and the `celsius` at which it stands at that
  pitch. Its (`temperament`) lists how many cents each note from C to B is from equal temperament.
- (`tolerance_cents`) is the tolerance, which is 3 by default.
- `ranks` gives each rank by its name. A rank has its number of `pipes`, its `lowest_note`, where
  middle C is C4, and `cents_per_degree`, which is its response to temperature. (`offset_cents`) is
  how sharp it's meant to be. A rank that's tuned pure to a harmonic of its note has that as its
  (`harmonic`), so a 2 2/3' twelfth has C2 and 3.
- (`stops`) gives each stop by its name, as a list of runs of keys. A run has a `rank`,
  (`first_key`), `last_key` and (`first_pipe`).

## Amending an organ
To amend an organ, PUT its whole description. An organ from GET can't be PUT back until its `id` is
taken out.

The whole logbook is reassessed by the new description. Readings stay with their rank's name and
pipe number, so two kinds of amendment get 409, and save nothing.
- You get `pipe_in_use` for removing a pipe that's in the logbook, or for renaming its rank.
- Otherwise, you get `notes_moved` for changing both the `lowest_note` and the number of `pipes` of
  a rank that has any reading or adjustment. To add a bass octave, enter the new pipes as a rank of
  their own. Another spelling of the same note is no change.

**A new `lowest_note` alone is taken as correcting a slip in the description,** so the rank's old
readings are then judged against the new notes. The service can't tell that from pipes that were
really moved or added. So don't add a bass octave in two amendments, one for the size and one for
the note: both are accepted, and the next visit shows drift that never happened.

## How a pipe is judged
A pipe's target is its pitch in the organ's tuning, plus its rank's offset, plus `cents_per_degree`
for each degree above the tuning's temperature. Its **drift** is the change in its distance from
that target, from the first reading after its last adjustment to the latest. The **rank's shift** is
the furthest that more than half of the rank's pipes moved in one direction over those dates.

A pipe's **move** for that comes from all its readings, including those before its adjustments. Take
its reading nearest to each date, the earlier in a tie, and add up the changes from each reading to
the next between those two, with temperature taken out. A step with an adjustment of that pipe in it
adds nothing.

| Verdict | When | On the work list |
|-|-|-|
| `unknown` | It hasn't been read twice since it was adjusted, or its drift is within the tolerance but over less than 24 hours | No |
| `steady` | Its drift is within the tolerance, over 24 hours or more | No |
| `moved_with_rank` | The rest of its drift, after the rank's shift, is within the tolerance and no larger than that shift | In the rank's `rank_shift` job for sharp pipes, or its one for flat pipes, as it drifted |
| `wandering` | Any other drift | In a `wanderer` job |

Drift beyond the tolerance is work however soon it shows, and an `unknown` pipe's `drift` is shown if
it has one.

A `rank_shift` job gives the largest shift among its own pipes, and isn't listed if it has none. The
job that has moved furthest comes first. Ties are in the order of the organ's ranks, and a rank has
its sharp job first, then its flat one, and then its wanderers from the bottom up.

A pipe is also **off pitch** if its latest reading since it was adjusted is further from its target
than the tolerance. That alone doesn't put it on the work list.

The summary's `percent_steady` is null unless more than half of the organ's pipes have a verdict
other than `unknown`. Then it's the share of those that are `steady`, rounded down.

## The track record
A verdict starts again at each adjustment, and only looks at two readings. The track record looks
at every reading that counts, oldest first, as a distance from the pipe's target. A pipe's first
reading is its **baseline**, as is the first after each adjustment.

| Reading | It's a **trial** | It shows a **lapse** |
|-|-|-|
| The first after an adjustment | Unless the pipe was adjusted less than 24 hours before | `found_off`, if the trial is more than the tolerance from its target |
| Any that isn't a baseline | If it shows a slip, or is 24 hours or more after the pipe's first reading, or its first since it was adjusted | `slip`, if it's more than the tolerance from the baseline. It's then the new baseline |

A lapse is the **rank's** if the table of verdicts gives `moved_with_rank` for its size, and is
otherwise the pipe's **own**. For a slip, the shift is the rank's from the old baseline to the trial.
For `found_off`, it's the furthest that more than half of the rank's pipes were from their targets
in one direction, each by its earliest reading within 24 hours either side, or 0 if it has none.

The **period** holds the trials after `from`, up to and including `to`, which are times such as
2026-03-01T10:00:00Z. By default it's the 1,095 days up to the organ's latest reading that counts,
and a default with nothing to go on is null. A malformed time, or a given `from` that's later than a
given `to`, gets 400. A pipe's **standing** is the first of these that fits.

| Standing | In the period, it has |
|-|-|
| `wont_stay_tuned` | Three or more lapses of its own |
| `lapsed` | Any lapse |
| `held` | Any trial |
| `untried` | No trial |

The reply has `from`, `to`, and how many pipes have each standing, in `total` and for each of `ranks`.
Its `pipes` are those with lapses of their own in the period, with how many were `slips` and
`found_off`, and the `worst_cents`, which is the earliest in a tie. Most lapses come first, then the
largest worst, and then the organ's order. The summary's `track_record` has all but `pipes`, always
for the default period, and its words end with how many won't stay tuned, if any.

A **repair** is an adjustment that's posted with `"repair": true`. Anything there but true or false
gets 400. A pipe starts afresh at its latest repair up to and including `to`: its earlier trials and
their lapses don't count, so it's `untried` until its next trial. An earlier `to` still shows how it
behaved before, its history shows every lapse, and deleting the repair undoes it. A repair has
`"repair": true` in its reply, the logbook and its pipes' histories, and nothing else has that field.

Like any adjustment, a repair that's later than all of the organ's readings doesn't change the track
record, whatever `to` is. So read the pipe after its repair, and its fresh start shows at once.

Old readings are judged by today's description. So if you retune a rank to a new offset and amend
the organ to match, its earlier readings may show as found off.

## What's proved, and what's tested
A rule that's proved has been checked by the compiler for every possible input. One that's only
tested has been tried on examples, many of them drawn at random. The proofs cover the reasoning in
the middle of the service: they start once your request has been read and its frequencies turned
into cents, and they end before the reply is written.

### What's proved
**Your posts are put to the right pipes.**
- An address gives exactly the pipes that it leads to, each once, however many stops share them.
- An adjustment covers the pipes that you named and no others, and is a repair just when you marked
  it so. A null never stands for a whole rank, a whole stop or several ranks.
- If one post reads a pipe twice, the last reading is kept, with its own temperature.

**A pipe is judged fairly.**
- Its target, its drift, its rank's shift and its verdict are as "How a pipe is judged" says. They go
  by all that the organ's logbook has for that rank, and by no other entries.
- It only needs work if it moved by more than the tolerance, beyond what temperature explains,
  between two readings with no adjustment between them. It does need work whenever that's so of its
  first and latest readings since it was last adjusted.
- Its verdict doesn't depend on a change that temperature explains, on an offset, on how far any
  pipe was retuned, or on which adjustments are repairs.
- Retuning other pipes, later than all of their readings, doesn't change its verdict.
- It's never put down to a rank that didn't move, or that moved the other way.
- It's only steady if two of its readings since it was last adjusted are at least 24 hours apart.
- If it's always read at its target, it's neither work nor off pitch.

**The work list and the summary follow from the verdicts.**
- The work list names each pipe that needs work exactly once, and no other. Its jobs, their sizes
  and their order are as described above, and each pipe has drifted the way that its job says.
- The summary counts each of the organ's pipes once, under its own verdict, by rank and in all. Its
  count of the pipes that are off pitch is right too.
- The summary has a percentage just when more than half of the pipes can be judged. It's the share
  of those that are steady, rounded down, and is only 100 if no pipe needs work.

**The track record follows from the readings and adjustments that it's given.**
- The period, the trials, the lapses and whose they are, the fresh start after a repair, and each
  pipe's standing, counts and worst lapse are as "The track record" says. So are the totals.
- A pipe only slips if it moved by more than the tolerance, beyond what temperature explains, with
  no adjustment in between. It's only found off if it was further than that from its target.
- Every pipe that needs work has a slip since it was last adjusted.
- Retuning a pipe later than all of its readings changes no trial or lapse. Nor does marking an
  adjustment as a repair, which never stops a later lapse from counting.

**Your records are your own.**
- No request can change another voicer's organs, logbooks or links, edit an entry, or leave an entry
  or a link without its organ.
- Stored organs and entries are only opened for the voicer who is signed in, to count toward their
  quota, or to make the summary for a link. A link only gives the summary of its own organ.
- Nobody gets an account except by `POST /join`, and only after the join code's check has passed.
  While there's a code, that check only passes if what was sent has the same SHA-256 hash. Joining
  is only left open if `JOIN_CODE` isn't set at all.
- An adjustment looks up each address once, however often it's repeated, and no address is looked up
  while other voicers' writes wait.

The proofs take Stet's own storage and signing in on trust. They say that an answer is right if it
comes, so they don't rule out a request that crashes or runs out of memory. Quotas aren't proved,
but are checked as each write is saved.

### What's only tested
- **Reading a request is only tested.** That covers its addresses, nulls, dates and `repair`, and
  refusing the unknown names in a query. So is turning hertz or a harmonic into cents, and back.
- **Saving a post is only tested.** That includes that it goes unchanged into the right logbook, and
  that the later of two posts counts when both read a pipe at the same time.
- **Writing a reply is only tested.** That includes asking about the right organ and ranks, the
  frequency to tune a pipe to, the summary's words and its `last_measured`, a pipe's `history`, the
  logbook's pages, and which replies have `repair`.
- **What a track record is given is only tested.** It should get the organ's own logbook, all of its
  ranks, its tolerance and the dates that you asked for, or in a summary the default period. Which
  pipes it lists, and in what order, is only tested too.
- **The refusals `pipe_in_use`, `notes_moved` and `same_time` are partly proved.** The comparison
  behind each is proved to be right. That it's made for every post or amendment, against all the
  entries that matter, even when requests overlap, is only tested. So is that each key of a stop has
  a pipe.
- **That no reply gives a secret away is only tested.** Tests look for any sign of another voicer's
  records, for anything that tells the church more than its summary, and for the join code in a
  reply, a log or a file. They also replace and withdraw links.
- **That the join code which is checked is the one in `JOIN_CODE` is only tested.** So is that the
  right code is accepted, and that a short setting isn't.
- **That your records last is only tested.** Acknowledged writes are put through crashes, power
  losses and disk faults, and only a deletion may remove them. A store from before there were
  repairs has to open with none.
- **Speed and size are only tested.** The largest requests have to be answered within the server's
  limits, and each report on 6,100 pipes at 50 visits has to take under a second. Other voicers'
  writes don't wait for a slow post or amendment. They do wait for a deletion, which can take a
  second.

### Running the checks
`stet prove --thorough` checks the proofs, and `stet test --thorough --scripts` runs the tests.
- The tests in src/scenes run the whole server on a simulated network, disk and clock.
- The plain model in src/model.tests is compared with the code on logbooks that are drawn at random.
  It's also compared with the server's reports, through deletions, amendments and power losses.
- The scripts in test/ run the built server on the largest organ, the fullest logbook, the longest
  names, the costliest posts, the most lapses and the most repairs, and with a real `JOIN_CODE`. They
  need a few gigabytes of memory and of disk.
