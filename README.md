# traces

`traces` is a command that keeps the records of the requests that failed, were slow or did something
unusual, within a budget of bytes. It then shows you which calls held each request up.

One request, such as a booking on an airline's site, passes through many services. Each service
reports its work as a *span*, which says what it did, when, for how long, and which span called it.
All the spans of one request make a *trace*, and the span that has no parent is the *root*. Spans may
arrive in any order. The store gathers them in a folder, and keeps or drops each trace whole.

## Try it

Run these commands from the top of the project. They build the program, make a store, and send it a
failed booking and two searches. `--now` stands in for the clock, so that you needn't wait.

    stet build -o tmp/traces
    tmp/traces tmp/demo init --budget 800
    tmp/traces tmp/demo ingest --now 2024-05-01T09:00:00Z < demo/spans.jsonl
    tmp/traces tmp/demo decide --now 2024-05-01T09:01:00Z
    tmp/traces tmp/demo ingest --now 2024-05-01T09:03:00Z < demo/late.jsonl
    tmp/traces tmp/demo list
    tmp/traces tmp/demo show booking-7

That budget has room for the booking and one of the searches, and the spans that come later follow
those decisions. The last command prints the booking's tree of calls. Below that is its *critical
path*, which is the chain of calls that it waited for, with the time that each one added.

    trace booking-7: 7 spans, kept as failed at 2024-05-01T09:01:00.000Z

      start ms    took ms    call (* is on the critical path)
         0.000   1250.000  * web: POST /bookings  flight=BA117
        10.000    140.000  *   fares: price
        10.000     60.000      seats: hold
       160.000   1070.000  *   payments: charge
       165.000     45.000  *     fraud: score
       220.000   1000.000  *     bank: authorize  ERROR: timed out
      1232.000     15.000  *   seats: release

      delay ms      share    critical path
        25.000       2.0%    web: POST /bookings
       140.000      11.2%      fares: price
        25.000       2.0%      payments: charge
        45.000       3.6%        fraud: score
      1000.000      80.0%        bank: authorize
        15.000       1.2%      seats: release

You can also find that booking without its id, and add up what delayed all the bookings:

    tmp/traces tmp/demo find --service bank --error 'timed out'
    tmp/traces tmp/demo delays --name 'POST /bookings'

Kept traces stay until you prune them, as you might each night:

    tmp/traces tmp/demo prune --before 2024-05-02T00:00:00Z

In real use, leave out `--now`, and pipe your services' spans to an `ingest` that keeps running.

## Sending spans

A span is one line of JSON, and its times are microseconds. The start counts from 1970.

    {"trace_id":"t1","span_id":"f","parent_id":"d","service":"bank","name":"authorize","start_us":1714553998220000,"duration_us":1000000,"error":"timed out","attributes":{"card":"visa"}}

`parent_id`, `error` and `attributes` may be left out or be null, and an empty `parent_id` or `error`
counts as none. An attribute that's a number, `true` or `false` is stored as the string that spells
it in the input. One that's null is left out, and a list or an object gets its span refused.

An escape for half of a surrogate pair, such as a lone `\ud83d`, is stored as U+FFFD. But one in an
id or a key gets its line refused, as do bytes that aren't UTF-8.

After a failure or a crash, send the same spans again within the grace period, which is described
below. Repeats are ignored, unless their trace is too large.

## Which traces are kept

The store can't know when a trace is complete, so it waits until the trace is *quiet*, which means
that no new span has come for the quiet time. A trace that has neither a root nor an error may be a
request that hangs, so it's given the *root wait* instead, if that's longer.

Each trace is of the first of these kinds that fits it:

1. It has **failed** if any of its spans has an error.
2. It's **slow** if at most 1 in 20 recent requests with the same root service and name took even
   about two thirds as long. That takes at least 20 such requests. It's also slow if it stands out in
   that way from earlier periods alone, so a sudden slowdown can make all of a period's requests slow.
3. It's **rare** if at most 1 in 100 recent traces took its path. A path is who called whom, however
   often.
4. Otherwise it's **ordinary**. A trace that has no root, or is too large, is never slow or rare.

The recent traces are roughly the last 10,000 to 20,000 that didn't fail, and those of this period.

Each *period* has a *budget* of bytes, and what it doesn't use isn't saved up. A trace costs its
stored spans, its id and 96 bytes, and draws on the period in which it goes quiet. A failed trace is
decided as soon as it's quiet. The others are decided when the period ends, and share what the
failures left, in the order above. A trace that doesn't fit is dropped. What was kept is then written
to a *sealed file*, which has an index and never changes.

A decision stands for the *grace period*. A span that comes in that time is *late*, and is kept just
if its trace was, even when the budget is full. Its bytes become a *debt*, which is paid from what
failed traces leave, in that period or later ones, before any other trace gets space.

A trace that's still waiting when a period ends, and costs more than the whole budget, is *too large*
to keep. It loses its spans then, and is dropped once it's due.

## Commands

Each command is run as `traces STORE COMMAND`, and any number of them can use a store at once.
`--now` gives a time to use in place of the clock's.

| Command | What it does |
|-|-|
| `init [--quiet 10s] [--root-wait 2m] [--grace 5m] [--period 1m] [--budget 10MB]` | Makes a store. These are the defaults |
| `ingest [--now TIME]` | Stores the spans on standard input. Left on a pipe, it keeps making decisions as they come due |
| `decide [--now TIME]` | Makes the decisions that are due, for when no `ingest` is running |
| `show TRACE-ID` | Prints a trace's tree and critical path, or says why there's none |
| `list [--kind failed\|slow\|rare\|ordinary] [-n 20]` | Lists the kept traces, newest first |
| `find [CONDITIONS] [--longest] [-n 20]` | Lists the kept traces that match, each with its request's start. The latest comes first, or else the longest |
| `delays [CONDITIONS]` | Adds up the critical paths of all the matches, with a row for each service and name that delayed any |
| `prune --before TIME` | Removes the traces that were kept before that time, as `list` prints it, and says how many. Deletes each sealed file that holds no others |
| `status` | Prints the settings, the budget and the totals |
| `check` | Reads every file, and reports any damage |

The exit code is 1 if some input wasn't stored, or there's no trace to show or it's too large, or no
trace matches. It's 2 for a wrong command line, and 3 for any other failure, such as a damaged file
or output that can't be written. But `list | head` ends quietly, with 141.

It's wrong to give any option but `--attr` a value twice, even the same one. `-n` and `--limit` are one
option.

A kept trace matches if it meets all the conditions that are given. Its *request* is the first span
that `show` prints. One and the same span has to meet all those that are about a span. Case matters.

| Condition | What it asks |
|-|-|
| `--kind KIND` | The trace was kept as that kind |
| `--since TIME`, `--until TIME` | The request started at or after the first, and before the second |
| `--request-min DURATION` | The request took at least that long |
| `--service TEXT`, `--name TEXT` | The span has exactly that service, or name |
| `--error TEXT` | The span's error contains the text. `--error ''` takes any error |
| `--attr KEY=VALUE` | The span has exactly that attribute. It's split at the first `=`, and may be repeated |
| `--span-min DURATION` | The span took at least that long |

A pruned trace's id starts a new trace only once its grace period is over. Until then, each of its
spans counts as `late and dropped`, even a repeat, and costs nothing.

`prune` never touches a trace that's kept after it has run, whatever its time. It reports and leaves
a sealed file that it needs and can't read, prunes the rest, and exits with 3.

## The files

Spans are stored in *batches*, each of which first makes the decisions that are due. A batch is
appended to the current *segment*, a file that's replaced when the period ends. The *head* is the
file that says what the store holds.

Each piece of a file has a checksum, which is checked on every read. The head also has one of its
segment, and the segment has one of each sealed file, so a sound file in the wrong place is reported
too. NOTES.md explains two gaps: an older head that's put back may not be noticed, and a running
`ingest` misses damage to the part of its segment that it has already read.

A store that an earlier program wrote needs no conversion, though one with files in the very first
format is refused. Restart any `ingest` that's still running an earlier program, which may not be
able to read what this one writes.

## Limits

- A background call that outlives its request gets the blame for the delay, in `show` and `delays`,
  even if the request never waited for it.
- The debt has no cap, so a flood of late spans can mean that only failed traces are kept for hours.
- A `--now` far in the future is accepted. What's kept then has that date, so it outlasts nightly
  prunes.
- Restarting `ingest` on a busy pipe loses the line that was half read.
- `show` prints an older kept trace without saying that a newer one with its id is waiting or was
  dropped.
- The store's sealed/ folder can't be a link to another place. Lookups and `prune` then exit with 3.
- `prune` needs some free disk, since it writes a new segment before it deletes anything.
- Writing to a copy that's made of hard links, as by `cp -al`, can damage the original.
- A lost sealed file can't be given up. `prune` and the lookups exit with 3 until a sound copy is put
  back, however old the file is.

## What's proved

`stet prove` proves what this section says, for every input. The proofs about traces cover the
*engine*, which is the part that makes decisions in memory, and they're about calls that return. They
take the engine to be one that this program made, so they rely on the files giving back what was
written.

These rules hold for every batch, and again when a restart replays it:

- **Whole traces.** A trace that isn't dropped or too large keeps every span that it had, and gains
  each new one once. Nothing is added to what's kept for any trace but a kept one.
- **Too large.** A waiting trace becomes too large just if it costs more than the whole budget when a
  period ends. From then on it holds no spans, and it stays too large until it's dropped. So after a
  period ends, no waiting trace holds more than the budget and that batch's spans.
- **Grace.** A decision stands for just the grace period in the settings. Until then, late spans
  follow it, and no span can change it or start a new trace, even after a prune. If the clock steps
  back between batches, no time has passed. A step forward counts in full, even if it only puts the
  clock right.
- **Failures first.** A failed trace is dropped only if it doesn't fit beside the failed traces that
  were kept in its own period, which is the one in which it goes quiet. It reserves nothing earlier.
- **The budget.** The traces that are kept in a period, at the sizes that they had when they were
  decided, fit its budget. None is dropped if it would fit beside them and the debt that was owed
  before the batch.
- **Timing.** A trace goes quiet the quiet time after its last new span, or the root wait if that's
  longer and it has neither a root nor an error. No trace is decided before then. A batch decides a
  failed trace just if it's quiet, and any other just if its period has ended. One that sets the
  clock back decides nothing.

These are proved of single steps, and not of a whole batch:

- A late span's bytes are added to the debt. When a period ends, what its failed traces left pays
  the debt before any other trace gets space.
- The rest are ranked slow, rare and then ordinary, the slow ones longest first and the rare ones
  rarest first. Each is kept just if it fits beside those that were kept ahead of it.
- To store a batch, a command takes the writers' lock, takes in all of the spans, writes and syncs
  the files, and saves the head, in that order. Only then does it succeed or remove an old segment.
- A batch, or the engine's state, loses nothing by being encoded as bytes.
- Neither a store nor a sealed file opens unless it has the checksum that was recorded for it.

These parts of `find` and `delays` are proved:

- A trace is judged a match just if it meets the conditions above. `find` lists no other trace, and
  `delays` adds up none that fails a condition on its request or spans.
- `find` gathers its lines in a shortlist, which holds no more than its limit. That loses none until
  it's full, and then only the one that comes last. It gives them back in order, with ties as they
  came.
- A critical path's delays add up exactly to its request's duration. The rows of `delays` are above
  zero, and add up exactly to the sum of those durations.
- Once the store is open, neither command does anything to a file but read it.

These parts of `prune` are proved:

- The engine forgets the spans of just the traces that were kept before the time, and stores none
  that come in the rest of their grace. Every grace period, the waiting traces, the clock, the budget
  and the totals stay as they were.
- Sealed files never change, so the head has a record of what's pruned. Adding a prune to that record
  adds just the traces that were kept before both its time and its run, and takes none away. Storing
  a batch leaves the record as it was.
- The spans that are read from a file are judged needless just if they all belong to pruned traces.
- Marking a sealed file's number for deletion marks no other. The step that numbers the store's
  files never gives a marked number.
- `prune` neither succeeds nor deletes a file until it has saved a head. It then asks to delete only
  those sealed files whose numbers that head marks.

## What's only tested

`stet test --scripts` tests the following, and none of it is proved. Many of the tests compare the
store with a plain model that lives through every second, and has no files.

- **Kinds.** Tests check what counts as slow or rare, how old traffic fades, that each trace is given
  its own rating, and the order among failed traces and among ordinary ones. They check that a trace
  that's too large counts as failed or ordinary, has no part in other ratings, and leaves the disk.
- **Storing.** Tests check which bytes go to which file, and that the lock is held to the end. They
  cover restarts, late spans after sealing, commands that overlap, and a kill, a power cut or a
  failing disk at each file operation.
- **Lookups.** Tests check that each kept trace is read back once and whole, that no match is left
  out, and that `delays` obeys `--kind`. They check that `find` gives its shortlist the `-n`, and
  each request's start or length.
- **Delays.** Tests check the trees, which calls are on a critical path, and which call each delay
  goes to. They also check the `traces` column of `delays`, and the order of its rows.
- **Pruning.** Its two main rules are only tested as a whole: a trace that was kept at or after the
  time is shown as before, and a pruned one never comes back. Tests check its count, that it gives
  the proved steps the right time and files, that it saves the updated record, that it deletes just
  the needless files, and that lookups leave out just what's in the record. They cover a clock that
  jumps both ways, and check that a lookup beside a prune reports no damage and gives no trace in
  part.
- **Damage.** Tests check that the checksums catch changed bytes, files that are cut, too long or
  missing, and files from the wrong place, store or backup. That includes a file that's replaced
  before a lookup reads a late span from it again, when only that span's checksum is compared.
- **Older stores.** Tests check that they're read rightly, and that their waiting traces get the root
  wait.
- **Speed.** Tests check that the work of opening a store, and of `find` and `delays`, is in step
  with what it holds, for several ways in which the spans may arrive.
- **Input and output.** Tests check how spans and the command line are read, and all that's printed.

## Size and speed

Waiting spans are held in memory, and each command begins by replaying the current segment, so both
grow with one period's traffic. With 2.4 million spans (440 MB of JSON) in one period, `ingest` took
3.6 s and 480 MB. Opening the store took 2.8 s before that period ended, and `show` took 0.03 s after.
It matters little how the spans came: a million waiting traces, and two minutes of small batches from
four `ingest`s, opened in 0.5 s.

The ids of decided traces stay in memory and in each segment for the grace period, at about 50 bytes
on disk for one that's dropped or pruned. A trace with no root is carried from segment to segment for
its root wait. One that's too large takes only its id and a few bytes: a trace of 2.4 million spans
went from a segment of 117 MB to one of 153 bytes when its period ended.

A lookup opens every sealed file, and there's one for each period that kept something. Each adds
about 5 bytes to every later segment, until it's deleted.

`find` and `delays` read every kept trace, whatever the conditions, since the files are indexed only
by id. Over a day at the default budget (13 GB, and 16 million traces), each took 83 s and 117 MB,
which is the memory that opening that store takes. They hold one sealed file at a time, and their own
output. A lookup also holds up to 32 MiB of late spans until it reaches the rest of their traces. It
only notes where any others are, and reads them again. Over a million traces that each had a late
span, `delays` took 4 s before those were sealed, and 5 s after.

`prune` opens every sealed file, and reads those that have old traces, one at a time. Pruning a day
(13 GB, and 17 million traces) took 17 s and 27 MB, and passing over a newer day took 0.06 s. Files
from before there was `prune` don't note their times, so each `prune` reads them all, at 16 s for a
day. Writers wait only while it takes in their latest commits and writes a segment.

## Where things are

src/engine.stet makes the decisions, and src/engine_rules.stet states the rules that it's proved to
keep. src/store.stet and src/sealed.stet describe the files, src/lookup.stet reads traces back, and
src/store_prune.stet removes old ones.

Each module's tests are beside it. The tests of whole commands are in src/commands/, by topic, and
their helpers are in src/main.tests. The model is in src/model.tests, and the scripts in test/ run
the built program. NOTES.md has the rules that must always hold, and the finer ones that this page
leaves out.
