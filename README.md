# traces

A store that keeps the interesting request traces. Services send it spans in any order, and it
appends them to a short-lived segment. Each trace is then kept or dropped whole, within a byte
budget: failed traces as soon as they go quiet, and when the budget period ends, slow ones, rare ones
and a sample of the rest. Kept traces are sealed in indexed files.

## Try it

    stet build -o tmp/traces
    tmp/traces tmp/demo init --budget 800
    tmp/traces tmp/demo ingest --now 2024-05-01T09:00:00Z < demo/spans.jsonl
    tmp/traces tmp/demo decide --now 2024-05-01T09:01:00Z
    tmp/traces tmp/demo ingest --now 2024-05-01T09:03:00Z < demo/late.jsonl
    tmp/traces tmp/demo list
    tmp/traces tmp/demo show booking-7

That budget has room for the failed booking and one of two searches, and the late spans follow those
decisions. The last command prints the booking's tree, and how long each call held it up:

    trace booking-7: 7 spans, kept as failed at 2024-05-01T09:01:00.000Z

      start ms    took ms    call (* is on the critical path)
         0.000   1250.000  * web: POST /bookings  flight=BA117
        10.000    140.000  *   fares: price
        10.000     60.000      seats: hold
       160.000   1070.000  *   payments: charge
       165.000     45.000  *     fraud: score
       220.000   1000.000  *     bank: authorize  ERROR: timed out
      1232.000     15.000  *   seats: release

      delay ms      share    critical path
        25.000       2.0%    web: POST /bookings
       140.000      11.2%      fares: price
        25.000       2.0%      payments: charge
        45.000       3.6%        fraud: score
      1000.000      80.0%        bank: authorize
        15.000       1.2%      seats: release

## Commands

Each is run as `traces STORE COMMAND`, and any number of them can use a store at once.

| Command | What it does |
|-|-|
| `init [--quiet 10s] [--grace 5m] [--period 1m] [--budget 10MB]` | Makes a store. These are the defaults |
| `ingest [--now TIME]` | Stores the spans on standard input. Left on a pipe, it keeps making decisions as they come due |
| `decide [--now TIME]` | Makes the decisions that are due, for when no `ingest` is running |
| `show TRACE-ID` | Prints a trace's tree and critical path, or says why there's none |
| `list [--kind failed\|slow\|rare\|ordinary] [-n 20]` | Lists the kept traces, newest first |
| `status` | Prints the settings, the budget and the totals |
| `check` | Reads every file, and reports any damage |

`--now` stands in for the clock. The exit code is 1 if some input wasn't stored or there's no trace
to show, 2 for a wrong command line, and 3 for any other failure, such as a damaged file.

A span is one line of JSON. Times are microseconds since 1970. `parent_id`, `error` and `attributes`
(whose values are strings) may be left out.

    {"trace_id":"t1","span_id":"f","parent_id":"d","service":"bank","name":"authorize","start_us":1714553998220000,"duration_us":1000000,"error":"timed out","attributes":{"card":"visa"}}

After a failure or a crash, send the same spans again within the grace period. Repeats are ignored.

## What's proved

- When a trace is decided, all the spans that it has collected are kept, or none are.
- A new span that comes within the grace period is added to its trace if that was kept, and neither
  waits nor is kept if it was dropped. As time moves forward, no decision is changed or forgotten
  before the end of grace that was set for it.
- Until a period ends, only failed traces are decided. Its leftover space is shared out only after
  every failed trace that went quiet in it has been decided. The budget refuses a failed trace only
  if the period's other failed traces have left too little for it.
- The sizes that a period's budget admits, with the debt that it repays, never exceed its limit.
- A commit's steps come in order: it saves the store's head only after the step that writes the
  segment has succeeded, and it neither succeeds nor removes an old segment before that.

The first four are about the engine in memory. That it comes back the same from its files, that its
deadlines and sizes are worked out rightly, and that it acts on the budget's answers are only tested.

## What's only tested

- Decisions, against a second-by-second model, with restarts.
- A kill, a power cut or a failing disk at each file operation, and commands that overlap.
- Trees, critical paths, what counts as slow or rare, a clock that's set back, and lookups.
- Damaged files. Checksums are checked on every read.

## Size

Waiting spans are held in memory, and each command begins by replaying the current segment, so both
grow with one period's traffic. With 2.4 million spans (440 MB of JSON) in one period, `ingest` took
3.6 s and 480 MB. Opening the store took 2.8 s before that period ended, and `show` took 0.03 s after.
A lookup also opens every sealed file, and there's one for each period that kept something.

src/engine.stet makes the decisions, and src/store.stet and src/sealed.stet describe the files.
