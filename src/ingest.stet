// Feeds lines of JSON from standard input to a store, in batches.
import io
import sockets
import streams
import system
import tasks
import ./engine { Tally, add_tally }
import ./span { Arrival, parse_arrival }
import ./store { Store }

// Each commit waits for the disk, so spans are gathered until one of these limits is reached.
const batch_bytes = 4 << 20
const batch_time = 250ms

// `is_complete` is false if any of the input wasn't stored.
pub data Summary { tally: Tally = Map(), is_complete: Bool = true }

// Holds the input that has been read and not yet committed.
unique type Intake {
  lines: streams.LineReader,
  line_number: Int = 0,
  arrivals: List<Arrival> = [],
  input_size: Int = 0,
  summary: Summary = Summary {},
}

// A wrong line is reported and skipped, so that one service can't hold up the spans of the others.
fn Intake.add(edit self, take chunk: List<u8>, is_last: Bool) {
  while @lines.next_from_buffer(edit chunk, is_last) {
    @line_number += 1
    line = @lines.line()
    if line.trim().is_empty() { continue }
    arrival = parse_arrival(line) catch e {
      // The JSON reader only sees this line, so some of its messages call it line 1.
      @complain("line {@line_number}: {"{e}".trim_prefix("line 1: ")}")
      continue
    }

    @arrivals.push(arrival)
    @input_size += line.size
  }
}

fn Intake.commit(edit self, edit store: Store, at: Moment?) {
  add_tally(edit @summary.tally, store.commit(replace(edit @arrivals, []), at))
  @input_size = 0
}

// Runs until the input ends or a signal asks it to stop, and commits every whole line that it has
// read. While the input is idle, it goes on making decisions as they come due.
pub fn run(edit store: Store, at: Moment?) -> Summary {
  var intake = Intake { lines: streams.LineReader(system.no_limit) }
  sockets.receive_signals([:int, :term, :hup], signals => {
    intake.follow_input(edit store, at, signals)

    // A run that went wrong and has no spans to store shouldn't decide traces without them.
    if intake.summary.is_complete or not intake.arrivals.is_empty() {
      intake.commit(edit store, at)
    }
  })

  intake.summary
}

fn Intake.follow_input(edit self, edit store: Store, at: Moment?, signals: sockets.SignalQueue) {
  var deadline = Clock.monotonic() + batch_time
  loop {
    time_left = max(deadline - Clock.monotonic(), 0s)
    (input, _, signal) =
      tasks.race(() => Stdin.read(1 << 16), () => tasks.sleep(time_left), () => signals.next())
    match take input {
      :ok(chunk) => @add(chunk, is_last: false)
      :closed => return @add([], is_last: true)
      :timed_out | :canceled => {}
      :failed(_) | :malformed => return @complain("the rest of the input can't be read")
    }

    if signal is not none { return @complain("stopped after line {@line_number}") }
    if @input_size < batch_bytes and Clock.monotonic() < deadline { continue }

    if not @arrivals.is_empty() or (at is none and store.is_due()) { @commit(edit store, at) }
    deadline = Clock.monotonic() + batch_time
  }
}

fn Intake.complain(edit self, message: Str) {
  io.print_error("traces: {message}")
  @summary.is_complete = false
}
