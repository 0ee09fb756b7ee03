// Feeds lines of JSON from standard input to a store, in batches.
import io
import streams
import system
import ./engine { Tally, add_tally }
import ./span { Arrival, parse_arrival }
import ./store { Store }

// Each commit waits for the disk, so spans are gathered until there's this much input.
const batch_bytes = 4 << 20

pub data Summary { tally: Tally = Map(), refused_lines: Int = 0 }

// Holds the input that has been read and not yet committed.
unique type Intake {
  lines: streams.LineReader,
  line_number: Int = 0,
  arrivals: List<Arrival> = [],
  input_size: Int = 0,
  summary: Summary = Summary {},
}

// A wrong line is reported and skipped, so that one service can't hold up the spans of the others.
fn Intake.add(edit self, take chunk: List<u8>, is_last: Bool) {
  while @lines.next_from_buffer(edit chunk, is_last) {
    @line_number += 1
    line = @lines.line()
    if line.trim().is_empty() { continue }
    arrival = parse_arrival(line) catch e {
      io.print_error("traces: line {@line_number}: {e}")
      @summary.refused_lines += 1
      continue
    }

    @arrivals.push(arrival)
    @input_size += line.size
  }
}

fn Intake.commit(edit self, edit store: Store, at: Moment?) {
  add_tally(edit @summary.tally, store.commit(replace(edit @arrivals, []), at))
  @input_size = 0
}

pub fn run(edit store: Store, at: Moment?) -> Summary {
  var intake = Intake { lines: streams.LineReader(system.no_limit) }
  while io.read_stdin_chunk() is some(chunk) {
    intake.add(chunk, is_last: false)
    if intake.input_size >= batch_bytes { intake.commit(edit store, at) }
  }

  intake.add([], is_last: true)
  intake.commit(edit store, at)
  intake.summary
}
