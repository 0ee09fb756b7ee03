// Words what a command did, and the state of a store.
import printf
import ./baseline { Kind }
import ./engine { Outcome, Tally }
import ./store { Store }

pub fn tally_text(tally: Tally) -> Text {
  spans = [
    "{count_of(tally, :collected)} collected",
    "{count_of(tally, :late_kept)} late and kept",
    "{count_of(tally, :late_dropped)} late and dropped",
    "{count_of(tally, :duplicate)} repeated",
  ]
  kept = by_kind(kind => count_of(tally, :kept(kind)))
  dropped = by_kind(kind => count_of(tally, :dropped(kind)))
  row("spans", spans.join(", ")) + row("kept", kept) + row("dropped", dropped)
}

fn count_of(tally: Tally, outcome: Outcome) -> Int { tally.get(outcome) else 0 }

fn by_kind(count: fn(Kind) -> Int) -> Text {
  Kind.all.map(kind => "{count(kind)} {kind.name}").join(", ")
}

pub fn status_text(store: Store) -> Text {
  state = store.engine
  settings = state.settings
  clock = if state.clock == Moment.epoch() {
    "not started"
  } else {
    "{state.clock}, in a period that ends at {state.period_end}"
  }

  spent = size_text(state.budget.spent_on_failed)
  owed = size_text(state.budget.owed)
  waiting = state.waiting.size.with_noun("trace", "traces")
  failed = state.waiting.count((_, trace) => trace.spans.has_error)
  waits = "quiet {settings.quiet}, root wait {settings.root_wait}"
  rows = [
    row("timing", "{waits}, grace {settings.grace}, period {settings.period}"),
    row("clock", clock),
    row("budget", "{size_text(settings.budget)}, {spent} spent on failed traces, {owed} owed"),
    row("waiting", "{waiting}, {failed} failed"),
    row(
      "files",
      "{store.sealed_count()} sealed, and a segment of {size_text(store.segment_size())}",
    ),
  ]
  rows.join("") + tally_text(state.totals)
}

// Says so if spans with this id are waiting, are too large or have lately been dropped.
pub fn unkept_text(store: Store, id: Str) -> Text? {
  state = store.engine
  if state.is_too_large(id) { return "is too large to keep" }
  if state.waiting.get(id) is some(trace) {
    return "is waiting for a decision, with {trace.spans.ids.size.with_noun("span", "spans")}"
  }

  decided = try state.decided.get(id)
  if decided.fate is :dropped { "was dropped" } else { none }
}

fn size_text(size: Size) -> Text { printf.format_size(size, :decimal) }

fn row(label: Str, value: Str) -> Text { "{label.pad_end(9)}{value}\n" }
