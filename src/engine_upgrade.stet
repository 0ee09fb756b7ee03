// Reads the checkpoints that were saved before there was a root wait, or before there were alarms.
part of engine

type EngineV1 {
  settings: Settings,
  clock: Moment,
  period_end: Moment,
  budget: Budget,
  waiting: Map<Text, Waiting> = Map(),
  decided: Map<Text, Decided> = Map(),
  unsealed: Map<Int, Part> = Map(),
  totals: Tally = Map(),
  next_serial: Int = 0,
  baseline: Baseline,
}
  claim every id, _ in @waiting { not @decided.has(id) }

pub EngineV1 is Bytes

// Those didn't note which traces have a root, and gave each just the quiet time.
fn EngineV1.upgraded(take self) -> EngineV2 {
  claim never panics

  var engine = EngineV2 {
    settings: @settings,
    clock: @clock,
    period_end: @period_end,
    budget: @budget,
    waiting: @waiting,
    decided: @decided,
    unsealed: @unsealed,
    totals: @totals,
    next_serial: @next_serial,
    baseline: @baseline,
  }

  settings = engine.settings
  for _, edit waiting in engine.waiting {
    waiting.spans.look_for_root()
    waiting.quiet_at += settings.wait_for(waiting.spans) - settings.quiet
  }

  engine
}

type EngineV2 {
  settings: Settings,
  clock: Moment,
  period_end: Moment,
  budget: Budget,
  waiting: Map<Text, Waiting> = Map(),
  decided: Map<Text, Decided> = Map(),
  unsealed: Map<Int, Part> = Map(),
  totals: Tally = Map(),
  next_serial: Int = 0,
  baseline: Baseline,
}
  claim every id, _ in @waiting { not @decided.has(id) }

pub EngineV2 is Bytes {
  version = 2
  fn upgrade(take old: EngineV1) -> EngineV2 { old.upgraded() }
}

fn EngineV2.upgraded(take self) -> Engine {
  claim never panics
  claim misses_no_failure(result.alarms.items(), result.waiting)

  Engine {
    alarms: alarms_for(@waiting),
    settings: @settings,
    clock: @clock,
    period_end: @period_end,
    budget: @budget,
    waiting: @waiting,
    decided: @decided,
    unsealed: @unsealed,
    totals: @totals,
    next_serial: @next_serial,
    baseline: @baseline,
  }
}
