// Removes the traces that were kept before a time. The engine forgets those that it holds, and the
// head's cutoffs hide those in sealed files. A file that holds no others is *spent*. The same head
// retires its number, and only then is it deleted.
part of store

// If there are `problems`, the count leaves out the traces in those files.
pub data Pruned { count: Int = 0, problems: List<Text> = [] }

// The traces are gone for good when this returns. After a failure or a crash, all are or none is.
pub fn prune(folder: Path, before: Moment) -> Pruned {
  claim if succeeds { save_head returned _ }
  claim before io.remove(_, _) { save_head returned _ }
  claim before delete_sealed(_, number) {
    last save_head(_, saved) returned _ and saved.numbering.is_retired(number)
  }

  if not has_store(folder) { fail Refusal.no_store }

  // Prunes take turns by a lock of their own, so that writers needn't wait while files are read.
  _turn = io.lock("{folder}/segments/")
  var opened = open(folder), survey = Survey { before }
  survey.read_new_files(opened)
  opened.commit_prune(edit survey)
  opened.delete_retired_files(edit survey.pruned.problems)
  survey.pruned
}

fn Store.commit_prune(edit self, edit survey: Survey) {
  claim before Store.catch_up(_) { io.lock(shared: false) returned _ }
  claim before Engine.prune(_, _) { Store.catch_up returned _ }
  claim before Store.start_segment(_) { Engine.prune returned _ }
  claim before save_head(_, saved) {
    last Store.start_segment(started) returned _ and started.head == saved
  }

  _lock = io.lock("{@folder}/")
  @catch_up()
  survey.read_new_files(self)
  for _, part in @engine.unsealed { survey.count_trace(part, @head.cutoffs) }

  @is_unsaved = true
  @head.cutoffs.add(@engine.prune(survey.before))
  for position in reverse survey.spent {
    @head.numbering.retire(position)
    _ = @stamps.remove(position)
  }

  @head.sealed_count = @stamps.size
  @start_segment()
  @finish_commit()
}

// Goes by the folder's names, since an earlier prune may have stopped before it deleted its files.
fn Store.delete_retired_files(self, edit problems: List<Text>) {
  for name in sealed_names(@folder) {
    number = name.trim_suffix(".traces").to_int() else continue
    if not @head.numbering.is_retired(number) { continue }
    delete_sealed(@folder, number) catch e { problems.push("{e}") }
  }

  io.sync("{@folder}/sealed")
}

fn delete_sealed(folder: Path, number: Int) {
  io.remove("{folder}/sealed/{sealed_name(number)}", durable: false)
}

// What a prune means for a kept trace.
type Effect = stays | goes_now | already_gone

// `earlier` has the prunes that ran before this one.
fn effect_on(kept: Decision, earlier: Cutoffs, before: Moment) -> Effect {
  if earlier.cover(kept) { :already_gone } else if kept.at < before { :goes_now } else { :stays }
}

// What a prune has found in the first `files_read` sealed files. `spent` has positions, in order.
type Survey {
  before: Moment,
  files_read: Size = 0,
  spent: List<Size> = [],
  pruned: Pruned = Pruned {},
}

fn Survey.read_new_files(edit self, store: Store) {
  for position in @files_read..store.sealed_count() {
    @read_file(store, position) catch e { @pruned.problems.push("{e}") }
  }

  @files_read = store.sealed_count()
}

fn Survey.read_file(edit self, store: Store, position: Size) {
  earlier = store.head.cutoffs
  file = store.open_sealed(position)

  // Most files have nothing to count and something to keep, and their directory says so.
  if file.earliest() is some(kept) and effect_on(kept, earlier, @before) is :stays { return }

  contents = file.read_all()
  file.verify_index()
  for found in contents { @count_trace(found.part, earlier) }
  if is_spent(contents, earlier, @before) { @spent.push(position) }
}

fn is_spent(contents: [SealedPart], earlier: Cutoffs, before: Moment) -> Bool {
  // Even one late span of a trace that stays keeps its file.
  claim result != any found in contents {
    found.part.decision.at >= before and not earlier.cover(found.part.decision)
  }

  contents.all(found => effect_on(found.part.decision, earlier, before) is not :stays)
}

// A trace is counted at its first part, by the first prune that removes it.
fn Survey.count_trace(edit self, part: Part, earlier: Cutoffs) {
  if part.is_late { return }
  if effect_on(part.decision, earlier, @before) is :goes_now { @pruned.count += 1 }
}
