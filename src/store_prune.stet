// Removes the traces that were kept before a time. The engine forgets those that it holds, and the
// head's cutoffs hide those in sealed files.
part of store

// If there are `problems`, the count leaves out the traces in those files.
pub data Pruned { count: Int = 0, problems: List<Text> = [] }

// The traces are gone for good when this returns. After a failure or a crash, all are or none is.
pub fn prune(folder: Path, before: Moment) -> Pruned {
  if not has_store(folder) { fail Refusal.no_store }

  // Prunes take turns by a lock of their own, so that writers needn't wait while files are read.
  _turn = io.lock("{folder}/segments/")
  var opened = open(folder), survey = Survey { before }
  survey.read_new_files(opened)
  opened.commit_prune(edit survey)
  survey.pruned
}

fn Store.commit_prune(edit self, edit survey: Survey) {
  _lock = io.lock("{@folder}/")
  @catch_up()
  survey.read_new_files(self)
  survey.count_traces(@engine.unsealed.values(), @head.cutoffs)

  var head = copy @head
  head.cutoffs.add(@engine.prune(survey.before))
  @head = @write_checkpoint(head)
  save_head(@folder, @head)
  @remove_old_segments()
}

// What a prune has found in the first `files_read` sealed files.
type Survey { before: Moment, files_read: Size = 0, pruned: Pruned = Pruned {} }

fn Survey.read_new_files(edit self, store: Store) {
  for number in @files_read..store.sealed_count() {
    @read_file(store, number) catch e { @pruned.problems.push("{e}") }
  }

  @files_read = store.sealed_count()
}

fn Survey.read_file(edit self, store: Store, number: Size) {
  file = store.open_sealed(number)
  parts = file.parts()
  file.verify_index()
  @count_traces(parts, store.head.cutoffs)
}

// A trace is counted at its first part, by the first prune that removes it.
fn Survey.count_traces(edit self, parts: [Part], earlier: Cutoffs) {
  before = @before
  @pruned.count += parts.count(part => {
    not part.is_late and part.decision.at < before and not earlier.cover(part.decision)
  })
}
