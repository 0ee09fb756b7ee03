// Keeps an engine in a folder:
//
//     head          has the current segment's number, length and digest, counts the sealed files,
//                   and says what has been pruned
//     segments/N    a checkpoint of the engine, the sealed files' stamps, and each batch since
//     sealed/N      what was kept in one period
//
// A segment lasts for one budget period. Then what was kept is sealed, what's still waiting moves
// to the next segment's checkpoint, and the dropped spans go with the old file. A prune starts a
// new segment too, but seals nothing, and so does a clock that keeps being set back.
//
// Saving the head is the only step that changes what the store holds. Anything that it doesn't
// cover was left by a crash, and is written over. So a bad frame that it does cover is damage.
// The head vouches for the segment by its digest, and the segment for the sealed files by their
// stamps, so files from different stores or backups are never read as one store.
import bytes { Bytes }
import io
import ./cutoffs { Cutoffs }
import ./engine { Batch, Engine, Settings, Tally }
import ./frame { Damaged, Prefix }
import ./numbering { Numbering }
import ./sealed { SealedPart, Stamp }
import ./span { Arrival }
import ./traces { Decision, Part }

part store_prune

// A batch that sets the clock back moves every deadline, and does so again at each replay. So a
// segment holds only this many.
const max_setbacks = 8

// `sealed_count` leaves out the files that prunes have retired.
// `has_stamps` says whether the frame after the checkpoint is the stamps, and not a batch. A frame
// doesn't give its own type, and that one is left out if there are no stamps.
// `digest` is missing from a head in the first format, which is refused.
// `setbacks` counts the segment's batches that set the clock back.
data Head is Bytes {
  segment: Size,
  length: Size,
  sealed_count: Size,
  has_stamps: Bool = false,
  digest: u64? = none,
  cutoffs: Cutoffs = Cutoffs(),
  numbering: Numbering = Numbering(),
  setbacks: Size = 0,
}

data Stamps is Bytes { all: List<Stamp> }

pub type Refusal =
  | no_store
  | already_a_store
  | first_format
  | earlier_than(Moment)
  | wrong_segment(Text)

pub Refusal is Shown {
  fn text(self) -> LogLine {
    match self {
      :no_store => "there's no store in that folder; make one with init"
      :already_a_store => "there's a store in that folder already"
      :first_format => "that store has files in the first format, which is no longer read"
      :earlier_than(clock) => "the store has already reached {clock}"
      :wrong_segment(file) => "{file} and the store's head don't belong together"
    }
  }
}

// `prefix` is the part of the segment that the engine has run.
// `stamps` has each sealed file's, oldest first.
// `is_unsaved` is true while any of these may be ahead of the files, as after a failed commit.
pub type Store {
  folder: Path,
  head: Head,
  prefix: Prefix,
  stamps: List<Stamp>,
  pub readonly engine: Engine,
  is_unsaved: Bool = false,
}

fn head_path(folder: Path) -> Path { "{folder}/head" }
fn segment_name(number: Size) -> Text { "{number.zero_pad(8)}.spans" }
fn segment_path(folder: Path, number: Size) -> Path { "{folder}/segments/{segment_name(number)}" }
fn sealed_name(number: Int) -> Text { "{number.zero_pad(8)}.traces" }

fn Store.sealed_path(self, position: Size) -> Path {
  "{@folder}/sealed/{sealed_name(@head.numbering.number_at(position))}"
}

// A store that has lost its head still counts. What an unfinished `create` leaves doesn't: that's
// at most a first segment, with nothing after its checkpoint.
fn has_store(folder: Path) -> Bool {
  if io.exists(head_path(folder)) or not sealed_names(folder).is_empty() { return true }

  names = segment_names(folder)
  if names != [segment_name(0)] { return not names.is_empty() }

  segment = io.open(segment_path(folder, 0))
  var prefix = Prefix {}
  _ = prefix.read_next<Engine>(segment, segment.size())
  prefix.length < segment.size()
}

fn segment_names(folder: Path) -> List<Text> { names_in("{folder}/segments", ".spans") }
fn sealed_names(folder: Path) -> List<Text> { names_in("{folder}/sealed", ".traces") }

fn names_in(folder: Path, suffix: Str) -> List<Text> {
  names = io.list_names(folder) catch io.Error { reason: :missing, .. } { [] }
  names.filter(name => name.ends_with(suffix))
}

pub fn create(folder: Path, settings: Settings) {
  io.make_folders(folder)
  _lock = io.lock("{folder}/")
  if has_store(folder) {
    io.sync(folder)  // The run that made it may have failed just before its head was durable.
    fail Refusal.already_a_store
  }

  io.make_folders("{folder}/segments")
  io.make_folders("{folder}/sealed")
  var prefix = Prefix {}
  checkpoint = prefix.encode_next(Engine(settings))
  io.save(segment_path(folder, 0), checkpoint)
  save_head(folder, Head {
    segment: 0,
    length: prefix.length,
    sealed_count: 0,
    digest: prefix.digest,
  })
}

// Returns the store as it is now. It stays readable whatever other runs go on to do.
pub fn open(folder: Path) -> Store {
  if not has_store(folder) { fail Refusal.no_store }
  lock = io.lock("{folder}/", shared: true)
  head = read_head(folder)
  segment = io.open(segment_path(folder, head.segment))

  // What the head covers never changes, so writers needn't wait for a long replay.
  _ = take lock
  load(folder, head, segment)
}

fn read_head(folder: Path) -> Head {
  file = io.open(head_path(folder))
  size = file.size()
  var at: Size = 0
  head = frame.read<Head>(file, edit at, size)
  if at != size { fail Damaged { file: file.name, offset: at } }
  if head.digest is none { fail Refusal.first_format }
  head
}

fn save_head(folder: Path, head: Head) {
  claim if succeeds { io.save(durable: true) returned _ }

  io.save(head_path(folder), frame.encode(head))
}

fn load(folder: Path, head: Head, segment: io.File) -> Store {
  // The head vouches for the segment, and the segment for every sealed file.
  claim if succeeds {
    head.digest == result.prefix.digest and result.stamps.size == head.sealed_count
  }

  var prefix = Prefix {}
  var restored = prefix.read_next<Engine>(segment, head.length)
  stamps = if head.has_stamps { prefix.read_next<Stamps>(segment, head.length).all } else { [] }
  replay(edit restored, edit prefix, segment, head)

  // The digest has matched, so this isn't damage. A file has no stamp only if it was sealed in the
  // first format, and a later program then carried the store on.
  if stamps.size != head.sealed_count { fail Refusal.first_format }
  Store { folder, head, prefix, stamps, engine: restored }
}

// Runs the batches that come after the prefix, as far as the head covers.
fn replay(edit restored: Engine, edit prefix: Prefix, segment: io.File, head: Head) {
  while prefix.length < head.length {
    _ = restored.run(prefix.read_next<Batch>(segment, head.length))
  }

  if head.digest != prefix.digest { fail Refusal.wrong_segment(segment.name) }
}

// Takes in what other runs have committed. The caller holds the lock.
fn Store.catch_up(edit self) {
  head = read_head(@folder)
  segment = io.open(segment_path(@folder, head.segment))
  if @is_unsaved or head.segment != @head.segment or head.length < @head.length {
    self = load(@folder, head, segment)
    return
  }

  @is_unsaved = true
  replay(edit @engine, edit @prefix, segment, head)
  @head = head
  @is_unsaved = false
}

// Returns whether an empty commit would have anything to do by now.
pub fn Store.is_due(edit self) -> Bool {
  _lock = io.lock("{@folder}/", shared: true)
  @catch_up()
  @engine.is_due(Clock.now())
}

// Makes the decisions that are due, and adds the spans. It's all durable when this returns, and
// after a failure or a crash, either all of it has happened or none has. Other runs take turns.
//
// The time is `at`, or else the clock's. Only the clock may go backward.
pub fn Store.commit(edit self, take arrivals: List<Arrival>, at: Moment?) -> Tally {
  claim before Store.catch_up(_) { io.lock(shared: false) returned _ }
  claim before save_head(_, _) { Store.catch_up returned _ }

  // The head that's saved is the one from the step that wrote the segment.
  claim before save_head(_, saved) {
    (last Store.append(appended, _) returned _ and appended.head == saved)
      or (last Store.start_segment(started) returned _ and started.head == saved)
  }

  // That head counts a new sealed file. Its segment is new too, or a replay would seal it all
  // again.
  claim before save_head(_, _) { Store.seal never failed _ }
  claim before save_head(_, saved) {
    after Store.seal(done) returned _ {
      Store.start_segment returned _ and saved.sealed_count == done.head.sealed_count
    }
  }

  // No batch changes what has been pruned.
  claim before save_head(_, saved) {
    last Store.catch_up(current) returned _ and keeps_prunes(current.head, saved)
  }

  claim before io.remove(_, _) { save_head returned _ }
  claim if succeeds { save_head returned _ }

  // The batch that a restart will replay is the one that was run, and has all of the spans.
  claim before Store.append(_, logged) {
    last Engine.run(_, ran) returned _ and identical(ran, logged)
  }

  claim before save_head(_, _) {
    last Engine.run(_, ran) returned _ and identical(ran.arrivals, old arrivals)
  }

  _lock = io.lock("{@folder}/")
  @catch_up()
  if at is some(given) and given < @engine.clock { fail Refusal.earlier_than(@engine.clock) }

  batch = Batch { at: at else Clock.now(), arrivals }
  ends_period = batch.at >= @engine.period_end
  @is_unsaved = true
  if batch.at < @engine.clock { @head.setbacks += 1 }
  tally = @engine.run(batch)
  if ends_period { @seal() }
  if ends_period or @head.setbacks > max_setbacks { @start_segment() } else { @append(batch) }
  @finish_commit()
  tally
}

spec fn keeps_prunes(earlier: Head, later: Head) -> Bool {
  later.cutoffs == earlier.cutoffs and later.numbering == earlier.numbering
}

// Like `seal` and `start_segment`, this writes a file and updates the head in memory. None of that
// is part of the store until `finish_commit`.
fn Store.append(edit self, batch: Batch) {
  claim before io.Appender.sync(_) { io.Appender.add returned _ }
  claim if succeeds { io.Appender.sync returned _ }
  claim if succeeds { keeps_prunes(old @head, @head) }

  var segment = io.open_appender(segment_path(@folder, @head.segment))
  if segment.size < @head.length {
    fail Damaged { file: segment.file.name, offset: segment.size }
  }

  segment.cut_to(@head.length)
  segment.add(@prefix.encode_next(batch))
  segment.sync()
  @head = Head { ..@head, length: @prefix.length, digest: @prefix.digest }
}

// Moves what's been kept, if anything, from the engine to a new sealed file.
fn Store.seal(edit self) {
  spec new_files = if (old @engine).unsealed.is_empty() { 0 } else { 1 }
  claim before sealed.encode(all) { all == (old @engine).unsealed.values() }
  claim before io.save(_, _, durable) { durable }
  claim if succeeds {
    io.save.calls.size == new_files
      and io.save never failed _
      and @head == Head { ..old @head, sealed_count: @head.sealed_count }
      and @head.sealed_count == (old @head).sealed_count + new_files
  }

  parts = @engine.take_unsealed()
  if parts.is_empty() { return }

  encoded = sealed.encode(parts)
  io.make_folders("{@folder}/sealed")  // A copy of the store may have left out the empty folder.
  io.save(@sealed_path(@head.sealed_count), encoded.contents)
  @stamps.push(encoded.stamp)
  @head.sealed_count += 1
}

// Writes the next segment, which begins with a checkpoint of the engine and the stamps.
fn Store.start_segment(edit self) {
  claim before io.save(_, _, durable) { durable }
  claim if succeeds {
    io.save.calls.size == 1 and io.save(durable: true) returned _
  }

  claim if succeeds { keeps_prunes(old @head, @head) }
  claim if succeeds {
    @head.segment > (old @head).segment and @head.sealed_count == (old @head).sealed_count
  }

  @head.segment += 1
  @head.setbacks = 0
  @head.has_stamps = not @stamps.is_empty()
  @prefix = Prefix {}
  var checkpoint = @prefix.encode_next(@engine)
  if @head.has_stamps {
    checkpoint.append(@prefix.encode_next(Stamps { all: @stamps }))
  }

  io.save(segment_path(@folder, @head.segment), checkpoint)
  @head = Head { ..@head, length: @prefix.length, digest: @prefix.digest }
}

// Makes all that was written part of the store, and then removes any segment that it has left.
fn Store.finish_commit(edit self) {
  save_head(@folder, @head)
  @is_unsaved = false

  for name in segment_names(@folder) {
    if name != segment_name(@head.segment) { io.remove("{@folder}/segments/{name}") }
  }
}

pub fn Store.sealed_count(self) -> Size { @head.sealed_count }

pub fn Store.segment_size(self) -> Size { @head.length }

pub fn Store.cutoffs(self) -> read Cutoffs { @head.cutoffs }

// The oldest sealed file that remains is at position 0.
pub fn Store.open_sealed(self, position: Size) -> sealed.SealedFile {
  sealed.open(@sealed_path(position), @stamps[position])
}

pub fn Store.read_sealed_part(self, position: Size, offset: Size) -> Part {
  sealed.read_part(@sealed_path(position), @stamps[position], offset)
}

// If a prune has retired this file since the store was opened, returns the cutoffs as they are now.
// A head is replaced whole, and before any file is deleted, so this needs no lock.
pub fn Store.cutoffs_if_retired(self, position: Size) -> Cutoffs? {
  head = read_head(@folder)
  if head.numbering.is_retired(@head.numbering.number_at(position)) { head.cutoffs } else { none }
}
