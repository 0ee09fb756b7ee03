// A sealed file holds the parts that were kept in one period, and never changes.
//
//     part ... | index page ... | directory | where the directory starts, in 8 bytes
//
// The index is sorted by a hash of the trace's id, and the directory has each page's range of
// hashes. So a lookup reads the directory, usually one page, and only the parts that it's after.
//
// The store remembers each file's stamp, which is in its directory. Every other frame's checksum
// starts from the stamp and the frame's offset. So neither a file nor a frame can pass for another.
import bytes { Bytes }
import crc
import io
import xxh
import ./frame { Damaged, Misplaced }
import ./traces { Decision, Part }

const entries_per_page = 128
const footer_size = 8

// A checksum of all of a file's parts. Files in the first format have none, and are refused.
pub type Stamp = u32

data Entry { hash: u64, offset: Size }
data Page is Bytes { entries: List<Entry> }
data PageRange { first: u64, last: u64, offset: Size }

data Directory is Bytes {
  parts_end: Size,
  pages: List<PageRange>,
  stamp: Stamp? = none,
  earliest: Decision? = none,
}

fn seed(stamp: Stamp, offset: Size) -> u32 { crc.crc32c(stamp, u64(offset).le_bytes()) }

pub data Encoded { contents: List<u8>, stamp: Stamp }

pub fn encode(parts: [Part]) -> Encoded {
  var stamp: Stamp = 0
  for part in parts { stamp = crc.crc32c(stamp, bytes.encode(part)) }

  var out = List<u8>(), entries = List<Entry>()
  for part in parts {
    entries.push(Entry { hash: xxh.xxh64(part.trace_id), offset: out.size })
    out.append(frame.encode(part, seed(stamp, out.size)))
  }

  entries.sort_by(entry => entry.hash)
  earliest = parts.min_by(part => part.decision.at)?.decision
  var directory = Directory { parts_end: out.size, pages: [], stamp, earliest }
  for page in entries.chunks(entries_per_page) {
    last = page[page.size - 1].hash
    directory.pages.push(PageRange { first: page[0].hash, last, offset: out.size })
    out.append(frame.encode(Page { entries: page }, seed(stamp, out.size)))
  }

  directory_start = out.size
  out.append(frame.encode(directory))
  out.put_le64(u64(directory_start))
  Encoded { contents: out, stamp }
}

pub type SealedFile { file: io.File, size: Size, stamp: Stamp, directory: Directory }

pub fn open(path: Path, stamp: Stamp) -> SealedFile {
  // No file is read unless it has the stamp that the store remembers for it.
  claim if succeeds { result.directory.stamp == stamp and result.stamp == stamp }

  file = io.open(path)
  size = file.size()
  end = Size.of(size - footer_size) else fail Damaged { file: file.name, offset: 0 }
  damaged = Damaged { file: file.name, offset: end }
  footer = file.read_exact(end, footer_size) else fail damaged
  var at = Size.of(footer.load_le64(0)) else fail damaged
  directory = frame.read<Directory>(file, edit at, end)
  if at != end { fail damaged }
  if directory.stamp != stamp { fail Misplaced { file: file.name } }
  SealedFile { file, size, stamp, directory }
}

// Returns the earliest of the parts' decisions, unless the file is from before that was noted.
pub fn SealedFile.earliest(self) -> Decision? { @directory.earliest }

// A part, and where it starts in its file.
pub data SealedPart { part: Part, offset: Size }

pub fn SealedFile.find(self, trace_id: Str) -> List<SealedPart> {
  hash = xxh.xxh64(trace_id)
  var found = List<SealedPart>()
  for range in @directory.pages {
    if not (range.first <= hash <= range.last) { continue }
    for entry in @read_at<Page>(range.offset).entries {
      if entry.hash != hash { continue }
      part = @read_at<Part>(entry.offset)
      if part.trace_id == trace_id { found.push(SealedPart { part, offset: entry.offset }) }
    }
  }

  found
}

// Returns all the parts, in the order that they were given to `encode`.
pub fn SealedFile.read_all(self) -> List<SealedPart> {
  var found = List<SealedPart>(), at: Size = 0
  while at < @directory.parts_end {
    offset = at
    part = frame.read<Part>(@file, edit at, @directory.parts_end, seed(@stamp, offset))
    found.push(SealedPart { part, offset })
  }

  found
}

// Reads a part that was found earlier. This leaves out the directory, which grows with the file,
// since the part's own checksum depends on the stamp.
pub fn read_part(path: Path, stamp: Stamp, offset: Size) -> Part {
  file = io.open(path)
  var at = offset
  frame.read<Part>(file, edit at, file.size(), seed(stamp, offset)) catch Damaged(damage) {
    _ = open(path, stamp)  // If the whole file is wrong, that's the failure to report.
    fail damage
  }
}

// Reads every frame, and fails if one is damaged.
pub fn SealedFile.verify(self) {
  _ = @read_all()
  @verify_index()
}

pub fn SealedFile.verify_index(self) {
  for range in @directory.pages { _ = @read_at<Page>(range.offset) }
}

fn SealedFile.read_at<T: Bytes<bytes.Anywhere> + Owned>(self, offset: Size) -> T {
  var at = offset
  frame.read<T>(@file, edit at, @size, seed(@stamp, offset))
}
