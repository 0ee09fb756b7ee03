import system { FakeDisk }
import ./traces { Decision, part_cost }

with Fs, Disk, FileInfo, FileControl = FakeDisk.new()

// The serial numbers and the time are large, so that they take as many bytes as they can.
fn sample_parts(count: Size, packed_size: Size = 3) -> List<Part> {
  List.filled_by(count, number => Part {
    trace_id: "t{number}",
    decision: Decision { serial: (1 << 62) + number, kind: :slow, at: Moment.epoch() + forever },
    is_late: false,
    packed: List.filled(packed_size, u8.wrap(number)),
  })
}

fn seal(parts: [Part]) -> SealedFile {
  encoded = encode(parts)
  Fs.files["sealed"] = encoded.contents
  open("sealed", encoded.stamp)
}

fn parts_of(all: [SealedPart]) -> List<Part> { all.map(found => found.part) }

test "each part is found by its trace's id" {
  parts = sample_parts(each(1, 128, 129, 400))
  file = seal(parts)
  expect parts_of(file.read_all()) == parts
  for part in parts { expect parts_of(file.find(part.trace_id)) == [part] }
  expect parts_of(file.find("absent")) == []
}

test "each part can be read again from where it was found, but only with its file's stamp" {
  file = seal(sample_parts(200))
  for SealedPart { part, offset } in each(file.read_all(), file.find("t150")) {
    expect read_part("sealed", file.stamp, offset) == part
    expect read_part("sealed", file.stamp ^ 1, offset) fails Misplaced { .. }
    expect read_part("sealed", file.stamp, offset + 1) fails Damaged { .. }
  }
}

test "parts with the same id are all found, even across pages" {
  parts = sample_parts(200).map(part => Part { ..part, trace_id: "same" })
  expect parts_of(seal(parts + sample_parts(50)).find("same")) == parts
}

test "a file takes at most 100 bytes more than its parts were charged" {
  parts = sample_parts(each(1, 2, 129), each(0, 70_000))
  expect encode(parts).contents.size
    <= parts.sum(part => part_cost(part.trace_id, part.packed.size)) + 100
}

fn verify_file(path: Path, stamp: Stamp) { open(path, stamp).verify() }

test "damage to any byte is noticed, and never changes what a lookup finds" {
  parts = sample_parts(2)
  Encoded { contents: whole, stamp } = encode(parts)
  for at in 0..whole.size {
    var flipped = copy whole
    flipped[at] ^= 1 << (at % 8)
    Fs.files["flipped{at}"] = flipped
    Fs.files["cut{at}"] = copy whole[..at]
    expect verify_file("./flipped{at}", stamp) fails Damaged { .. }
    expect verify_file("./cut{at}", stamp) fails Damaged { .. }
    found = parts_of(open("./flipped{at}", stamp).find("t1")) catch Damaged(_) { continue }
    expect found == [parts[1]]
  }
}

test "a file that's partly written over by a sound one of the same layout is noticed" {
  parts = sample_parts(2)
  Encoded { contents: ours, stamp } = encode(parts)
  theirs = encode(parts.map(part => Part { ..part, packed: [7, 7, 7] })).contents
  expect theirs.size == ours.size
  for at in 1..=ours.size {
    Fs.files["mixed{at}"] = theirs[..at] + ours[at..]
    expect verify_file("./mixed{at}", stamp) fails _
    found = parts_of(open("./mixed{at}", stamp).find("t1")) catch _ { continue }
    expect found == [parts[1]]
  }
}

test "two parts that have changed places are noticed" {
  parts = sample_parts(2)
  Encoded { contents, stamp } = encode(parts)
  size = frame.encode(parts[0]).size
  Fs.files["swapped"] = contents[size..2 * size] + contents[..size] + contents[2 * size..]
  expect open("swapped", stamp).find("t0") fails Damaged { .. }
}
