// Every file in a store is made of frames. A frame is one encoded value, after its length and a
// checksum of both. The checksum starts from a seed, which a reader has to know.
import bytes { Bytes }
import crc
import io
import xxh

const header_size = 12

pub data Damaged { file: Text, offset: Int }

pub Damaged is Shown {
  fn text(self) -> LogLine { "{@file} is damaged at byte {@offset}" }
}

// A file that's sound in itself, but has taken the place of another.
pub data Misplaced { file: Text }

pub Misplaced is Shown {
  fn text(self) -> LogLine { "{@file} isn't the file that this store wrote there" }
}

pub fn encode<T: Bytes<bytes.Anywhere>>(value: T, seed: u32 = 0) -> List<u8> {
  var frame = List.filled(header_size, u8(0))
  bytes.encode_to(value, edit frame)
  length = u64(frame.size - header_size).le_bytes()
  frame[4..header_size].copy_from(length)
  checksum = crc.crc32c(seed, frame[4..]).le_bytes()
  frame[..4].copy_from(checksum)
  frame
}

// Reads the frame at `at`, which has to stop by `end`, and moves `at` past it.
pub fn read<T: Bytes<bytes.Anywhere> + Owned>(
  file: io.File,
  edit at: Size,
  end: Size,
  seed: u32 = 0,
) -> T {
  (value, _) = read_with_checksum<T>(file, edit at, end, seed)
  value
}

fn read_with_checksum<T: Bytes<bytes.Anywhere> + Owned>(
  file: io.File,
  edit at: Size,
  end: Size,
  seed: u32,
) -> (T, u32) {
  damaged = Damaged { file: file.name, offset: at }
  header = file.read_exact(at, header_size) else fail damaged
  length = Size.of(header.load_le64(4)) else fail damaged
  if length > end - at - header_size { fail damaged }

  body = file.read_exact(at + header_size, length) else fail damaged
  checksum = header.load_le32(0)
  if crc.crc32c(crc.crc32c(seed, header[4..]), body) != checksum { fail damaged }
  value = bytes.try_decode<T>(body) else fail damaged
  at += header_size + length
  (value, checksum)
}

// Stands for the frames that a file starts with, by their length and a hash of their checksums.
pub data Prefix { length: Size = 0, digest: u64 = 0 }

// Returns the frame to write next, and takes it in.
pub fn Prefix.encode_next<T: Bytes<bytes.Anywhere>>(edit self, value: T) -> List<u8> {
  frame = encode(value)
  @length += frame.size
  @add_checksum(frame.load_le32(0))
  frame
}

// Reads the next frame, which has to stop by `end`, and takes it in.
pub fn Prefix.read_next<T: Bytes<bytes.Anywhere> + Owned>(
  edit self,
  file: io.File,
  end: Size,
) -> T {
  (value, checksum) = read_with_checksum<T>(file, edit @length, end, seed: 0)
  @add_checksum(checksum)
  value
}

fn Prefix.add_checksum(edit self, checksum: u32) {
  @digest = xxh.xxh64(checksum.le_bytes(), @digest)
}
