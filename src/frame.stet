// Every file in a store is made of frames. A frame is one encoded value, after its length and a
// checksum of both. The checksum starts from a seed, which a reader has to know.
import bytes { Bytes }
import crc
import io

const header_size = 12

pub data Damaged { file: Text, offset: Int }

pub Damaged is Shown {
  fn text(self) -> LogLine { "{@file} is damaged at byte {@offset}" }
}

// A file that's sound in itself, but has taken the place of another.
pub data Misplaced { file: Text }

pub Misplaced is Shown {
  fn text(self) -> LogLine { "{@file} isn't the file that this store wrote there" }
}

pub fn encode<T: Bytes<bytes.Anywhere>>(value: T, seed: u32 = 0) -> List<u8> {
  var frame = List.filled(header_size, u8(0))
  bytes.encode_to(value, edit frame)
  length = u64(frame.size - header_size).le_bytes()
  frame[4..header_size].copy_from(length)
  checksum = crc.crc32c(seed, frame[4..]).le_bytes()
  frame[..4].copy_from(checksum)
  frame
}

// Reads the frame at `at`, which has to stop by `end`, and moves `at` past it.
pub fn read<T: Bytes<bytes.Anywhere> + Owned>(
  file: io.File,
  edit at: Size,
  end: Size,
  seed: u32 = 0,
) -> T {
  damaged = Damaged { file: file.name, offset: at }
  header = file.read_exact(at, header_size) else fail damaged
  length = Size.of(header.load_le64(4)) else fail damaged
  if length > end - at - header_size { fail damaged }

  body = file.read_exact(at + header_size, length) else fail damaged
  if crc.crc32c(crc.crc32c(seed, header[4..]), body) != header.load_le32(0) { fail damaged }
  value = bytes.try_decode<T>(body) else fail damaged
  at += header_size + length
  value
}
