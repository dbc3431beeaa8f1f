// Keeps a phone's changes through a power cut.
//
// Each batch of changes is one frame: a checksum of the rest, the size of the batch, and the batch.
// A power cut can spoil only the last frame, which is then dropped whole.
import bytes
import crc
import ./record { Change }

pub port Flash {
  read() readonly -> List<u8>

  // Replaces everything from `at` on. A power cut keeps what's before `at`, and leaves any part of
  // the rest, or garbage.
  write(at: Size, contents: [u8]) keeps -> saved | power_cut
}

pub data PowerCut {}

const checksum_size = 4
const header_size = 12

pub type Journal { end: Size }

// Returns the journal and the changes in it, in the order that they were saved.
pub fn open() -> (Journal, List<Change>) {
  contents = Flash.read()
  var changes = List<Change>(), end: Size = 0
  while first_batch(contents[end..]) is some(batch) {
    changes.append(bytes.try_decode<List<Change>>(batch) else panic("a whole frame holds changes"))
    end += header_size + batch.size
  }

  (Journal { end }, changes)
}

fn first_batch(frames: [u8]) -> [u8]? {
  checksum = try frames.be32(0)
  size = try frames.be64(checksum_size)
  if size > u64(frames.size - header_size) { return none }
  end = header_size + Int(size)
  if crc.crc32(0, frames[checksum_size..end]) == checksum { frames[header_size..end] } else { none }
}

// After a power cut, the journal has all of the changes or none of them.
pub fn Journal.append(edit self, changes: [Change]) {
  claim if succeeds { Flash.write returned :saved }

  // It writes these changes, after those that it has and never over them.
  claim before Flash.write(at, contents) {
    at == old @end
      and contents.size >= header_size
      and contents[header_size..] == bytes.encode(changes)
  }

  claim if succeeds { @end == old @end + header_size + bytes.encode(changes).size }

  batch = bytes.encode(changes)
  checked = concat([u64(batch.size).be_bytes(), batch])
  frame = concat([crc.crc32(0, checked).be_bytes(), checked])
  match Flash.write(@end, frame) {
    :saved => @end += frame.size
    :power_cut => fail PowerCut {}
  }
}
