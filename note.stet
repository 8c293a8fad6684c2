// A restart note, and its bytes on the disk.
//
// A tag comes from the secret and a count of handshakes. A note has the secret, and a limit that
// its table promises not to count past. So a table that counts on from there repeats no tag.

must not panic

import siphash

pub type Count = Int where it >= 0

pub data Note {
  secret: [u8; 16],
  host: u32,
  first_limit: Count,  // The limit of its table's first note, which tells a host's tables apart.
  limit: Count,
}

pub const note_size = 44

const checksum_at = note_size - 8

// Writes the fields in the order of their declaration, each big-endian, and then a checksum.
pub fn Note.encode(self) -> [u8; note_size] {
  var bytes = [u8(0); note_size]
  bytes[..16].copy_from(@secret)
  bytes.store_be32(16, @host)
  bytes.store_be64(20, u64(@first_limit))
  bytes.store_be64(28, u64(@limit))
  bytes.store_be64(checksum_at, checksum(bytes[..checksum_at]))
  bytes
}

// Returns none if the note is damaged.
pub fn Note.decode(bytes: [u8]) -> Note? {
  if bytes.size != note_size { return none }
  if bytes.load_be64(checksum_at) != checksum(bytes[..checksum_at]) { return none }

  var secret = [u8(0); 16]
  secret.copy_from(bytes[..16])
  Note {
    secret,
    host: bytes.load_be32(16),
    first_limit: try Count.of(bytes.load_be64(20)),
    limit: try Count.of(bytes.load_be64(28)),
  }
}

// This only has to find accidents, so its key is no secret.
fn checksum(bytes: [u8]) -> u64 { siphash.siphash([0; 16], bytes) }

pub proof fn reads_back(note: Note) { claim Note.decode(note.encode()) == note }
