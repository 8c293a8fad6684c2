// Issues tags. A flow never gets the same tag twice from one source, and someone who can't see a
// flow's packets can't guess its tags. As in RFC 6528, a tag is a counter plus a keyed hash.

import siphash
import ./flow_map { Flow }
import ./packet { Tag, no_tag }

pub type TagSource { pub readonly secret: [u8; 16], pub readonly issued: Int = 0 } where issued >= 0

// After a restart, `issued` is as far as any earlier source with this secret may have counted.
pub fn TagSource.new(secret: [u8; 16], issued: Int = 0) -> TagSource {
  TagSource { secret, issued }
}

// Whether the counter has passed a flow's tag. It may have been issuing another flow's at the time.
pub spec fn TagSource.has_used(self, flow: Flow, tag: Tag) -> Bool {
  opaque
  tag % 2 == 1 and 1 <= serial_of(siphash.siphash13(@secret, flow.bits(), []), tag) <= @issued
}

pub spec fn TagSource.remembers(self, before: TagSource) -> Bool {
  every flow: Flow {
    every tag: Tag {
      if before.has_used(flow, tag) { @has_used(flow, tag) }
    }
  }
}

pub fn TagSource.issue(edit self, flow: Flow) -> Tag {
  claim result != no_tag
  claim not (old self).has_used(flow, result) and @has_used(flow, result)
  claim @remembers(old self)

  @issued += 1
  tag_for(siphash.siphash13(@secret, flow.bits(), []), u64(@issued))
}

// Tags are odd, which keeps them clear of `no_tag` and leaves 63 bits, as many as the counter has.
fn tag_for(offset: u64, serial: u64) -> Tag {
  claim result % 2 == 1 and (if serial < 1 << 63 { serial_of(offset, result) == serial })

  ((offset +% serial) <<% 1) | 1
}

spec fn serial_of(offset: u64, tag: Tag) -> u64 { ((tag >> 1) -% offset) & 0x7fff_ffff_ffff_ffff }

// Returns a seed for the hash tables, which gives nothing away about the tags.
pub fn hash_seed(secret: [u8; 16]) -> [u64; 2] {
  [siphash.siphash13(secret, 0, "seed"), siphash.siphash13(secret, 1, "seed")]
}
