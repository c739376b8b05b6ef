// A reference to a block that can be kept in a block's bytes.

// Any 16 bytes are a link, though few of them lead to a block. A block in use has an odd
// generation, so neither zeros nor the bytes that a new heap is filled with do.
pub type Link { internal class_index: u32, internal index: u32, internal generation: u64 }

Link is Equal

// A link's class index is stored with these bits flipped. As a signed 32-bit number, it's then
// below -1.6 billion for any class that a heap can have, so ordinary numbers can't pass for a link.
const class_mark: u32 = 0x9e37_0000

// How many bytes a stored link takes.
pub const link_size = 16

// Never leads to a block. It's stored as all zeros.
pub fn Link.nothing() -> Link {
  claim result == Link.load([0; link_size], 0)

  // Storing flips the bits of class_mark, so this is the class index that's stored as 0.
  Link { class_index: class_mark, index: 0, generation: 0 }
}

// Reads the link at an offset. It panics if there are too few bytes, and never for what they hold.
pub fn Link.load(bytes: [u8], offset: Size) -> Link {
  require offset + link_size <= bytes.size

  Link {
    class_index: bytes.load_le32(offset) ^ class_mark,
    index: bytes.load_le32(offset + 4),
    generation: bytes.load_le64(offset + 8),
  }
}

// Writes the link at an offset. If it doesn't fit there, this panics before a byte changes.
pub fn Link.store(self, edit bytes: [u8], offset: Size) {
  require offset + link_size <= bytes.size

  claim Link.load(bytes, offset) == self
  claim every at, byte in bytes { offset <= at < offset + link_size or byte == (old bytes)[at] }

  bytes.store_le32(offset, @class_index ^ class_mark)
  bytes.store_le32(offset + 4, @index)
  bytes.store_le64(offset + 8, @generation)
}

// Every one of a link's bytes counts, and no other byte does. So a link can be copied as bytes, and
// no other bytes can pass for it.
pub proof fn is_exactly_its_bytes(a: [u8], a_offset: Size, b: [u8], b_offset: Size) {
  require a_offset + link_size <= a.size, b_offset + link_size <= b.size

  // Every real slice meets this, but a lemma has to say so before importers can rely on it.
  require a.size <= Size.max_items(), b.size <= Size.max_items()

  claim (Link.load(a, a_offset) == Link.load(b, b_offset))
    == (a[a_offset..a_offset + link_size] == b[b_offset..b_offset + link_size])
}
