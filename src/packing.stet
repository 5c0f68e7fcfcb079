// Packs a page for an image. A calculation's memory is mostly zeros and small numbers, so this
// drops the high bytes that each word doesn't need.
//
// A page is 64 groups of eight words. Its packed form is:
//
//   8 bytes   a bit for each group, lowest first, that's set unless the group is all zeros
//   and for each group whose bit is set:
//   4 bytes   the sizes of its words' codes, from 0 to 8, in four bits each, lowest first
//   the rest  those codes, lowest byte first
//
// The codes of the words 0, -1, 1, -2, 2… are 0, 1, 2, 3, 4… A page that wouldn't get smaller is
// stored as it is, and is known by its size. A page of zeros packs to nothing.
import ./pages { page_size }

const group_size = 64
const group_count = page_size / group_size
const header_size = 8

// Words are moved eight bytes at a time whatever their size, so buffers have this much to spare.
const slack = 4 + group_size + 8

fn to_code(word: u64) -> u64 {
  claim from_code(result) == word by bits

  (word <<% 1) ^ (u64(0) -% (word >> 63))
}

fn from_code(code: u64) -> u64 { (code >> 1) ^ (u64(0) -% (code & 1)) }

pub fn pack(page: [u8]) -> List<u8> {
  require page.size == page_size

  var packed = [u8(0); page_size + slack], end = header_size, used_groups = u64(0)
  for group in 0..group_count {
    words = page[group * group_size..group * group_size + group_size]
    var any_bits = u64(0)
    for word in 0..8 { any_bits |= words.load_le64(8 * word) }
    if any_bits == 0 { continue }

    used_groups |= u64(1) << group
    sizes_at = end
    end += 4
    var sizes = u32(0)
    for word in 0..8 {
      code = to_code(words.load_le64(8 * word))
      size = (code.bit_width() + 7) / 8
      packed.store_le64(end, code)
      end += size
      sizes |= u32(size) << (4 * word)
    }

    packed.store_le32(sizes_at, sizes)
    if end >= page_size { return copy page }
  }

  if used_groups == 0 { return [] }
  packed.store_le64(0, used_groups)
  copy packed[..end]
}

// The bits that a code of each size has.
const size_masks: [u64; 9] = [
  0, 0xff, 0xffff, 0xff_ffff, 0xffff_ffff, 0xff_ffff_ffff, 0xffff_ffff_ffff, 0xff_ffff_ffff_ffff,
  0xffff_ffff_ffff_ffff,
]

// Fills the page, or returns false if the bytes aren't in the format.
pub fn unpack(packed: [u8], edit page: [u8]) -> Bool {
  require page.size == page_size
  claim never panics

  if packed.size > page_size { return false }
  if packed.size == page_size {
    page.copy_from(packed)
    return true
  }

  page.fill(0)
  if packed.is_empty() { return true }

  var padded = [u8(0); page_size + slack], at = header_size
  padded[..packed.size].copy_from(packed)
  used_groups = padded.load_le64(0)
  for group in 0..group_count {
    if (used_groups >> group) & 1 == 0 { continue }
    if at > packed.size { return false }

    sizes = padded.load_le32(at)
    at += 4
    for word in 0..8 {
      size = Int((sizes >> (4 * word)) & 15)
      if size > 8 { return false }
      code = padded.load_le64(at) & size_masks[size]
      page.store_le64(group * group_size + 8 * word, from_code(code))
      at += size
    }
  }

  at == packed.size
}
