// Packs a page for an image. A calculation's memory is mostly zeros and small numbers, so this
// drops the high bytes that each word doesn't need.
//
// A page is 64 groups of eight words. Its packed form is:
//
//   8 bytes   a bit for each group, lowest first, that's set unless the group is all zeros
//   and for each group whose bit is set:
//   4 bytes   the sizes of its words' codes, from 0 to 8, in four bits each, lowest first
//   the rest  those codes, lowest byte first
//
// The codes of the words 0, -1, 1, -2, 2… are 0, 1, 2, 3, 4… A page that wouldn't get smaller is
// stored as it is, and is known by its size. A page of zeros packs to nothing.
part proofs/packing

import ./pages { page_size }

const group_size = 64
const group_count = page_size / group_size
const header_size = 8

// Words are moved eight bytes at a time whatever their size, so buffers have this much to spare.
const slack = 4 + group_size + 8

fn to_code(word: u64) -> u64 {
  claim from_code(result) == word by bits

  (word <<% 1) ^ (u64(0) -% (word >> 63))
}

fn from_code(code: u64) -> u64 { (code >> 1) ^ (u64(0) -% (code & 1)) }

type Buffer = [u8; page_size + slack]

pub spec fn is_blank(bytes: [u8]) -> Bool {
  every byte in bytes { byte == 0 }
}

pub spec fn packed_form(page: [u8]) -> [u8] {
  opaque
  groups = groups_form(page, group_count)
  if groups.is_empty() { return [] }
  if header_size + groups.size >= page_size { return page }
  used_bits(page, group_count).le_bytes() + groups
}

// Packing loses nothing, so comparing packed pages is as good as comparing the pages.
pub proof fn loses_nothing(page: [u8], other: [u8]) {
  require page.size == page_size, other.size == page_size

  claim unpacked(pack(page)) is some(back) and back == page
  claim (packed_form(page) == packed_form(other)) == (page == other)
  claim packed_form(page).is_empty() == is_blank(page)

  // Equal forms unpack to the same page, which has to be both of them.
  prove unpacked(packed_form(page)) is some(back) and back == page
  prove unpacked(packed_form(other)) is some(back) and back == other
}

pub fn pack(page: [u8]) -> List<u8> {
  require page.size == page_size
  claim result == packed_form(page)

  var packed = [u8(0); page_size + slack], end = header_size, used_groups = u64(0)
  for group in 0..group_count {
    invariant header_size <= end < page_size
    invariant packed[header_size..end] == groups_form(page, group)
    invariant used_groups == used_bits(page, group)

    words = page[group * group_size..group * group_size + group_size]
    if is_all_zeros(words) { continue }

    used_groups |= u64(1) << group
    end = pack_group(words, edit packed, end)
    proof groups_grow(page, group + 1, group_count)
    if end >= page_size { return copy page }
  }

  if used_groups == 0 { return [] }
  packed.store_le64(0, used_groups)
  copy packed[..end]
}

inline fn is_all_zeros(words: [u8]) -> Bool {
  require words.size == group_size
  claim result == is_blank(words)

  var any_bits = u64(0)
  for word in 0..8 { any_bits |= words.load_le64(8 * word) }
  any_bits == 0
}

// Writes a group's sizes and codes from `start` on, and returns where they end.
inline fn pack_group(words: [u8], edit packed: Buffer, start: Size) -> Size {
  require words.size == group_size, start < page_size
  claim start <= result <= start + 4 + group_size
  claim packed[..result] == (old packed)[..start] + group_form(words)

  var end = start + 4, sizes = u32(0)
  for word in 0..8 {
    invariant start + 4 <= end <= start + 4 + 8 * word
    invariant packed[..start] == (old packed)[..start]
    invariant packed[start + 4..end] == codes_form(words, word)
    invariant sizes == size_bits(words, word)

    code = to_code(words.load_le64(8 * word))
    size = (code.bit_width() + 7) / 8
    packed.store_le64(end, code)
    end += size
    sizes |= u32(size) << (4 * word)
  }

  packed.store_le32(start, sizes)
  end
}

// The bits that a code of each size has.
const size_masks: [u64; 9] = [
  0, 0xff, 0xffff, 0xff_ffff, 0xffff_ffff, 0xff_ffff_ffff, 0xffff_ffff_ffff, 0xff_ffff_ffff_ffff,
  0xffff_ffff_ffff_ffff,
]

// Fills the page, or returns false if the bytes aren't in the format.
pub fn unpack(packed: [u8], edit page: [u8]) -> Bool {
  require page.size == page_size
  claim never panics

  // Whatever page was packed, it comes back with every bit.
  claim every original: List<u8> {
    if original.size == page_size and packed == packed_form(original) {
      result and page == original
    }
  }

  prove every original: List<u8> {
    if original.size == page_size and packed == packed_form(original) {
      if packed.size >= page_size {
        packed == original
      } else if packed.is_empty() {
        is_blank(original)
      } else {
        has_groups(packed, original)
      }
    }
  } by {
    three_forms(original)
  }

  if packed.size > page_size { return false }
  if packed.size == page_size {
    page.copy_from(packed)
    return true
  }

  page.fill(0)
  packed.is_empty() or unpack_groups(packed, edit page)
}

// The page has to start as zeros.
inline fn unpack_groups(packed: [u8], edit page: [u8]) -> Bool {
  require page.size == page_size, packed.size < page_size
  claim never panics
  claim every original: List<u8> {
    if has_groups(packed, original) and is_blank(old page) { result and page == original }
  }

  var padded = [u8(0); page_size + slack], at: Size = header_size
  padded[..packed.size].copy_from(packed)
  used_groups = padded.load_le64(0)
  for group in 0..group_count {
    invariant page[group * group_size..] == (old page)[group * group_size..]
    invariant every original: List<u8> {
      if has_groups(packed, original) and is_blank(old page) {
        at == header_size + groups_form(original, group).size
          and page[..group * group_size] == original[..group * group_size]
      }
    }

    prove every original: List<u8> {
      if has_groups(packed, original) { has_group(padded, original, group) }
    } by {
      group_is_in_place(packed, padded, original, group)
    }

    if (used_groups >> group) & 1 == 0 { continue }
    if at > packed.size { return false }
    edit words = page[group * group_size..group * group_size + group_size]
    at = unpack_group(padded, at, edit words) else return false
  }

  at == packed.size
}

// Reads a group's sizes and codes from `start` on. Returns where they end, or none for a bad size.
inline fn unpack_group(padded: Buffer, start: Size, edit words: [u8]) -> Size? {
  require words.size == group_size, start < page_size
  claim never panics
  claim every original: List<u8> {
    if original.size == group_size and appears_at(padded, group_form(original), start) {
      result == start + group_form(original).size and words == original
    }
  }

  sizes = padded.load_le32(start)
  var at = start + 4
  for word in 0..8 {
    invariant start + 4 <= at <= start + 4 + 8 * word
    invariant every original: List<u8> {
      if original.size == group_size and appears_at(padded, group_form(original), start) {
        at == start + 4 + codes_form(original, word).size
          and words[..8 * word] == original[..8 * word]
      }
    }

    size = Int((sizes >> (4 * word)) & 15)
    prove every original: List<u8> {
      if original.size == group_size and appears_at(padded, group_form(original), start) {
        size == code_size(code_at(original, word))
          and padded.load_le64(at) & size_masks[size] == code_at(original, word)
      }
    } by {
      word_is_in_place(padded, start, original, word)
    }

    if size > 8 { return none }
    code = padded.load_le64(at) & size_masks[size]
    words.store_le64(8 * word, from_code(code))
    at += size
  }

  at
}
