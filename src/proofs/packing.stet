// The parts of a page's packed form, and the facts about them that the proofs need.
part of packing

spec fn group_of(page: [u8], group: Int) -> [u8] {
  start = group * group_size
  if 0 <= start <= page.size - group_size { page[start..start + group_size] } else { [] }
}

// The header's bits for the first `count` groups.
spec fn used_bits(page: [u8], count: Int) -> u64 {
  require 0 <= count <= group_count

  if count == 0 { return 0 }
  earlier = used_bits(page, count - 1)
  if is_blank(group_of(page, count - 1)) { earlier } else { earlier | (u64(1) << (count - 1)) }
}

// What's stored for the first `count` groups.
spec fn groups_form(page: [u8], count: Int) -> [u8] {
  require 0 <= count <= group_count
  claim result.is_empty() == (used_bits(page, count) == 0)

  if count == 0 { return [] }
  words = group_of(page, count - 1)
  groups_form(page, count - 1) + if is_blank(words) { [] } else { group_form(words) }
}

spec fn group_form(words: [u8]) -> [u8] {
  opaque

  claim result.size >= 4

  size_bits(words, 8).le_bytes() + codes_form(words, 8)
}

spec fn code_at(words: [u8], word: Int) -> u64 {
  if 0 <= 8 * word <= words.size - 8 { to_code(words.load_le64(8 * word)) } else { 0 }
}

// The sizes of the first `count` words' codes.
spec fn size_bits(words: [u8], count: Int) -> u32 {
  require 0 <= count <= 8

  if count == 0 { return 0 }
  size_bits(words, count - 1) | (u32(code_size(code_at(words, count - 1))) << (4 * (count - 1)))
}

// The codes of the first `count` words.
spec fn codes_form(words: [u8], count: Int) -> [u8] {
  require 0 <= count <= 8

  if count == 0 { return [] }
  codes_form(words, count - 1) + code_form(code_at(words, count - 1))
}

spec fn code_size(code: u64) -> Int {
  claim 0 <= result <= 8

  (code.bit_width() + 7) / 8
}

spec fn code_form(code: u64) -> [u8] { code.le_bytes()[..code_size(code)] }

proof fn groups_grow(page: [u8], count: Int, more: Int) {
  require 0 <= count <= more <= group_count

  claim groups_form(page, count).is_prefix_of(groups_form(page, more))

  if count < more { groups_grow(page, count, more - 1) }
}

proof fn codes_grow(words: [u8], count: Int, more: Int) {
  require 0 <= count <= more <= 8

  claim codes_form(words, count).is_prefix_of(codes_form(words, more))

  if count < more { codes_grow(words, count, more - 1) }
}

// The bytes are the page's header and groups, and not the page as it is.
spec fn has_groups(packed: [u8], page: [u8]) -> Bool {
  page.size == page_size
    and packed == used_bits(page, group_count).le_bytes() + groups_form(page, group_count)
}

proof fn three_forms(page: [u8]) {
  require page.size == page_size

  spec packed = packed_form(page)
  claim if packed.size >= page_size {
    packed == page
  } else if packed.is_empty() {
    is_blank(page)
  } else {
    has_groups(packed, page)
  }

  no_groups(page, group_count)
}

proof fn no_groups(page: [u8], count: Int) {
  require page.size == page_size, 0 <= count <= group_count

  claim groups_form(page, count).is_empty() == is_blank(page[..count * group_size])

  if count > 0 { no_groups(page, count - 1) }
}

proof fn used_bit(page: [u8], count: Int, group: Int) {
  require 0 <= count <= group_count, 0 <= group < group_count

  claim has_bit(used_bits(page, count), group)
    == (group < count and not is_blank(group_of(page, group)))

  if count > 0 { used_bit(page, count - 1, group) }
}

// The header says whether the group is stored, and if so it comes right after the earlier ones.
spec fn has_group(padded: [u8], page: [u8], group: Int) -> Bool {
  require 0 <= group < group_count, padded.size >= header_size

  words = group_of(page, group)
  start = header_size + groups_form(page, group).size
  if has_bit(padded.load_le64(0), group) {
    not is_blank(words)
      and appears_at(padded, group_form(words), start)
      and groups_form(page, group).size < groups_form(page, group_count).size
  } else {
    is_blank(words)
  }
}

proof fn group_is_in_place(packed: [u8], padded: [u8], page: [u8], group: Int) {
  require has_groups(packed, page), packed.is_prefix_of(padded), 0 <= group < group_count

  claim has_group(padded, page, group)

  prove padded.load_le64(0) == used_bits(page, group_count)

  used_bit(page, group_count, group)
  groups_grow(page, group + 1, group_count)
}

proof fn size_field(words: [u8], count: Int, word: Int) {
  require 0 <= count <= 8, 0 <= word < 8

  claim (size_bits(words, count) >> (4 * word)) & 15
    == if word < count { code_size(code_at(words, word)) } else { 0 }

  if count > 0 {
    size_field(words, count - 1, word)
    add_field(
      size_bits(words, count - 1),
      u32(code_size(code_at(words, count - 1))),
      count - 1,
      word,
    )
  }
}

proof fn add_field(sizes: u32, size: u32, place: Int, word: Int) {
  require size <= 8, 0 <= place < 8, 0 <= word < 8

  spec before = (sizes >> (4 * word)) & 15
  spec after = ((sizes | (size << (4 * place))) >> (4 * word)) & 15
  claim if word != place { after == before } else { before != 0 or after == size }
}

proof fn code_reads_back(padded: [u8], at: Int, code: u64) {
  require 0 <= at <= padded.size - 8, appears_at(padded, code_form(code), at)

  claim padded.load_le64(at) & size_masks[code_size(code)] == code
}

proof fn word_is_in_place(padded: [u8], start: Int, words: [u8], word: Int) {
  require appears_at(padded, group_form(words), start), 0 <= word < 8

  spec code = code_at(words, word)
  spec at = start + 4 + codes_form(words, word).size
  claim (padded.load_le32(start) >> (4 * word)) & 15 == code_size(code)
  claim if at <= padded.size - 8 { padded.load_le64(at) & size_masks[code_size(code)] == code }

  size_field(words, 8, word)
  codes_grow(words, word + 1, 8)
  if at <= padded.size - 8 { code_reads_back(padded, at, code) }
}

// A claim can't call `unpack`, since that edits its page.
fn unpacked(packed: [u8]) -> [u8; page_size]? {
  claim never panics
  claim terminates
  claim every original: List<u8> {
    if original.size == page_size and packed == packed_form(original) {
      result is some(page) and page == original
    }
  }

  var page = [u8(0); page_size]
  if unpack(packed, edit page) { page } else { none }
}
