import random

fn page_of_words(words: [Int]) -> List<u8> {
  var page = List.filled(page_size, u8(0))
  for at, word in words { page.store_le64(8 * at, u64.wrap(word)) }
  page
}

// The format's description, a byte at a time.
fn plain_pack(page: [u8]) -> List<u8> {
  if page.all(byte => byte == 0) { return [] }
  var packed = List.filled(8, u8(0))
  for group in 0..64 {
    bytes = page[64 * group..64 * group + 64]
    if bytes.all(byte => byte == 0) { continue }
    packed[group / 8] += u8(1) << (group % 8)
    sizes_at = packed.size
    packed.grow_by(4, 0)
    for at in 0..8 {
      word = i128(Int.wrap(bytes.load_le64(8 * at)))
      var code = if word >= 0 { 2 * word } else { -2 * word - 1 }
      while code > 0 {
        packed.push(u8(code % 256))
        code /= 256
        packed[sizes_at + at / 2] += if at % 2 == 0 { 1 } else { 16 }
      }
    }
  }

  if packed.size < 4096 { packed } else { copy page }
}

fn expect_round_trip(page: [u8]) {
  var restored = List.filled(page_size, u8(0xaa))
  expect pack(page) == plain_pack(page)
  expect unpack(pack(page), edit restored) and restored == page
}

test "the format, worked by hand" {
  expect pack(page_of_words([])).is_empty()
  expect pack(page_of_words([1, 0, -1, 128]))
    == [1, 0, 0, 0, 0, 0, 0, 0, 0x01, 0x21, 0, 0, 2, 1, 0, 1]
}

test "words of every size, at every density" (seed: u32, density: u8) {
  var rng = random.new(seed)
  expect_round_trip(page_of_words(List.filled_by(512, _ => {
    if rng.below(256) < density { Int.wrap(rng.next()) >> rng.below(64) } else { 0 }
  })))
}

test "pages on either side of the size at which packing stops paying" {
  // With seven bytes for each word, the packed form has 3,848. Each longer word adds one.
  for longer in [246, 247, 248, 249, 512] {
    page = page_of_words(List.filled_by(512, at => if at < longer { 1 << 60 } else { 1 << 50 }))
    expect pack(page).size == min(3848 + longer, page_size)
    expect_round_trip(page)
  }
}

test "bytes that are cut short, too long or have an impossible size are refused" {
  var page = page_of_words([5, 1 << 40]), packed = pack(page)
  for size in 1..packed.size { expect not unpack(packed[..size], edit page) }
  expect not unpack(packed + [0], edit page)
  expect not unpack(List.filled(page_size + 1, u8(0)), edit page)
  packed[8] = 0x09
  expect not unpack(packed, edit page)
}
