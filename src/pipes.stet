// The bytes that are waiting in a pipe.

pub const capacity = 65_536

// Reading only moves `start`. The space before it is reclaimed once it's half of the list.
pub type Buffer { bytes: List<u8> = [], start: Size = 0 } where start <= bytes.size
  claim @bytes.size - @start <= capacity

pub fn Buffer.new() -> Buffer {
  claim result.unread().is_empty()

  Buffer {}
}

pub fn Buffer.unread(self) -> [u8] { @bytes[@start..] }

// Adds all of the bytes, or returns false and adds none.
pub fn Buffer.write(edit self, bytes: [u8]) -> Bool {
  claim result == ((old self).unread().size + bytes.size <= capacity)
  claim @unread() == if result { (old self).unread() + bytes } else { (old self).unread() }

  if @unread().size + bytes.size > capacity { return false }
  @bytes.extend(bytes)
  true
}

// Removes and returns the oldest bytes, up to `limit` of them.
pub fn Buffer.read(edit self, limit: Size) -> List<u8> {
  claim result.size == min(limit, (old self).unread().size)
  claim result + @unread() == (old self).unread()

  taken = copy @unread().first_items(limit)
  @start += taken.size
  if @start >= @bytes.size / 2 { self = Buffer { bytes: copy @unread() } }
  taken
}

test "bytes come out in order, and a write that doesn't fit adds nothing" {
  var buffer = Buffer.new()
  expect buffer.write("abcde") and buffer.read(1) == "a".bytes
  expect not buffer.write(List.filled(capacity - 3, u8(0)))
  expect buffer.write("f") and buffer.read(3) == "bcd".bytes
  expect buffer.read(9) == "ef".bytes and buffer.read(9).is_empty()
  expect buffer.write(List.filled(capacity, u8(0)))
}
