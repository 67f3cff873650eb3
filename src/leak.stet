// A memory leak that's bounded because it starts over, and whose growth always shows in /proc.

const step_bytes = 8192

// Past this the heap uses huge pages, which come in rare jumps that a short watch misses.
const max_bytes = 2 << 20

// The heap keeps smaller blocks for some seconds after they're freed, and a leak that reused their
// pages wouldn't grow. One this large goes straight back to Linux. Untouched room takes no memory.
const room_bytes = 64 << 20

pub type Leak { bytes: List<u8> = [] }
  claim @bytes.size <= 2 << 20

pub fn Leak.new() -> Leak { Leak {} }

pub fn Leak.size(self) -> Int { @bytes.size }

pub fn Leak.grow(edit self) {
  if @bytes.size + step_bytes > max_bytes { @bytes = [] }
  if @bytes.is_empty() { @bytes.reserve(room_bytes) }
  @bytes.grow_by(step_bytes, u8('.'))
}
