// A memory leak that's bounded, because it starts over.

const block_bytes = 8192

// Past 3 MiB the heap may get huge pages, and would then grow in rare jumps that a short watch
// misses.
const max_blocks = 384

pub type Leak { blocks: List<List<u8>> = [] }
  claim @blocks.sum(each => each.size) <= 3 << 20
  claim @blocks.sum(each => each.size) == @blocks.size * block_bytes

pub fn Leak.new() -> Leak { Leak {} }

pub fn Leak.size(self) -> Int { @blocks.sum(each => each.size) }

pub fn Leak.grow(edit self) {
  if @blocks.size == max_blocks { @blocks.clear() }
  @blocks.push(List.filled(block_bytes, u8('.')))
}
