// Divides one region of bytes into chunks. Blocks, pages of handles and indexes are all chunks.
//
// A free chunk is called a gap, and gaps are listed by size class. A freed chunk joins the gaps
// beside it at once.
//
//     chunk   | tag | the owner's bytes                |
//     gap     | tag | next | previous | ...     | size |
//
// A tag is the chunk's size, with two flags in its low bits.
import ./bins { Bins, Class }
import ./links { Address, nowhere }

// Every chunk's address and size is a multiple of this.
pub const alignment = 8

const is_gap_flag: u32 = 1
const follows_gap_flag: u32 = 2

// A smaller gap has no room for links. It stays off the lists until a neighbor is freed, so that a
// chunk always has exactly the size that was asked for.
const min_listed_size = 16

pub type RegionSize = Int where 1024 <= it <= 1 << 32
type ChunkSize = Int where 0 <= it < 1 << 32

pub type Arena { pub region: List<u8>, pub readonly free_bytes: Int, bins: Bins = Bins() }

// The first `reserved` bytes are left to the caller.
pub fn Arena.new(size: RegionSize, reserved: Size) -> Arena {
  require 0 < reserved <= size / 2

  start = reserved.round_up(alignment)

  // The last tag is of an empty chunk that's never freed, so every real chunk has one after it.
  end = size / alignment * alignment - alignment
  var arena = Arena { region: List.filled(size, u8(0)), free_bytes: end - start }
  arena.resize_gap(start, 0, end - start)
  arena.region.store_le32(end, follows_gap_flag)
  arena
}

// Returns a chunk of exactly this size, which includes its tag, or none if no gap is that large.
// The chunk holds whatever was there before.
pub fn Arena.allocate(edit self, size: Size) -> Address? {
  require size >= min_listed_size, size % alignment == 0

  claim if result is none { identical(self, old self) }

  gap = try @find_gap(try ChunkSize.of(size))
  gap_size = @size_of(gap)
  left = gap_size - size

  // The chunk comes off the gap's far end, so a large gap usually stays where it is in its list.
  chunk = gap + left
  @resize_gap(gap, gap_size, left)
  @region.store_le32(chunk, u32(size) | if left > 0 { follows_gap_flag } else { 0 })
  @region.store_le32(chunk + size, @tag(chunk + size) & ~follows_gap_flag)
  @free_bytes -= size
  chunk
}

pub fn Arena.free(edit self, chunk: Address) {
  size = @size_of(chunk)
  var end = chunk + size
  if (@tag(end) & is_gap_flag) != 0 {
    size_after = @size_of(end)
    @resize_gap(end, size_after, 0)
    end += size_after
  }

  follows_gap = (@tag(chunk) & follows_gap_flag) != 0
  size_before = if follows_gap { Int(@region.load_le32(chunk - 4)) } else { 0 }
  start = chunk - size_before
  @resize_gap(start, size_before, end - start)
  @region.store_le32(end, @tag(end) | follows_gap_flag)
  @free_bytes += size
}

pub fn Arena.size_of(self, chunk: Address) -> ChunkSize { @tag(chunk) & ~u32(alignment - 1) }

fn Arena.tag(self, chunk: Address) -> u32 { @region.load_le32(chunk) }

// Each size below 256 has its own class. From there on, each doubling has 16.
fn class_of(size: ChunkSize) -> Class {
  units = size / alignment
  shift = (units | 16).bit_width() - 5
  shift * 16 + (units >> shift)
}

fn Arena.find_gap(self, size: ChunkSize) -> Address? {
  class = class_of(size)
  var gap = @bins.first(class)
  if gap != nowhere and @size_of(gap) >= size { return gap }
  if @bins.first_class_above(class) is some(larger) { return @bins.first(larger) }

  // Only a nearly full region gets here. A gap further down this list may still be large enough.
  while gap != nowhere {
    if @size_of(gap) >= size { return gap }
    gap = links.next(@region, gap)
  }

  none
}

// An old size of 0 makes a gap, and a new size of 0 ends one.
inline fn Arena.resize_gap(edit self, gap: Address, old_size: ChunkSize, new_size: ChunkSize) {
  old_class = class_of(old_size)
  new_class = class_of(new_size)
  if old_class != new_class {
    if old_size >= min_listed_size { @bins.remove(edit @region, gap, old_class) }
    if new_size >= min_listed_size { @bins.add(edit @region, gap, new_class) }
  }

  if new_size > 0 {
    @region.store_le32(gap, u32(new_size) | is_gap_flag)
    @region.store_le32(gap + new_size - 4, u32(new_size))
  }
}
