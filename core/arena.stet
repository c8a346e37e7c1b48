// Divides one region of bytes into chunks. Blocks, pages of handles and indexes are all chunks.
//
// A free chunk is called a gap. Gaps are listed by size class, and two levels of bitmaps say which
// lists have any, as in the TLSF allocator. A freed chunk joins the gaps beside it at once.
//
//     chunk   | tag | the owner's bytes                |
//     gap     | tag | next | previous | ...     | size |
//
// A tag is the chunk's size, with two flags in its low bits.
import ./links { Address, nowhere }

// Every chunk's address and size is a multiple of this.
pub const alignment = 8

const is_gap_flag: u32 = 1
const follows_gap_flag: u32 = 2

// A smaller gap has no room for links. It stays off the lists until a neighbor is freed, so that a
// chunk always has exactly the size that was asked for.
const min_listed_size = 16

pub type RegionSize = Int where 1024 <= it <= 1 << 32
type ChunkSize = Int where 0 <= it < 1 << 32

const class_count = 416
type Class = Int where 0 <= it < class_count

pub type Arena {
  pub region: List<u8>,
  pub readonly free_bytes: Int,
  heads: [u32; class_count] = [0; class_count],
  // A bit for each class that has a gap, and then a bit for each of those words that isn't 0.
  class_bits: [u64; 7] = [0; 7],
  word_bits: u64 = 0,
}

// The first `reserved` bytes are left to the caller.
pub fn Arena.new(size: RegionSize, reserved: Size) -> Arena {
  require 0 < reserved <= size / 2

  start = reserved.round_up(alignment)

  // The last tag is of an empty chunk that's never freed, so every real chunk has one after it.
  end = size / alignment * alignment - alignment
  var arena = Arena { region: List.filled(size, u8(0)), free_bytes: end - start }
  arena.resize_gap(start, 0, end - start)
  arena.region.store_le32(end, follows_gap_flag)
  arena
}

// Returns a chunk of exactly this size, which includes its tag, or none if no gap is that large.
// The chunk holds whatever was there before.
pub fn Arena.allocate(edit self, size: Size) -> Address? {
  require size >= min_listed_size, size % alignment == 0

  claim if result is none { identical(self, old self) }

  gap = try @find_gap(try ChunkSize.of(size))
  gap_size = @size_of(gap)
  left = gap_size - size

  // The chunk comes off the gap's far end, so a large gap usually stays where it is in its list.
  chunk = gap + left
  @resize_gap(gap, gap_size, left)
  @region.store_le32(chunk, u32(size) | if left > 0 { follows_gap_flag } else { 0 })
  @region.store_le32(chunk + size, @tag(chunk + size) & ~follows_gap_flag)
  @free_bytes -= size
  chunk
}

pub fn Arena.free(edit self, chunk: Address) {
  size = @size_of(chunk)
  var end = chunk + size
  if (@tag(end) & is_gap_flag) != 0 {
    size_after = @size_of(end)
    @resize_gap(end, size_after, 0)
    end += size_after
  }

  follows_gap = (@tag(chunk) & follows_gap_flag) != 0
  size_before = if follows_gap { Int(@region.load_le32(chunk - 4)) } else { 0 }
  start = chunk - size_before
  @resize_gap(start, size_before, end - start)
  @region.store_le32(end, @tag(end) | follows_gap_flag)
  @free_bytes += size
}

pub fn Arena.size_of(self, chunk: Address) -> ChunkSize { @tag(chunk) & ~u32(alignment - 1) }

fn Arena.tag(self, chunk: Address) -> u32 { @region.load_le32(chunk) }

// Each size below 256 has its own class. From there on, each doubling has 16.
fn class_of(size: ChunkSize) -> Class {
  units = size / alignment
  shift = (units | 16).bit_width() - 5
  shift * 16 + (units >> shift)
}

fn Arena.find_gap(self, size: ChunkSize) -> Address? {
  class = class_of(size)
  var gap: Address = @heads[class]
  if gap != nowhere and @size_of(gap) >= size { return gap }
  if @first_class_above(class) is some(larger) { return @heads[larger] }

  // Only a nearly full region gets here. A gap further down this list may still be large enough.
  while gap != nowhere {
    if @size_of(gap) >= size { return gap }
    gap = links.next(@region, gap)
  }

  none
}

fn Arena.first_class_above(self, class: Class) -> Class? {
  word = class / 64
  classes = @class_bits[word] & (~u64(1) <<% (class % 64))
  if classes != 0 { return word * 64 + classes.trailing_zeros() }

  words = @word_bits & (~u64(1) <<% word)
  if words == 0 { return none }
  next_word = words.trailing_zeros()
  next_word * 64 + @class_bits[next_word].trailing_zeros()
}

// An old size of 0 makes a gap, and a new size of 0 ends one.
inline fn Arena.resize_gap(edit self, gap: Address, old_size: ChunkSize, new_size: ChunkSize) {
  old_class = class_of(old_size)
  new_class = class_of(new_size)
  if old_class != new_class {
    if old_size >= min_listed_size { @unlist(gap, old_class) }
    if new_size >= min_listed_size { @list(gap, new_class) }
  }

  if new_size > 0 {
    @region.store_le32(gap, u32(new_size) | is_gap_flag)
    @region.store_le32(gap + new_size - 4, u32(new_size))
  }
}

fn Arena.list(edit self, gap: Address, class: Class) {
  links.push(edit @region, edit @heads[class], gap)
  @class_bits[class / 64] |= u64(1) << (class % 64)
  @word_bits |= u64(1) << (class / 64)
}

fn Arena.unlist(edit self, gap: Address, class: Class) {
  links.remove(edit @region, edit @heads[class], gap)
  if @heads[class] != nowhere { return }
  @class_bits[class / 64] &= ~(u64(1) << (class % 64))
  if @class_bits[class / 64] == 0 { @word_bits &= ~(u64(1) << (class / 64)) }
}
