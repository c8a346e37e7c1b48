// Divides one region of bytes into chunks. Blocks, pages of handles and indexes are all chunks.
//
// A free chunk is called a gap, and gaps are listed by size class. A freed chunk joins the gaps
// beside it at once.
//
//     chunk   | tag | the owner's bytes                |
//     gap     | tag | next | previous | ...     | size |
//
// A tag is the chunk's size, with two flags in its low bits.

part proofs/arena

import ./bins { Bins, Class, classes_per_doubling, exact_bits, exact_classes, step_bits }
import ./links { Address, nowhere }
import ./memory { item_at, same_between, same_outside, word, zeros }

// Every chunk's address and size is a multiple of this.
pub const alignment = 8

pub const tag_size = 4
const is_gap_flag: u32 = 1
const follows_gap_flag: u32 = 2

// A smaller gap has no room for links. It stays off the lists until a neighbor is freed, so that a
// chunk always has exactly the size that was asked for.
const min_listed_size = 16

// Each size up to this has a class of its own, so the first gap of that class is sure to hold it.
const largest_exact_size = exact_classes * alignment

pub type RegionSize = Int where 1024 <= it <= 1 << 32
type ChunkSize = Int where 0 <= it < 1 << 32

// What a chunk is used for. Only proofs keep track of that. The reserved bytes go with the pages.
pub type Owner = nobody | blocks | pages | index(u16)

pub type Arena {
  pub region: List<u8>,
  pub readonly free_bytes: Int,
  bins: Bins = Bins(),
  // Where the chunks begin.
  pub readonly start: Int,
  // What starts at each address. A size is 0 where there's no such thing.
  pub readonly chunk_sizes: ProofOnly<List<Int>> = proof_only([]),
  owners: ProofOnly<List<Owner>> = proof_only([]),
  gap_sizes: ProofOnly<List<Int>> = proof_only([]),
}

// The last tag is of an empty chunk that's never freed, so every real chunk has one after it.
pub spec fn Arena.end(self) -> Int { @region.size / alignment * alignment - alignment }

pub spec fn Arena.capacity(self) -> Int { @end() - @start }

pub spec fn Arena.chunk_size(self, at: Int) -> Int { item_at(@chunk_sizes, at) }

pub spec fn Arena.owner(self, at: Int) -> Owner {
  if 0 <= at < @owners.size { @owners[at] } else { :nobody }
}

pub spec fn Arena.gap_size(self, at: Int) -> Int { item_at(@gap_sizes, at) }

// The room that an owner's chunks take up.
pub spec fn Arena.used_by(self, owner: Owner) -> Int {
  opaque
  range_list(0, @region.size).sum(at => if @owner(at) == owner { @chunk_size(at) } else { 0 })
}

pub spec fn Arena.has_room(self, size: Int) -> Bool {
  any gap in 0..@region.size { @gap_size(gap) >= size }
}

pub spec fn Arena.gaps_that_hold(self, size: Int) -> Int {
  opaque
  @gap_sizes.count(gap_size => gap_size >= size)
}

pub spec fn Arena.has_lost_a_gap_at_most(self, before: Arena) -> Bool {
  every size: Int { @gaps_that_hold(size) >= before.gaps_that_hold(size) - 1 }
}

// These are the sizes of every page and index, and of the blocks that take up to 8 KiB. Each is the
// least of its class.
pub spec fn is_quick_to_place(size: Size) -> Bool {
  size <= largest_exact_size or (size - alignment).is_power_of_two()
}

// README.md promises this much, whatever the classes are.
claim every size in 0..=8192 { is_quick_to_place(size) }

pub spec fn Arena.has_no_more_room(self, before: Arena) -> Bool {
  every size: Int { before.has_room(size) or not @has_room(size) }
}

// The chunk at this address, if any, has the same size, owner and bytes after its tag.
pub spec fn Arena.keeps(self, before: Arena, at: Int) -> Bool {
  opaque
  @owner(at) == before.owner(at)
    and @chunk_size(at) == before.chunk_size(at)
    and same_between(@region, before.region, at + tag_size, at + @chunk_size(at))
}

pub spec fn Arena.keeps_reserved(self, before: Arena) -> Bool {
  opaque
  same_between(@region, before.region, 0, @start)
}

pub spec fn Arena.has_shape_of(self, before: Arena) -> Bool {
  @start == before.start and @region.size == before.region.size
}

pub spec fn Arena.changed_only(self, before: Arena, chunk: Int) -> Bool {
  @has_shape_of(before)
    and @keeps_reserved(before)
    and every at in 0..@region.size { at == chunk or @keeps(before, at) }
}

// Whatever the other owners had is as it was, and they have nothing new.
pub spec fn Arena.changed_only_for(self, before: Arena, owner: Owner) -> Bool {
  opaque
  @has_shape_of(before)
    and (owner == :pages or @keeps_reserved(before))
    and every at in 0..@region.size {
      @keeps(before, at) or (@is_open_to(owner, at) and before.is_open_to(owner, at))
    }
}

pub spec fn Arena.is_open_to(self, owner: Owner, at: Int) -> Bool {
  @owner(at) == owner or @owner(at) == :nobody
}

// Only the region's bytes differ.
pub spec fn Arena.has_layout_of(self, before: Arena) -> Bool {
  @region.size == before.region.size and identical(self, Arena { ..before, region: @region })
}

// The first `reserved` bytes are left to the caller.
pub fn Arena.new(size: RegionSize, reserved: Size) -> Arena {
  require 0 < reserved <= size / 2

  claim result.is_valid()
    and result.region.size == size
    and result.start == reserved.round_up(alignment)
  claim every at: Int { result.owner(at) == :nobody }

  start = reserved.round_up(alignment)
  var arena = Arena { region: List.filled(size, u8(0)), free_bytes: 0, start }
  arena.make_one_gap()
  arena
}

// Makes one gap of all the room, whatever chunks were there. Their bytes aren't wiped.
pub fn Arena.clear(edit self) {
  proved require @has_valid_bounds()
  claim @is_valid() and @has_shape_of(old self)
  claim every at: Int { @owner(at) == :nobody }

  @bins = Bins()
  @make_one_gap()
}

inline fn Arena.make_one_gap(edit self) {
  proved require @has_valid_bounds(), @bins.is_valid(@region), @bins.is_empty()
  claim @is_valid() and @has_shape_of(old self)
  claim every at: Int { @owner(at) == :nobody }

  size = @region.size
  end = size / alignment * alignment - alignment
  @free_bytes = end - @start
  @chunk_sizes = proof_only(zeros(size))
  @owners = proof_only(range_list(0, size).map(_ => Owner.nobody))
  @gap_sizes = proof_only(zeros(size))
  prove @has_valid_gaps()
  @resize_gap(@start, 0, end - @start)
  spec listed = self
  @region.store_le32(end, follows_gap_flag)
  proof @gaps_are_kept(listed)
}

// Returns a chunk of exactly this size, which includes its tag, or none if no gap is that large.
// The chunk holds whatever was there before.
pub fn Arena.allocate(edit self, size: Size, owner: Owner) -> Address? {
  require size >= min_listed_size, size % alignment == 0
  proved require @is_valid(), owner != :nobody

  // It never goes down a list of gaps for these, whether or not it finds one.
  claim if is_quick_to_place(size) { links.next never called }

  claim if result is none { identical(self, old self) }
  claim (result is not none) == (old self).has_room(size)
  claim @is_valid()
  claim if result is some(chunk) {
    (old self).owner(chunk) == :nobody
      and @owner(chunk) == owner
      and @chunk_size(chunk) == size
      and @changed_only(old self, chunk)
  }

  claim @free_bytes == old @free_bytes - if result is none { 0 } else { size }
  claim @has_no_more_room(old self)
  claim @has_lost_a_gap_at_most(old self)
  claim every rest: Size {
    if (old self).has_room(size + rest) { @has_room(rest) }
  }

  proof @is_bounded()
  gap = try @find_gap(try ChunkSize.of(size))
  proof @gap_is_valid(gap)
  gap_size = @size_of(gap)
  left = gap_size - size

  // The chunk comes off the gap's far end, so a large gap usually stays where it is in its list.
  chunk = gap + left
  @resize_gap(gap, gap_size, left)
  spec resized = self
  @region.store_le32(chunk, u32(size) | if left > 0 { follows_gap_flag } else { 0 })
  @region.store_le32(chunk + size, @tag(chunk + size) & ~follows_gap_flag)
  @free_bytes -= size
  @chunk_sizes = proof_only(@chunk_sizes.with_item_at(chunk, size))
  @owners = proof_only(@owners.with_item_at(chunk, owner))
  proof @was_cut(old self, resized, gap, chunk, size, owner)
  chunk
}

pub fn Arena.can_allocate(self, size: ChunkSize) -> Bool {
  require size >= min_listed_size, size % alignment == 0
  proved require @is_valid()
  claim result == @has_room(size)

  @find_gap(size) is not none
}

pub fn Arena.free(edit self, chunk: Address) {
  proved require @is_valid(), @owner(chunk) != :nobody
  claim @is_valid() and @owner(chunk) == :nobody and @changed_only(old self, chunk)
  claim @free_bytes == old @free_bytes + (old self).chunk_size(chunk)

  spec low = @joined_start(chunk)
  proof @is_bounded()
  proof @has_neighbors(chunk, low)
  size = @size_of(chunk)
  var end = chunk + size
  if (@tag(end) & is_gap_flag) != 0 {
    size_after = @size_of(end)
    @resize_gap(end, size_after, 0)
    end += size_after
  }

  spec cleared = self
  proof @can_join(old self, chunk, low, end)
  follows_gap = (@tag(chunk) & follows_gap_flag) != 0
  size_before = if follows_gap { Int(@region.load_le32(chunk - 4)) } else { 0 }
  start = chunk - size_before
  prove start == low
  @resize_gap(start, size_before, end - start)
  spec resized = self
  @region.store_le32(end, @tag(end) | follows_gap_flag)
  @free_bytes += size
  @chunk_sizes = proof_only(@chunk_sizes.with_item_at(chunk, 0))
  @owners = proof_only(@owners.with_item_at(chunk, :nobody))
  proof @was_joined(old self, cleared, resized, chunk, start, end)
}

pub fn Arena.size_of(self, chunk: Address) -> ChunkSize {
  proved require chunk + tag_size <= @region.size <= 1 << 32
  claim result == word(@region, chunk) / alignment * alignment

  @tag(chunk) & ~u32(alignment - 1)
}

fn Arena.tag(self, chunk: Address) -> u32 {
  proved require chunk + tag_size <= @region.size

  @region.load_le32(chunk)
}

// The units are counted from one less. So each doubling's first class starts 8 bytes past a power
// of two, which is the size of an index, and all of its gaps hold one.
fn class_of(size: ChunkSize) -> Class {
  units = max(size / alignment - 1, 0)
  if units < exact_classes { return units }

  // The shift leaves the top bit and the step. That bit adds one doubling's classes by itself.
  shift = units.bit_width() - (step_bits + 1)
  doublings = shift - (exact_bits - step_bits)
  exact_classes + (doublings - 1) * classes_per_doubling + (units >> shift)
}

inline fn Arena.find_gap(self, size: ChunkSize) -> Address? {
  proved require @has_valid_gaps(), size >= min_listed_size, size % alignment == 0
  claim if is_quick_to_place(size) { links.next never called }
  claim if result is some(found) { @gap_size(found) >= size } else { not @has_room(size) }

  class = class_of(size)
  spec list = @bins.list(class)
  proof @bins.has_members(@region)
  proof @bins.leads_through(@region, class, 0)
  var gap = @bins.first(class)
  if gap != nowhere and @size_of(gap) >= size { return gap }
  if @bins.first_class_above(class) is some(larger) {
    proof @first_is_larger(size, larger)
    return @bins.first(larger)
  }

  // If the class has several sizes, a gap further down its list may still be large enough.
  proof @first_fits(size)
  spec var passed = 0
  while gap != nowhere {
    invariant 0 <= passed <= list.size and gap == item_at(list, passed)
    invariant every i in 0..passed { @gap_size(list[i]) < size }
    decreases list.size - passed

    proof @bins.leads_through(@region, class, passed)
    if @size_of(gap) >= size { return gap }
    gap = links.next(@region, gap)
    spec passed += 1
  }

  proof @lacks_room(size)
  none
}

// An old size of 0 makes a gap, and a new size of 0 ends one.
inline fn Arena.resize_gap(edit self, gap: Address, old_size: ChunkSize, new_size: ChunkSize) {
  proved require @has_valid_gaps(), @gap_size(gap) == old_size, @can_be_gap(gap, new_size)
  claim @has_valid_gaps() and @resized(old self, gap, new_size)

  @relist(gap, old_size, new_size)
  spec listed = self
  if new_size > 0 {
    @region.store_le32(gap, u32(new_size) | is_gap_flag)
    @region.store_le32(gap + new_size - 4, u32(new_size))
  }

  @gap_sizes = proof_only(@gap_sizes.with_item_at(gap, new_size))
  proof @relisted(old self, listed, gap, new_size)
}

// Moves a gap to the list for its new size.
inline fn Arena.relist(edit self, gap: Address, old_size: ChunkSize, new_size: ChunkSize) {
  proved require @has_valid_gaps(), @gap_size(gap) == old_size, @can_be_gap(gap, new_size)
  claim @bins.is_valid(@region) and @bins.only_links_differ(@region, old @region)
  claim is_relisted(@bins, old @bins, gap, new_size)

  old_class = class_of(old_size)
  new_class = class_of(new_size)
  if old_class == new_class { return }
  if old_size >= min_listed_size { @bins.remove(edit @region, gap, old_class) }
  if new_size >= min_listed_size { @bins.add(edit @region, gap, new_class) }
}
