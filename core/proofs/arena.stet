// What makes an arena valid, and the lemmas about that.
part of arena

// The chunks and the gaps cover the region without overlapping, and the tags and lists agree.
pub spec fn Arena.is_valid(self) -> Bool {
  opaque
  @has_valid_gaps()
    and @has_valid_layout()
    and @has_valid_tags()
    and @free_bytes == @capacity() - @chunk_sizes.sum()
    and @free_bytes == @gap_sizes.sum()
}

spec fn Arena.has_valid_gaps(self) -> Bool {
  opaque
  @has_gaps_apart()
    and @gap_sizes.size == @region.size
    and @bins.is_valid(@region)
    and (every gap in 0..@region.size { @has_marks(gap) })
    and (every class: Int {
      every gap: Int { @bins.has(class, gap) == is_listed_in(@gap_size(gap), class) }
    })
}

spec fn Arena.has_gaps_apart(self) -> Bool {
  @has_valid_bounds()
    and (every gap: Int { @gap_size(gap) == 0 or @is_span(gap, @gap_size(gap)) })
    and (every gap in 0..@region.size {
      every later in gap + 1..@region.size {
        @gap_size(gap) == 0 or @gap_size(later) == 0 or gap + @gap_size(gap) < later
      }
    })
}

spec fn Arena.has_marks(self, gap: Int) -> Bool {
  size = @gap_size(gap)
  size == 0 or (word(@region, gap) == size + is_gap_flag and word(@region, gap + size - 4) == size)
}

spec fn Arena.is_tagged(self, at: Int) -> Bool { @chunk_size(at) != 0 or at == @end() }

pub spec fn Arena.has_valid_bounds(self) -> Bool {
  @region.size <= 1 << 32 and 0 < @start < @end() and @start % alignment == 0
}

spec fn Arena.is_span(self, at: Int, size: Int) -> Bool {
  size > 0 and @start <= at <= @end() - size and at % alignment == 0 and size % alignment == 0
}

spec fn is_listed_in(size: Int, class: Int) -> Bool {
  min_listed_size <= size < 1 << 32 and class_of(size) == class
}

spec fn Arena.has_valid_layout(self) -> Bool {
  opaque
  @chunk_sizes.size == @region.size
    and @owners.size == @region.size
    and (every at in 0..@region.size {
      size = @chunk_size(at)
      if @owner(at) == :nobody { size == 0 } else { size >= min_listed_size and @is_span(at, size) }
    })
    and (every at in 0..@region.size {
      every other in 0..@region.size {
        @chunk_size(at) == 0
          or ((at == other or @is_clear_of(at, other, @chunk_size(other)))
            and @is_clear_of(at, other, @gap_size(other)))
      }
    })
    and @is_boundary(@start)
    and (every at in 0..@region.size { @leads_on(at) })
}

spec fn Arena.is_clear_of(self, chunk: Int, at: Int, size: Int) -> Bool {
  size == 0 or at + size <= chunk or chunk + @chunk_size(chunk) <= at
}

spec fn Arena.is_boundary(self, at: Int) -> Bool { @is_tagged(at) or @gap_size(at) != 0 }

spec fn Arena.leads_on(self, at: Int) -> Bool {
  opaque
  size = @chunk_size(at) + @gap_size(at)
  size == 0 or @is_boundary(at + size)
}

spec fn Arena.follows_gap(self, at: Int) -> Bool {
  any gap in 0..@region.size { @gap_size(gap) != 0 and gap + @gap_size(gap) == at }
}

spec fn Arena.has_valid_tags(self) -> Bool {
  opaque
  every at in 0..@region.size {
    if @is_tagged(at) {
      word(@region, at)
        == @chunk_size(at) + if @follows_gap(at) { Int(follows_gap_flag) } else { 0 }
    }
  }
}

// A gap of this size here would neither overlap nor touch another.
spec fn Arena.can_be_gap(self, gap: Int, size: Int) -> Bool {
  0 <= gap < @region.size
    and (size == 0
      or (@is_span(gap, size) and every other in 0..@region.size {
        other == gap
          or @gap_size(other) == 0
          or other + @gap_size(other) < gap
          or gap + size < other
      }))
}

// The only bytes that have changed are in gaps.
spec fn Arena.only_gaps_differ(self, before: Arena) -> Bool {
  @region.size == before.region.size and every i in 0..@region.size {
    @region[i] == before.region[i] or any gap in 0..@region.size { gap <= i < gap + @gap_size(gap) }
  }
}

spec fn Arena.resized(self, before: Arena, gap: Int, size: Int) -> Bool {
  0 <= gap < before.gap_sizes.size
    and @gap_sizes == before.gap_sizes.with_item_at(gap, size)
    and @only_gaps_differ(before)
    and @start == before.start
    and @free_bytes == before.free_bytes
    and @chunk_sizes == before.chunk_sizes
    and @owners == before.owners
}

proof fn classes_rise(size: ChunkSize, larger: ChunkSize) {
  require size <= larger
  claim class_of(size) <= class_of(larger)

  if size / alignment > exact_classes {
    has_shift(size, (size / alignment - 1).bit_width() - (step_bits + 1))
  }
}

proof fn has_shift(size: ChunkSize, shift: Int) {
  spec units = size / alignment - 1
  spec doublings = shift - (exact_bits - step_bits)

  require units >= exact_classes, shift == units.bit_width() - (step_bits + 1)

  claim 0 <= doublings < bins.size_bits - exact_bits
  claim classes_per_doubling <= units >> shift < 2 * classes_per_doubling
  claim class_of(size) == exact_classes + (doublings - 1) * classes_per_doubling + (units >> shift)
}

proof fn starts_class(size: ChunkSize) {
  require size >= min_listed_size, size % alignment == 0, is_quick_to_place(size)
  claim class_of(size - 1) < class_of(size)
}

proof fn Arena.first_fits(self, size: ChunkSize) {
  require @has_valid_gaps(), size >= min_listed_size, size % alignment == 0

  spec first = @bins.first(class_of(size))
  claim if is_quick_to_place(size) and first != nowhere { @gap_size(first) >= size }

  if is_quick_to_place(size) and first != nowhere and @gap_size(first) < size {
    starts_class(size)
    classes_rise(@gap_size(first), size - 1)
  }
}

proof fn Arena.first_is_larger(self, size: ChunkSize, class: Class) {
  require @has_valid_gaps(), class > class_of(size), @bins.first(class) != nowhere
  claim @gap_size(@bins.first(class)) >= size

  spec first = @bins.first(class)
  if @gap_size(first) < size { classes_rise(@gap_size(first), size) }
}

proof fn Arena.lacks_room(self, size: ChunkSize) {
  require @has_valid_gaps(), size >= min_listed_size
  require every class in class_of(size) + 1..bins.class_count { @bins.first(class) == nowhere }
  require every gap in @bins.list(class_of(size)) { @gap_size(gap) < size }
  claim not @has_room(size)

  prove every gap in 0..@region.size { @gap_size(gap) < size } by {
    spec class = class_of(@gap_size(gap))
    classes_rise(size, @gap_size(gap))
    prove @bins.has(class, gap)
  }
}

proof fn Arena.gaps_are_kept(self, before: Arena) {
  require before.has_valid_gaps(), @has_shape_of(before)
  require identical(@bins, before.bins), @gap_sizes == before.gap_sizes
  require every gap in 0..@region.size {
    same_between(@region, before.region, gap, gap + @gap_size(gap))
  }

  claim @has_valid_gaps()

  @bins.is_kept(@region, before.region)
}

spec fn is_relisted(now: Bins, before: Bins, gap: Int, size: Int) -> Bool {
  every class: Int {
    every at: Int {
      now.has(class, at)
        == if at == gap { is_listed_in(size, class) } else { before.has(class, at) }
    }
  }
}

proof fn Arena.relisted(self, before: Arena, listed: Arena, gap: Int, size: Int) {
  require before.has_valid_gaps(), before.can_be_gap(gap, size), @has_shape_of(before)
  require gap < before.gap_sizes.size, @gap_sizes == before.gap_sizes.with_item_at(gap, size)
  require @bins.is_valid(listed.region), @bins.only_links_differ(listed.region, before.region)
  require is_relisted(@bins, before.bins, gap, size)

  require listed.region.size == @region.size
  require every i in 0..@region.size {
    @region[i] == listed.region[i]
      or (size > 0 and (gap <= i < gap + 4 or gap + size - 4 <= i < gap + size))
  }

  require size == 0
    or (word(@region, gap) == size + is_gap_flag and word(@region, gap + size - 4) == size)
  claim @has_valid_gaps() and @only_gaps_differ(before)

  prove every at: Int {
    @gap_size(at) == if at == gap { size } else { before.gap_size(at) }
  }

  prove @has_gaps_apart()
  prove every i in 0..@region.size {
    listed.region[i] == before.region[i] or any at in 0..@region.size {
      @gap_size(at) >= min_listed_size and links.is_in_links(at, i)
    }
  }

  @bins.is_kept(@region, listed.region)
}

// What the other modules know of a chunk.
pub proof fn Arena.holds(self, chunk: Int) {
  require @is_valid(), @owner(chunk) != :nobody
  claim 0 < @start <= chunk and chunk + @chunk_size(chunk) + alignment <= @region.size <= 1 << 32
  claim chunk % alignment == 0 and @chunk_size(chunk) >= min_listed_size
  claim word(@region, chunk) / alignment * alignment == @chunk_size(chunk)
}

pub proof fn Arena.is_bounded(self) {
  require @is_valid()
  claim 0 < @start < @end() and @region.size <= 1 << 32 and not @has_room(1 << 32)
  claim 0 <= @free_bytes <= @capacity()
    and @chunk_sizes.sum() < 1 << 32
    and @chunk_sizes.size == @region.size

  prove every at in 0..@gap_sizes.size { @gap_sizes[at] >= 0 } by { prove @gap_size(at) >= 0 }
}

proof fn Arena.gap_is_valid(self, gap: Int) {
  require @is_valid(), @gap_size(gap) != 0
  claim @is_span(gap, @gap_size(gap)) and @has_marks(gap)
  claim @chunk_sizes.size == @region.size and @owners.size == @region.size
  claim every size in 0..=@gap_size(gap) {
    if size % alignment == 0 { @can_be_gap(gap, size) }
  }
}

spec fn Arena.only_marks_differ(self, before: Arena, one: Int, other: Int) -> Bool {
  opaque
  @region.size == before.region.size and every i in 0..@region.size {
    @region[i] == before.region[i]
      or one <= i < one + tag_size
      or other <= i < other + tag_size
      or any gap in 0..@region.size { gap <= i < gap + @gap_size(gap) }
  }
}

// Writing to gaps and to two tags leaves the rest of every chunk alone.
proof fn Arena.spares_chunks(self, before: Arena, one: Int, other: Int) {
  require @has_gaps_apart(), @has_valid_layout(), @only_marks_differ(before, one, other)
  require @is_tagged(one), @is_tagged(other)
  claim same_between(@region, before.region, 0, @start)
  claim every at in 0..@region.size {
    same_between(@region, before.region, at + tag_size, at + @chunk_size(at))
  }

  claim every at in 0..@region.size {
    if @is_tagged(at) and at != one and at != other { word(@region, at) == word(before.region, at) }
  }
}

spec fn Arena.only_tags_differ(self, before: Arena, one: Int, other: Int) -> Bool {
  @has_shape_of(before)
    and identical(@bins, before.bins)
    and @gap_sizes == before.gap_sizes
    and every i in 0..@region.size {
      @region[i] == before.region[i] or one <= i < one + tag_size or other <= i < other + tag_size
    }
}

proof fn Arena.spares_gaps(self, before: Arena, one: Int, other: Int) {
  require before.has_valid_gaps(), @has_valid_layout(), @only_tags_differ(before, one, other)
  require @is_tagged(one), @is_tagged(other)
  claim @has_valid_gaps()

  @gaps_are_kept(before)
}

// The layout is `before`'s, with this chunk cut from the end of this gap.
spec fn Arena.is_cut(self, before: Arena, gap: Int, chunk: Int, size: Int, owner: Owner) -> Bool {
  @has_shape_of(before)
    and size >= min_listed_size
    and size % alignment == 0
    and owner != :nobody
    and 0 <= gap <= chunk
    and chunk + size == gap + before.gap_size(gap)
    and @chunk_sizes.size == @region.size
    and @owners.size == @region.size
    and (every at: Int {
      @gap_size(at) == if at == gap { chunk - gap } else { before.gap_size(at) }
    })
    and (every at: Int {
      @chunk_size(at) == if at == chunk { size } else { before.chunk_size(at) }
    })
    and (every at: Int {
      @owner(at) == if at == chunk { owner } else { before.owner(at) }
    })
}

proof fn Arena.cut_layout(self, before: Arena, gap: Int, chunk: Int, size: Int, owner: Owner) {
  require before.has_gaps_apart(),
    before.has_valid_layout(),
    @is_cut(before, gap, chunk, size, owner)
  claim @has_valid_layout() and before.owner(chunk) == :nobody and before.chunk_size(chunk) == 0
  claim before.is_tagged(chunk + size)

  prove before.leads_on(gap)
}

proof fn Arena.was_cut(
  self,
  before: Arena,
  resized: Arena,
  gap: Int,
  chunk: Int,
  size: Int,
  owner: Owner,
) {
  require before.is_valid(), resized.has_valid_gaps(), resized.only_gaps_differ(before)
  require @is_cut(before, gap, chunk, size, owner), @only_tags_differ(resized, chunk, chunk + size)
  require chunk < before.chunk_sizes.size,
    @chunk_sizes == before.chunk_sizes.with_item_at(chunk, size)
  require @free_bytes == before.free_bytes - size, @gap_sizes.sum() == before.gap_sizes.sum() - size
  require word(@region, chunk) == size + if chunk > gap { Int(follows_gap_flag) } else { 0 }

  spec next_tag = word(resized.region, chunk + size)

  require word(@region, chunk + size) == next_tag - next_tag % 4 + next_tag % 2

  claim @is_valid() and @changed_only(before, chunk) and before.owner(chunk) == :nobody

  @cut_layout(before, gap, chunk, size, owner)
  @spares_gaps(resized, chunk, chunk + size)
  @spares_chunks(before, chunk, chunk + size)
  prove same_between(resized.region, before.region, chunk + size, chunk + size + 4)

  @cut_tags(before, gap, chunk, size, owner)
}

proof fn Arena.cut_tags(self, before: Arena, gap: Int, chunk: Int, size: Int, owner: Owner) {
  require before.has_gaps_apart(), before.has_valid_layout(), before.has_valid_tags()
  require @is_cut(before, gap, chunk, size, owner),
    before.is_tagged(chunk + size),
    before.chunk_size(chunk) == 0
  require word(@region, chunk) == size + if chunk > gap { Int(follows_gap_flag) } else { 0 }

  spec next_tag = word(before.region, chunk + size)

  require word(@region, chunk + size) == next_tag - next_tag % 4 + next_tag % 2
  require every at in 0..@region.size {
    if @is_tagged(at) and at != chunk and at != chunk + size {
      word(@region, at) == word(before.region, at)
    }
  }

  claim @has_valid_tags()

  prove @follows_gap(chunk) == (chunk > gap)
  prove not @follows_gap(chunk + size) and before.follows_gap(chunk + size)
}

// Where the gap that a freed chunk becomes part of would start.
spec fn Arena.joined_start(self, chunk: Int) -> Int {
  opaque
  if @follows_gap(chunk) { chunk - word(@region, chunk - 4) } else { chunk }
}

// Freeing the chunk would make one gap of all from `low` to `high`.
spec fn Arena.is_joinable(self, chunk: Int, low: Int, high: Int) -> Bool {
  after = chunk + @chunk_size(chunk)
  @chunk_size(chunk) >= min_listed_size
    and @is_span(chunk, @chunk_size(chunk))
    and @is_span(low, high - low)
    and low + @gap_size(low) == chunk
    and @gap_size(low) >= 0
    and @gap_size(after) >= 0
    and @gap_size(chunk) == 0
    and @follows_gap(chunk) == (low < chunk)
    and high == after + @gap_size(after)
    and @is_tagged(high)
    and every gap in 0..@region.size {
      gap == low or gap == after or @gap_size(gap) == 0 or gap + @gap_size(gap) < low or high < gap
    }
}

proof fn Arena.has_neighbors(self, chunk: Int, low: Int) {
  require @is_valid(), @owner(chunk) != :nobody, low == @joined_start(chunk)

  spec after = chunk + @chunk_size(chunk)
  claim @has_valid_gaps()
    and @has_valid_bounds()
    and @is_joinable(chunk, low, after + @gap_size(after))
  claim @chunk_sizes.size == @region.size and @owners.size == @region.size
  claim word(@region, chunk)
    == @chunk_size(chunk) + if low < chunk { Int(follows_gap_flag) } else { 0 }
  claim if low < chunk { word(@region, chunk - 4) == chunk - low }
  claim if @gap_size(after) == 0 {
    word(@region, after) % 2 == 0
  } else {
    word(@region, after) == @gap_size(after) + 1
  }

  prove @has_valid_gaps() and @has_valid_layout() and @has_valid_tags()
  prove @has_gaps_apart()
  prove @leads_on(chunk) and @leads_on(after)
  prove @gap_size(chunk) == 0 and @is_boundary(after)

  prove @has_marks(after) and @has_marks(low)
}

// Ending the gap after a chunk leaves what `free` reads next as it was.
proof fn Arena.can_join(self, before: Arena, chunk: Int, low: Int, high: Int) {
  require before.is_valid(), before.is_joinable(chunk, low, high), @has_valid_gaps()
  require @has_shape_of(before), @only_gaps_differ(before)

  spec after = chunk + before.chunk_size(chunk)

  require every at: Int {
    @gap_size(at) == if at == after { 0 } else { before.gap_size(at) }
  }

  claim word(@region, chunk) == word(before.region, chunk)
  claim if low < chunk { word(@region, chunk - 4) == chunk - low }
  claim @can_be_gap(low, high - low)
}

// The layout is `before`'s, with this chunk and the gaps beside it made into one gap.
spec fn Arena.is_joined(self, before: Arena, chunk: Int, low: Int, high: Int) -> Bool {
  after = chunk + before.chunk_size(chunk)
  @has_shape_of(before)
    and before.is_joinable(chunk, low, high)
    and @chunk_sizes.size == @region.size
    and @owners.size == @region.size
    and (every at: Int {
      @gap_size(at)
        == if at == low { high - low } else if at == after { 0 } else { before.gap_size(at) }
    })
    and (every at: Int {
      @chunk_size(at) == if at == chunk { 0 } else { before.chunk_size(at) }
    })
    and (every at: Int {
      @owner(at) == if at == chunk { :nobody } else { before.owner(at) }
    })
}

proof fn Arena.joined_layout(self, before: Arena, chunk: Int, low: Int, high: Int) {
  require before.has_gaps_apart(), before.has_valid_layout(), @is_joined(before, chunk, low, high)
  claim @has_valid_layout()

  prove every at in 0..@region.size { @leads_on(at) }
}

proof fn Arena.joined_tags(self, before: Arena, chunk: Int, low: Int, high: Int) {
  require before.has_gaps_apart(), before.has_valid_layout(), before.has_valid_tags()
  require @is_joined(before, chunk, low, high)

  spec next_tag = word(before.region, high)

  require word(@region, high) == next_tag - next_tag % 4 + next_tag % 2 + 2
  require every at in 0..@region.size {
    if @is_tagged(at) and at != high { word(@region, at) == word(before.region, at) }
  }

  claim @has_valid_tags()

  prove @gap_size(low) == high - low
}

proof fn Arena.was_joined(
  self,
  before: Arena,
  cleared: Arena,
  resized: Arena,
  chunk: Int,
  low: Int,
  high: Int,
) {
  require before.is_valid(), resized.has_valid_gaps(), @is_joined(before, chunk, low, high)
  require cleared.only_gaps_differ(before),
    resized.only_gaps_differ(cleared),
    @only_tags_differ(resized, high, high)
  require every at: Int { cleared.gap_size(at) <= @gap_size(at) }
  require chunk < before.chunk_sizes.size, @chunk_sizes == before.chunk_sizes.with_item_at(chunk, 0)
  require @free_bytes == before.free_bytes + before.chunk_size(chunk)
  require @gap_sizes.sum() == before.gap_sizes.sum() + before.chunk_size(chunk)

  spec next_tag = word(resized.region, high)

  require word(@region, high) == next_tag - next_tag % 4 + next_tag % 2 + 2

  claim @is_valid() and @changed_only(before, chunk)

  @joined_layout(before, chunk, low, high)
  @spares_gaps(resized, high, high)
  prove resized.only_gaps_differ(before)
  @spares_chunks(before, high, high)
  prove same_between(resized.region, before.region, high, high + 4)

  @joined_tags(before, chunk, low, high)
}

pub proof fn Arena.keeps_chunks_apart(self) {
  require @is_valid()
  claim every at: Int {
    @owner(at) == :nobody or (@start <= at < @region.size and @chunk_size(at) >= min_listed_size)
  }

  claim every at: Int { @owner(at) != :nobody or @chunk_size(at) == 0 }
  claim every at in 0..@region.size {
    every later in at + 1..@region.size {
      @owner(later) == :nobody or at + @chunk_size(at) <= later
    }
  }
}

pub spec fn Arena.is_inside(self, chunk: Int, at: Int) -> Bool {
  chunk + tag_size <= at < chunk + @chunk_size(chunk)
}

proof fn Arena.survives_writes(self, before: Arena) {
  require before.is_valid(), @has_layout_of(before)
  require every i in @start..@region.size {
    i < 0
      or @region[i] == before.region[i]
      or any chunk in 0..@region.size { before.is_inside(chunk, i) }
  }

  claim @is_valid()

  prove before.has_valid_gaps() and before.has_valid_layout() and before.has_valid_tags()
  prove before.has_gaps_apart()

  @gaps_are_kept(before)
  prove @has_valid_layout()
  prove every at in 0..@region.size {
    if @is_tagged(at) { same_between(@region, before.region, at, at + 4) }
  }
}

// An owner may write anything after its chunk's tag.
pub proof fn Arena.wrote_in(self, before: Arena, chunk: Int) {
  require before.is_valid(), @has_layout_of(before), before.owner(chunk) != :nobody
  require same_outside(@region, before.region, chunk + tag_size, chunk + before.chunk_size(chunk))
  claim @is_valid()
    and @changed_only(before, chunk)
    and @changed_only_for(before, before.owner(chunk))

  @survives_writes(before)
}

// The pages may write to any of their chunks, and to the reserved bytes.
pub proof fn Arena.wrote_in_pages(self, before: Arena) {
  require before.is_valid(), @has_layout_of(before)
  require every i in 0..@region.size {
    i < @start
      or @region[i] == before.region[i]
      or any page in 0..@region.size { before.owner(page) == :pages and before.is_inside(page, i) }
  }

  claim @is_valid() and @changed_only_for(before, :pages)

  @survives_writes(before)
}

pub proof fn Arena.changed_one(self, before: Arena, chunk: Int, owner: Owner) {
  require @is_valid(), before.is_valid(), @changed_only(before, chunk)
  require @is_open_to(owner, chunk), before.is_open_to(owner, chunk)
  claim @changed_only_for(before, owner)
  claim every at: Int { at == chunk or @owner(at) == before.owner(at) }
}

pub proof fn Arena.keeps_other(self, before: Arena, changed: Owner, other: Owner) {
  require @is_valid(), before.is_valid(), @changed_only_for(before, changed)
  require other != changed, other != :nobody
  claim @has_shape_of(before) and (changed == :pages or @keeps_reserved(before))
  claim every at: Int { (@owner(at) == other) == (before.owner(at) == other) }
  claim every at: Int {
    if before.owner(at) == other { @keeps(before, at) }
  }
}

pub proof fn Arena.uses_one(self, owner: Owner, chunk: Int) {
  require @is_valid(), owner != :nobody, every at: Int { at == chunk or @owner(at) != owner }
  claim @used_by(owner) == if @owner(chunk) == owner { @chunk_size(chunk) } else { 0 }

  memory.sums_differ_at(
    @region.size,
    chunk,
    at => if @owner(at) == owner { @chunk_size(at) } else { 0 },
    _ => 0,
  )
}

pub proof fn Arena.changed_twice(self, middle: Arena, before: Arena, owner: Owner) {
  require middle.changed_only_for(before, owner), @changed_only_for(middle, owner)
  claim @changed_only_for(before, owner)
}

pub proof fn Arena.is_unchanged(self, owner: Owner) { claim @changed_only_for(self, owner) }

pub proof fn Arena.was_put_back(self, middle: Arena, before: Arena, chunk: Int) {
  require @is_valid(), before.is_valid(), @owner(chunk) == :nobody, before.owner(chunk) == :nobody
  require middle.changed_only(before, chunk), @changed_only(middle, chunk)
  claim every owner: Owner { @changed_only_for(before, owner) }

  @keeps_chunks_apart()
  before.keeps_chunks_apart()
  prove every at in 0..@region.size { @keeps(before, at) }
}

pub proof fn Arena.counts_gaps(self, size: Int, larger: Int) {
  require @is_valid(), size <= larger
  claim @gaps_that_hold(size) >= @gaps_that_hold(larger)
  claim @has_room(size) == (@gaps_that_hold(size) > 0)
}

// With no chunks left, the whole region is one gap.
pub proof fn Arena.is_whole(self) {
  require @is_valid(), every at in 0..@region.size { @owner(at) == :nobody }
  claim @free_bytes == @capacity() and @has_room(@capacity())

  prove @has_valid_gaps() and @has_valid_layout()
  prove @has_gaps_apart()

  prove every at in 0..@region.size { @chunk_sizes[at] == 0 } by { prove @chunk_size(at) == 0 }
}
