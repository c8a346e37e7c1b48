// The lists of an arena's gaps, one for each size class. Two levels of bitmaps say which lists have
// any, as in the TLSF allocator.
part proofs/bins

import ./bits { bits_above, has_bit, lowest_bit, with_bit, without_bit }
import ./links { Address, are_apart, is_in_links, is_list, nowhere }
import ./memory { same_between }

// A gap's size is counted in units of 8 bytes, so in a region of 4 GiB it has up to this many bits.
pub const size_bits = 29

// Each size of up to `exact_bits` bits has a class of its own.
pub const exact_bits = 10
pub const exact_classes = 1 << exact_bits

// Each further bit doubles the size, and the `step_bits` after its top one choose its class.
pub const step_bits = 4
pub const classes_per_doubling = 1 << step_bits

pub const class_count = exact_classes + (size_bits - exact_bits) * classes_per_doubling
pub type Class = Int where 0 <= it < class_count

// The words that it takes to have a bit for each class.
const word_count = (class_count + 63) / 64

pub type Bins {
  heads: [u32; class_count] = [0; class_count],
  // A bit for each class that has a gap, and then a bit for each of those words that isn't 0.
  class_bits: [u64; word_count] = [0; word_count],
  word_bits: u64 = 0,
  // Each class's gaps, in the order of their links.
  lists: ProofOnly<List<List<Int>>>,
}
  claim marks_lists(@heads, @class_bits, @word_bits)

pub spec fn Bins.list(self, class: Int) -> [Int] {
  if 0 <= class < @lists.size { @lists[class] } else { [] }
}

pub spec fn Bins.has(self, class: Int, gap: Int) -> Bool {
  opaque
  @list(class).has(gap)
}

pub spec fn Bins.is_empty(self) -> Bool {
  every class: Int {
    every gap: Int { not @has(class, gap) }
  }
}

pub spec fn Bins.is_link(self, at: Int) -> Bool {
  opaque
  any class: Int {
    any gap: Int { @has(class, gap) and is_in_links(gap, at) }
  }
}

pub spec fn Bins.only_links_differ(self, region: [u8], before: [u8]) -> Bool {
  region.size == before.size and every i in 0..region.size { region[i] == before[i] or @is_link(i) }
}

pub fn Bins.new() -> Bins {
  claim result.is_empty()
  claim every region: List<u8> {
    if region.size <= 1 << 32 { result.is_valid(region) }
  }

  Bins { lists: proof_only(range_list(0, class_count).map(_ => no_gaps())) }
}

// Returns nowhere if the class has no gap.
pub fn Bins.first(self, class: Class) -> Address { @heads[class] }

pub fn Bins.first_class_above(self, class: Class) -> Class? {
  claim match result {
    some(found) => found > class and @first(found) != nowhere
    none => every above in class + 1..class_count { @first(above) == nowhere }
  }

  word = class / 64
  classes = bits_above(@class_bits[word], class % 64)
  if classes != 0 { return word * 64 + lowest_bit(classes) }

  words = bits_above(@word_bits, word)
  if words == 0 {
    proof @has_none_above(class)
    return none
  }

  next_word = lowest_bit(words)
  next_word * 64 + lowest_bit(@class_bits[next_word])
}

pub fn Bins.add(edit self, edit region: [u8], gap: Address, class: Class) {
  proved require @is_valid(region), nowhere < gap <= region.size - links.links_end
  proved require every other: Int {
    every listed: Int {
      if @has(other, listed) { are_apart(listed, gap) }
    }
  }

  claim @is_valid(region) and @only_links_differ(region, old region)
  claim every other: Int {
    every listed: Int {
      @has(other, listed) == ((old self).has(other, listed) or (other == class and listed == gap))
    }
  }

  proof @has_members(region)
  members = links.push(edit region, edit @heads[class], proof_only(@list(class)), gap)
  @lists = proof_only(@lists.with_item_at(class, members))
  @class_bits[class / 64] = with_bit(@class_bits[class / 64], class % 64)
  @word_bits = with_bit(@word_bits, class / 64)
  proof @changed_one_list(region, old self, old region, class)
}

pub fn Bins.remove(edit self, edit region: [u8], gap: Address, class: Class) {
  proved require @is_valid(region), @has(class, gap)
  claim @is_valid(region) and @only_links_differ(region, old region)
  claim every other: Int {
    every listed: Int {
      @has(other, listed) == ((old self).has(other, listed) and listed != gap)
    }
  }

  proof @has_once(region, gap, class)
  members = links.remove(edit region, edit @heads[class], proof_only(@list(class)), gap)
  @lists = proof_only(@lists.with_item_at(class, members))
  if @heads[class] == nowhere {
    @class_bits[class / 64] = without_bit(@class_bits[class / 64], class % 64)
    if @class_bits[class / 64] == 0 { @word_bits = without_bit(@word_bits, class / 64) }
  }

  proof @changed_one_list(region, old self, old region, class)
}
