// The lists of an arena's gaps, one for each size class. Two levels of bitmaps say which lists have
// any, as in the TLSF allocator.
import ./links { Address, nowhere }

pub const class_count = 416
pub type Class = Int where 0 <= it < class_count

pub type Bins {
  heads: [u32; class_count] = [0; class_count],
  // A bit for each class that has a gap, and then a bit for each of those words that isn't 0.
  class_bits: [u64; 7] = [0; 7],
  word_bits: u64 = 0,
}

pub fn Bins.new() -> Bins { Bins {} }

// Returns nowhere if the class has no gap.
pub fn Bins.first(self, class: Class) -> Address { @heads[class] }

pub fn Bins.first_class_above(self, class: Class) -> Class? {
  word = class / 64
  classes = @class_bits[word] & (~u64(1) <<% (class % 64))
  if classes != 0 { return word * 64 + classes.trailing_zeros() }

  words = @word_bits & (~u64(1) <<% word)
  if words == 0 { return none }
  next_word = words.trailing_zeros()
  next_word * 64 + @class_bits[next_word].trailing_zeros()
}

pub fn Bins.add(edit self, edit region: [u8], gap: Address, class: Class) {
  links.push(edit region, edit @heads[class], gap)
  @class_bits[class / 64] |= u64(1) << (class % 64)
  @word_bits |= u64(1) << (class / 64)
}

pub fn Bins.remove(edit self, edit region: [u8], gap: Address, class: Class) {
  links.remove(edit region, edit @heads[class], gap)
  if @heads[class] != nowhere { return }
  @class_bits[class / 64] &= ~(u64(1) << (class % 64))
  if @class_bits[class / 64] == 0 { @word_bits &= ~(u64(1) << (class / 64)) }
}
