// What makes the lists valid, and the lemmas about that.
part of bins

pub spec fn Bins.is_valid(self, region: [u8]) -> Bool {
  opaque
  @lists.size == class_count
    and (every class in 0..class_count { is_list(region, @heads[class], @list(class)) })
    and (every class in 0..class_count {
      every other in 0..class_count { class == other or are_all_apart(@list(class), @list(other)) }
    })
}

spec fn are_all_apart(gaps: [Int], others: [Int]) -> Bool {
  every gap in gaps {
    every other in others { are_apart(gap, other) }
  }
}

spec fn marks_lists(
  heads: [u32; class_count],
  class_bits: [u64; word_count],
  word_bits: u64,
) -> Bool {
  opaque
  (every word in 0..word_count {
    every bit in 0..64 {
      class = word * 64 + bit
      has_bit(class_bits[word], bit) == (class < class_count and heads[class] != nowhere)
    }
  })
    and (every word in 0..64 {
      has_bit(word_bits, word) == (word < word_count and class_bits[word] != 0)
    })
}

spec fn no_gaps() -> List<Int> { [] }

proof fn Bins.has_none_above(self, class: Class) {
  require every bit in class % 64 + 1..64 { not has_bit(@class_bits[class / 64], bit) }
  require every word in class / 64 + 1..64 { not has_bit(@word_bits, word) }
  claim every above in class + 1..class_count { @heads[above] == nowhere } by {
    prove has_bit(@word_bits, above / 64) == (@class_bits[above / 64] != 0)
  }
}

pub proof fn Bins.has_members(self, region: [u8]) {
  require @is_valid(region)
  claim @lists.size == class_count
  claim every class in 0..class_count {
    every gap in @list(class) { 0 < gap < 1 << 32 and @has(class, gap) }
  }

  claim every class: Int {
    every gap: Int {
      if @has(class, gap) { 0 <= class < class_count }
    }
  }
}

proof fn Bins.has_once(self, region: [u8], gap: Int, class: Class) {
  require @is_valid(region), @has(class, gap)
  claim @lists.size == class_count and is_list(region, @heads[class], @list(class))
  claim every other: Int { other == class or not @has(other, gap) }
  claim every other in 0..class_count {
    other == class or are_all_apart(@list(class), @list(other))
  }
}

proof fn Bins.changed_one_list(self, region: [u8], before: Bins, was: [u8], class: Class) {
  require before.is_valid(was), @lists.size == class_count
  require every other in 0..class_count {
    other == class or (@heads[other] == before.heads[other] and @list(other) == before.list(other))
  }

  require is_list(region, @heads[class], @list(class))
  require links.only_links_differ(region, was, @list(class))
  require every other in 0..class_count {
    other == class or are_all_apart(@list(class), before.list(other))
  }

  claim @is_valid(region) and @only_links_differ(region, was)
  claim every other: Int {
    every gap: Int {
      @has(other, gap)
        == if other == class { @list(class).has(gap) } else { before.has(other, gap) }
    }
  }

  prove every gap in @list(class) { 0 < gap < 1 << 32 and @has(class, gap) }
  prove every other in 0..class_count { is_list(region, @heads[other], @list(other)) } by {
    if other != class {
      links.other_list_is_kept(region, was, @list(class), before.heads[other], before.list(other))
    }
  }
}

pub proof fn Bins.is_kept(self, region: [u8], before: [u8]) {
  require @is_valid(before), region.size == before.size
  require every class: Int {
    every gap: Int {
      if @has(class, gap) {
        same_between(region, before, gap + links.next_offset, gap + links.links_end)
      }
    }
  }

  claim @is_valid(region)

  @has_members(before)
  prove every class in 0..class_count { is_list(region, @heads[class], @list(class)) } by {
    links.list_is_kept(region, before, @heads[class], @list(class))
  }
}

// Following the links from a class's first gap visits its list in order.
pub proof fn Bins.leads_through(self, region: [u8], class: Class, position: Int) {
  require @is_valid(region)

  spec list = @list(class)
  claim @first(class) == memory.item_at(list, 0)
  claim if 0 <= position < list.size {
    list[position] != nowhere
      and memory.word(region, list[position] + links.next_offset)
        == memory.item_at(list, position + 1)
  }
}
