// What the heap's own proofs use of the table.
part of handles

// What the other owners do never reaches the handles.
pub proof fn Handles.is_kept(self, arena: Arena, was: Arena, owner: Owner) {
  require was.is_valid(),
    arena.is_valid(),
    @is_valid(was),
    arena.changed_only_for(was, owner),
    owner != :pages
  claim @is_valid(arena)

  @uses_pages(was)
  @keeps_contents(arena, was)
}

// A handle counts among its block's holders, and two handles count twice.
pub proof fn Handles.counts(self, arena: Arena, handle: Handle) {
  require @is_valid(arena), @target(handle) != nowhere

  spec block = @target(handle)
  claim @has_given(handle) and @holders(block) >= 1
  claim every other: Handle {
    if other != handle and @target(other) == block { @holders(block) >= 2 }
  }
}

// A block only has holders if some handle leads to it.
pub proof fn Handles.has_holder(self, arena: Arena, block: Int) {
  require @is_valid(arena), @holders(block) > 0
  claim any handle: Handle { @target(handle) == block }

  index = @targets.find_where(target => target == block) else never
  prove @target(Handle { serial: @serials[index], index: u32(index) }) == block
}

pub proof fn Handles.has_few_holders(self, arena: Arena) {
  require @is_valid(arena)
  claim every block: Int { 0 <= @holders(block) < 1 << 29 }
}

pub proof fn Handles.is_empty_without_handles(self, arena: Arena) {
  require arena.is_valid(), @is_valid(arena), every handle: Handle { @target(handle) == nowhere }
  claim every block: Int { @holders(block) == 0 }
  claim every at: Int { arena.owner(at) != :pages }

  prove every index in 0..@serials.size { @serial_at(index) == 0 } by {
    prove @target(Handle { serial: @serials[index], index: u32(index) }) == item_at(@targets, index)
  }

  prove every number: Int { not @is_in_use(number) }
}

pub proof fn Handles.starts_valid(self, arena: Arena) {
  require arena.region.size <= 1 << 32, arena.region.size / page_size * entry_size <= arena.start
  require @is_blank(), every at: Int { arena.owner(at) == :nobody }
  claim @is_valid(arena) and every block: Int { @holders(block) == 0 }
  claim every handle: Handle { @target(handle) == nowhere }
}
