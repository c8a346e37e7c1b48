// Weighs what sharing saves one kind of block against what its index costs.

// How many searches in a row may leave a kind's savings below its overhead before it stops.
pub type Patience = Int where it >= 1

// Both are bytes of the region, at one moment.
pub data Balance { saved: Int, overhead: Int }

pub type Ledger {
  pub readonly patience: Patience,
  // The room that the duplicates would take up if each had a block of its own.
  pub saved: Int = 0,
  // How many of the latest searches each left the savings below the overhead.
  pub readonly losing_streak: Int = 0,
  // The balance that stopped the kind, or none while it's searched.
  pub readonly stopped_at: Balance? = none,
}
  claim if @stopped_at is some(balance) { balance.saved < balance.overhead }

pub fn Ledger.new(patience: Patience) -> Ledger {
  claim result.is_searching() and result.saved == 0 and result.losing_streak == 0
  claim result.patience == patience

  Ledger { patience }
}

pub fn Ledger.is_searching(self) -> Bool { @stopped_at is none }

// Call this after each search, with the size of the kind's index.
pub fn Ledger.weigh(edit self, overhead: Int) {
  require @is_searching()

  claim @losing_streak == if @saved < overhead { old @losing_streak + 1 } else { 0 }
  claim @is_searching() == (@losing_streak < @patience)
  claim if @stopped_at is some(balance) { balance == Balance { saved: @saved, overhead } }
  claim @saved == old @saved and @patience == old @patience

  // A kind that pays its way is never stopped, however long it was behind before.
  claim if @saved >= overhead { @is_searching() }

  if @saved >= overhead {
    @losing_streak = 0
    return
  }

  @losing_streak += 1
  if @losing_streak >= @patience { @stopped_at = Balance { saved: @saved, overhead } }
}

pub fn Ledger.resume(edit self) {
  claim @is_searching() and @saved == old @saved and @patience == old @patience
  claim @losing_streak == if (old self).is_searching() { old @losing_streak } else { 0 }

  if @is_searching() { return }
  @stopped_at = none
  @losing_streak = 0
}
