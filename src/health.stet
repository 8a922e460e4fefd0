// Counts what one motor's recent updates brought.

const span = 100

// How many of the last 100 updates brought a fault or a doubted speed. There are fewer at first.
pub data Health { faults: Size = 0, doubted: Size = 0, updates: Size = 0 }

// A trusted speed and a sensor's reading are both fine.
pub type Outcome = fine | fault | doubted

pub type RecentOutcomes {
  pub readonly health: Health = Health {},
  ring: [Outcome; span] = [Outcome.fine; span],  // A place that isn't used yet counts for nothing.
  oldest: Int = 0,
} where 0 <= oldest < span

pub fn RecentOutcomes.new() -> RecentOutcomes { RecentOutcomes {} }

pub fn RecentOutcomes.record(edit self, outcome: Outcome) {
  dropped = replace(edit @ring[@oldest], outcome)
  @oldest = (@oldest + 1) % span
  @health = Health {
    faults: @health.faults - Int(dropped == :fault) + Int(outcome == :fault),
    doubted: @health.doubted - Int(dropped == :doubted) + Int(outcome == :doubted),
    updates: min(@health.updates + 1, span),
  }
}
