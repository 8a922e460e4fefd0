// Counts what one motor's recent updates brought.

const span = 100

// How many of the last 100 updates brought a fault or a doubted speed. There are fewer at first.
pub data Health { faults: Size = 0, doubted: Size = 0, updates: Size = 0 }

// A trusted speed and a sensor's reading are both fine.
pub type Outcome = fine | fault | doubted

pub type RecentOutcomes {
  pub readonly health: Health = Health {},
  ring: [Outcome; span] = [Outcome.fine; span],  // A place that isn't used yet counts for nothing.
  oldest: Int = 0,
  pub readonly all: ProofOnly<List<Outcome>> = proof_only([]),
} where 0 <= oldest < span
  claim sums_up(@health, @all)
  claim @oldest == @all.size % span
  claim every i in max(0, @all.size - span)..@all.size { @ring[i % span] == @all[i] }
  claim every place in @all.size..span { @ring[place] == :fine }

pub fn RecentOutcomes.new() -> RecentOutcomes { RecentOutcomes {} }

pub fn RecentOutcomes.record(edit self, outcome: Outcome) {
  claim @all == old @all + [outcome]

  @all = proof_only(@all + [outcome])
  dropped = replace(edit @ring[@oldest], outcome)
  @oldest = (@oldest + 1) % span
  @health = Health {
    faults: @health.faults - Int(dropped == :fault) + Int(outcome == :fault),
    doubted: @health.doubted - Int(dropped == :doubted) + Int(outcome == :doubted),
    updates: min(@health.updates + 1, span),
  }
}

pub spec fn sums_up(health: Health, outcomes: [Outcome]) -> Bool {
  recent = outcomes[max(0, outcomes.size - 100)..]
  health.updates == recent.size
    and health.faults == recent.count(outcome => outcome == :fault)
    and health.doubted == recent.count(outcome => outcome == :doubted)
}
