// Runs many trials in an optimized build, since tests only run vector code a lane at a time.

import random
import ./trials

fn main() -> u8 {
  trial_count = Env.args().first()?.to_int() else 20_000
  for seed in 0..trial_count {
    var rng = random.new(u64(seed))
    agrees = trials.reads_as_plain_near_three_samples(edit rng)
      and trials.builds_as_plain(trials.short_code(edit rng), edit rng)
      and trials.reads_as_plain_at_any_rate(edit rng)
      and trials.builds_as_plain(trials.any_code(edit rng), edit rng)
      and trials.builds_as_plain(trials.code_with_a_link(edit rng), edit rng)

    if not agrees {
      Console.print("the package differs from the plain versions with seed {seed}")
      return 1
    }
  }

  Console.print("{trial_count} trials agreed")
  0
}
