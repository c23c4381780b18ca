import random

// Random numbers for changing what was already drawn from `seed`. Starting from that seed again
// would repeat its numbers, and so tie each change to the thing that it changes. No test's own
// seeds come near a million.
pub fn second_rng(seed: Int) -> random.Rng { random.new(u64(seed + 1_000_000)) }
