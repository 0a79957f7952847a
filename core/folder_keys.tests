import random

test "no key is given out twice, until it has been retired and freed" (seed: u32) {
  var rng = random.new(seed), keys = FolderKeys.new(), held = List<u32>(), taken = Set.of([no_key])
  for _ in 0..300 {
    key = keys.issue(u32(rng.below(8) << rng.below(29)))
    expect taken.add(key)
    held.push(key)
    if rng.chance(0.4) { keys.retire(held.swap_remove(rng.below(held.size))) }
    if rng.chance(0.05) and keys.free_retired() {
      expect taken.all(
        old_key => keys.is_taken(old_key) == (old_key == no_key or held.has(old_key))
      )
      taken = Set.of(held + [no_key])
    }
  }
}

test "most folders get the key that they ask for" {
  var rng = random.new(1), keys = FolderKeys.new(), refused = 0
  for _ in 0..10_000 {
    wanted = u32(rng.below(1 << 32))
    refused += Int(keys.issue(wanted) != wanted)
  }

  expect refused < 400
}
