// The ids that a walk has come to, in a set that's cheap whether they're few or many.

import bitset { BitSet }

// A BitSet has to clear a bit for every node, which would swamp a small walk on a large disk. So it
// isn't used until the walk has seen one id for this many nodes. Each id has then paid for clearing
// 4 KiB, which is a page of memory.
const nodes_per_id = 1 << 15

pub type Seen { node_count: Size, few: Set<u32> = Set(), many: BitSet? = none }

pub inline fn Seen.new(node_count: Size) -> Seen {
  claim every id: u32 { not result.has(id) }

  Seen { node_count }
}

// Returns false if the id was there already.
pub inline fn Seen.add(edit self, id: u32) -> Bool {
  claim result == not (old self).has(id)
  claim every other: u32 { @has(other) == (other == id or (old self).has(other)) }

  if edit @many is some(many) { many.add(id) } else { @add_to_few(id) }
}

fn Seen.add_to_few(edit self, id: u32) -> Bool {
  proved require @many is none
  claim result == not (old self).has(id)
  claim every other: u32 { @has(other) == (other == id or (old self).has(other)) }

  if @few.size < @node_count / nodes_per_id { return @few.add(id) }

  // Making all its room at once is faster than letting it grow.
  var many = BitSet.of_words(List.filled(@node_count / 64 + 1, u64(0)))
  for earlier in @few {
    invariant every other: u32 {
      many.has(other) == (@few.has(other) and not _rest.has(other))
    }

    many.add(earlier)
  }

  is_new = many.add(id)
  @many = many
  is_new
}

pub spec fn Seen.has(self, id: u32) -> Bool {
  if @many is some(many) { many.has(id) } else { @few.has(id) }
}
