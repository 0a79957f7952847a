// Size reports.

import ./children { gap }
import ./volume { Volume, root }

// How far ahead in the queue nodes are fetched. Their lists of children follow at half of that.
const lookahead = 32

// All that a file or a folder holds, itself included. Each thing counts once, however many ways
// lead to it.
pub data Usage {
  folders: Size = 0,
  files: Size = 0,
  // The total length of the files.
  bytes: Size = 0,
  // The blocks that the files and the folders take on the disk.
  blocks: Size = 0,
}

// A set of node ids. It starts as `few`, so that a small report on a large disk doesn't have to
// clear a bit for every node.
type Seen { node_count: Size, few: Set<u32> = Set(), bits: List<u64> = [] }

// Returns false if the id was there already.
inline fn Seen.add(edit self, id: u32) -> Bool {
  if @bits.is_empty() {
    if @few.size < @node_count >> 15 { return @few.add(id) }
    @switch_to_bits()
  }

  edit word = @bits[id / 64]
  is_new = (word >> (id % 64)) & 1 == 0
  word |= u64(1) << (id % 64)
  is_new
}

fn Seen.switch_to_bits(edit self) {
  @bits = List.filled(@node_count / 64 + 1, u64(0))
  for id in @few { @bits[id / 64] |= u64(1) << (id % 64) }
}

pub fn measure(volume: Volume, top: u32) -> Usage {
  // There are no loops, so going up from any node ends at the root or at an orphan.
  totals = volume.totals
  if top == root.node and totals.orphans == 0 {
    blocks = volume.disk.used_count()
    return Usage { folders: totals.folders, files: totals.files, bytes: totals.file_bytes, blocks }
  }

  var usage = Usage {}, seen = Seen { node_count: volume.nodes.size }
  var queue = List<u32>(), next = 0, fetched = 0
  queue.reserve(4 * lookahead)
  queue.push(top)
  while next < queue.size {
    while fetched < min(queue.size, next + lookahead) {
      volume.prefetch_contents(queue[fetched])
      fetched += 1
    }

    if queue.get(next + lookahead / 2) is some(soon) { volume.graph.children(soon).prefetch(0) }
    id = queue[next]
    next += 1

    // A node with one name can only be reached once, so only the shared ones are remembered.
    node = volume.nodes[id]
    if id == gap or (node.links > 1 and not seen.add(id)) { continue }

    usage.blocks += node.chain.block_count()
    if node.is_folder() {
      usage.folders += 1
      for child in volume.graph.children(id) { queue.push(child) }
    } else {
      usage.files += 1
      usage.bytes += node.chain.size
    }
  }

  usage
}
