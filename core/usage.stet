// Size reports.

part usage_rules

import ./children { gap }
import ./counting
import ./graph
import ./index { Place }
import ./links { Links, has_link, is_inside, name_count, times_held }
import ./order { are_distinct }
import ./seen { Seen }
import ./volume { Measure, Node, Volume, has_no_loops, links_are_live, root }

// How far ahead in the queue nodes are fetched. Their lists of children follow at half of that.
const lookahead = 32

// All that a file or a folder holds, itself included. Each thing counts once, however many ways
// lead to it.
pub data Usage {
  folders: Size = 0,
  files: Size = 0,
  // The total length of the files.
  bytes: Size = 0,
  // The blocks that the files and the folders take on the disk.
  blocks: Size = 0,
}

// Returns the report of just these nodes.
pub fn add_up(volume: Volume, ids: [u32]) -> Usage {
  proved require every id in ids { volume.is_live(id) }
  claim result.adds_up(volume, ids)

  var usage = Usage {}
  for at, id in ids {
    invariant usage.adds_up(volume, ids[..at])

    usage.count(volume.nodes[id])
  }

  usage
}

inline fn Usage.count(edit self, node: Node) {
  @blocks += node.chain.block_count()
  if node.is_folder() {
    @folders += 1
  } else {
    @files += 1
    @bytes += node.chain.size
  }
}

// This visits what `contents.find_all` does, but speed needs both shapes. A report keeps no list of
// what it has counted, so it only has to remember what has several names. On a walk that both could
// use, reports were 10 to 30% slower. And listing a few dozen things on a large disk took twice as
// long, since `Seen` had to clear its bits.
pub fn measure(volume: Volume, place: Place) -> Usage {
  proved require volume.is_sound()
  claim is_report_of(result, volume, place.node)

  volume.confirm(place)
  top = place.node
  if top == root.node { return measure_root(volume) }

  var usage = Usage {}, seen = Seen.new(volume.nodes.size)
  var queue = List<u32>(), next = 0, fetched = 0
  queue.reserve(4 * lookahead)
  queue.push(top)
  spec var counted: List<u32> = []
  proof search_starts(volume, top)
  while next < queue.size {
    invariant 0 <= next <= queue.size and is_queue_for(volume, top, counted, queue)
    invariant every id: u32 { counted.has(id) == (id != gap and queue[..next].has(id)) }
    invariant every id: u32 {
      seen.has(id) == (counted.has(id) and has_several_names(volume, id))
    }

    invariant usage.adds_up(volume, counted)

    while fetched < min(queue.size, next + lookahead) {
      volume.prefetch_contents(queue[fetched])
      fetched += 1
    }

    if queue.get(next + lookahead / 2) is some(soon) { volume.graph.children(soon).prefetch(0) }
    id = queue[next]
    next += 1

    // A node with one name can only be reached once, so only the others are remembered.
    node = volume.nodes[id]
    proof is_queued_once(volume, top, counted, queue, next - 1)
    if id == gap or (node.links > 1 and not seen.add(id)) { continue }

    proof search_goes_on(volume, top, counted, queue, id)
    spec counted += [id]
    usage.count(node)
    if node.is_folder() {
      spec earlier = queue
      for at, child in volume.graph.children(id) {
        invariant queue == earlier + volume.graph.links[id][..at]

        queue.push(child)
      }
    }
  }

  proof search_ends(volume, top, counted, queue)
  usage
}

// Takes what only handles keep away from the running totals.
fn measure_root(volume: Volume) -> Usage {
  proved require volume.is_sound()
  claim is_report_of(result, volume, root.node)

  ids = outside_the_root(volume)
  outside = add_up(volume, ids)
  proof adds_up_to_total(outside, volume, ids, id => is_outside(volume, id))
  proof totals_are_split(volume)
  Usage {
    folders: volume.totals.folders - outside.folders,
    files: volume.totals.files - outside.files,
    bytes: volume.totals.file_bytes - outside.bytes,
    blocks: volume.disk.used_count() - outside.blocks,
  }
}

// Returns what only handles keep, which is the orphans and all that only they hold.
fn outside_the_root(volume: Volume) -> List<u32> {
  proved require volume.is_sound()
  claim are_distinct(result) and every id: u32 { result.has(id) == is_outside(volume, id) }

  found = counting.with_all_they_keep(volume, volume.held_orphans.keys())
  prove every id: u32 { found.has(id) == is_outside(volume, id) } by {
    counting_finds_the_outside(volume, found, id)
  }

  found
}
