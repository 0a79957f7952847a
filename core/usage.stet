// Size reports.

import ./children { gap }
import ./volume { Volume }

// All that a file or a folder holds, itself included. Each thing counts once, however many ways
// lead to it.
pub data Usage {
  folders: Size = 0,
  files: Size = 0,
  // The total length of the files.
  bytes: Size = 0,
  // The blocks that the files and the folders take on the disk.
  blocks: Size = 0,
}

pub fn measure(volume: Volume, top: u32) -> Usage {
  var usage = Usage {}, waiting: List<u32> = [top], seen = Set<u32>()
  while waiting.pop() is some(id) {
    node = volume.nodes[id]

    // A node with one name can only be reached once, so only the shared ones are remembered.
    if node.links > 1 and not seen.add(id) { continue }

    usage.blocks += node.chain.block_count()
    if node.is_folder() {
      usage.folders += 1
      for child in volume.graph.children(id) {
        if child != gap { waiting.push(child) }
      }
    } else {
      usage.files += 1
      usage.bytes += node.chain.size
    }
  }

  usage
}
