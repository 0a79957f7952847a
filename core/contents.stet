// What's inside a folder, and which of those things hold another. Each is visited once, however
// many ways lead to it, and nothing outside the folder is visited at all.

import ./children { gap }
import ./index { Place }
import ./problem { Problem }
import ./volume { Volume }

// Returns a thing and all that's inside it, with each folder before all that it holds.
pub fn list(volume: Volume, top: u32) -> List<u32> {
  var found = Set<u32>(), next = 0
  found.add(top)
  while next < found.size {
    for child in volume.graph.children(found.key_at(next)) {
      if child != gap { found.add(child) }
    }

    next += 1
  }

  var ids = found.into_list()
  ids.sort_by_int(id => volume.graph.turn(id))
  ids
}

// Returns what's at or inside `folder`, and is `thing` or has it inside.
pub fn holders(volume: Volume, thing: Place, folder: Place) -> Set<u32> {
  if not folder.is_folder() { fail Problem.not_a_folder }
  volume.confirm(folder)

  var found = Set<u32>()
  for id in reverse list(volume, folder.node) {
    if id == thing.node or volume.graph.children(id).any(child => found.has(child)) {
      found.add(id)
    }
  }

  found
}
