// What's inside a folder, and which of those things hold another. Each is visited once, however
// many ways lead to it, and nothing outside the folder is visited at all.

import ./children { gap }
import ./graph
import ./index { Place }
import ./links { has_link, is_inside }
import ./order { are_distinct }
import ./problem { Problem }
import ./volume { Volume, links_are_live }

// Returns a thing and all that's inside it, with each folder before all that it holds.
fn list(volume: Volume, top: u32) -> List<u32> {
  proved require volume.is_sound() and volume.is_live(top)
  claim is_list_of(result, volume, top)

  proof graph.parents_come_first(volume.graph)
  parents_first(volume, find_all(volume, top).into_list())
}

// Puts the folders in their order, and the files after them.
pub inline fn parents_first(volume: Volume, take ids: List<u32>) -> List<u32> {
  ids.sort_by_int(id => volume.graph.turn(id))
  ids
}

// Returns a thing and all that's inside it, breadth first. `usage.measure` has a walk of its own,
// and says why. This one's Set is its queue and its answer too.
pub fn find_all(volume: Volume, top: u32) -> Set<u32> {
  proved require volume.is_sound() and volume.is_live(top)
  claim every id: u32 { result.has(id) == is_inside(volume.graph.links, id, top) }
  claim every id in result { volume.is_live(id) }

  spec all = volume.graph.links
  var found = Set<u32>(), next = 0
  found.add(top)
  proof links.is_inside_itself(all, top)
  proof links_are_live(volume)
  while next < found.size {
    invariant 0 <= next <= found.size and found.has(top)
    invariant every id in found { volume.is_live(id) and is_inside(all, id, top) }
    invariant every i in 0..next {
      every child: u32 {
        if has_link(all, found.key_at(i), child) { found.has(child) }
      }
    }

    parent = found.key_at(next)
    spec earlier = found
    for at, child in volume.graph.children(parent) {
      invariant found.size >= earlier.size
        and every i in 0..earlier.size { found.key_at(i) == earlier.key_at(i) }
      invariant every id: u32 {
        found.has(id) == (earlier.has(id) or (id != gap and all[parent][..at].has(id)))
      }

      if child != gap { found.add(child) }
    }

    prove every id: u32 {
      if has_link(all, parent, id) { is_inside(all, id, top) }
    } by {
      links.has_a_parent_inside(all, id, top)
    }

    next += 1
  }

  prove every id: u32 {
    if is_inside(all, id, top) { found.has(id) }
  } by {
    links.is_passed_down(all, id, top, other => found.has(other))
  }

  found
}

// Returns what's at or inside `folder`, and is `thing` or has it inside.
pub fn holders(volume: Volume, thing: Place, folder: Place) -> Set<u32> {
  proved require volume.is_sound()
  claim succeeds == folder.is_folder()
  claim if succeeds {
    every id: u32 {
      result.has(id)
        == (is_inside(volume.graph.links, id, folder.node)
          and is_inside(volume.graph.links, thing.node, id))
    }
  }

  if not folder.is_folder() { fail Problem.not_a_folder }
  volume.confirm(folder)

  spec all = volume.graph.links
  ids = list(volume, folder.node)
  var found = Set<u32>()
  for at, id in reverse ids {
    invariant every other: u32 {
      found.has(other) == (ids[at..].has(other) and is_inside(all, thing.node, other))
    }

    proof links.is_inside_a_child(all, thing.node, id)
    prove every child: u32 {
      if has_link(all, id, child) { ids[at + 1..].has(child) }
    } by {
      links.has_a_parent_inside(all, child, folder.node)
    }

    if id == thing.node or volume.graph.children(id).any(child => found.has(child)) {
      found.add(id)
    }
  }

  found
}

// Whether `ids` has each thing at or inside `top` once, and none after a thing that it holds.
spec fn is_list_of(ids: [u32], volume: Volume, top: u32) -> Bool {
  are_distinct(ids)
    and (every id: u32 { ids.has(id) == is_inside(volume.graph.links, id, top) })
    and (every id in ids { volume.is_live(id) })
    and every j in 0..ids.size {
      every i in 0..=j { not has_link(volume.graph.links, ids[j], ids[i]) }
    }
}
