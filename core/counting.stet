// Finds what would go if some things did, by counting off names.
//
// There are no loops, so a thing is held only by what has been found exactly when each of its names
// is in a folder that has been found. Nothing else is entered, so the rest of the disk costs
// nothing.

import ./children { gap }
import ./graph
import ./links { has_link, times_held }
import ./order { are_distinct }
import ./volume { Volume, links_are_live, root }

// Returns `tops`, and all that only they hold. The root is never among that, since it needs no
// name.
pub fn with_all_they_keep(volume: Volume, take tops: List<u32>) -> List<u32> {
  proved require volume.is_sound() and are_distinct(tops)
  proved require every id in tops { volume.is_live(id) and is_after_parents_of(volume, tops, id) }
  claim are_distinct(result) and is_counted_off(volume, old tops, result)

  spec starts = tops
  var found = tops, names_seen = Map<u32, Int>(), next = 0
  spec var passed: List<u32> = []
  proof links_are_live(volume)
  while next < found.size {
    invariant 0 <= next <= found.size and are_children_of(volume, found[..next], passed)
    invariant has_all_names_of(volume, starts, passed, found)
    invariant has_counted(volume, passed, names_seen)
    invariant every id in found { is_after_parents_of(volume, starts, id) }

    parent = found[next]
    spec (earlier, done) = (passed, found[..next + 1])
    proof no_name_is_passed_twice(volume, done)
    proof no_top_is_passed(volume, starts, parent)
    for at, child in volume.graph.children(parent) {
      invariant passed == earlier + volume.graph.links[parent][..at] and done.is_prefix_of(found)
      invariant has_all_names_of(volume, starts, passed, found)
      invariant has_counted(volume, passed, names_seen)
      invariant every id in found { is_after_parents_of(volume, starts, id) }

      spec passed += [child]
      if child == gap or child == root.node { continue }
      names = volume.nodes[child].links
      if names > 1 {
        edit seen = names_seen.get_or_insert(child, 0)
        seen += 1
        if seen < names { continue }
      }

      found.push(child)
    }

    next += 1
  }

  found
}

// Whether a thing comes later than every folder that holds one of the tops. If the tops do, then
// none is inside another.
pub spec fn is_after_parents_of(volume: Volume, tops: [u32], id: u32) -> Bool {
  every top in tops {
    every parent: u32 {
      if has_link(volume.graph.links, parent, top) {
        volume.graph.turn_of(parent) < volume.graph.turn_of(id)
      }
    }
  }
}

// Whether a thing is there just because it has a name.
pub spec fn is_kept_by_names(volume: Volume, id: u32) -> Bool {
  volume.is_live(id) and id != root.node and volume.nodes[id].links > 0
}

// Whether `found` has just the tops, and the things that it has all the names of.
pub spec fn is_counted_off(volume: Volume, tops: [u32], found: [u32]) -> Bool {
  every id: u32 {
    found.has(id)
      == (tops.has(id)
        or (is_kept_by_names(volume, id) and names_in(volume, found, id) == volume.nodes[id].links))
  }
}

// Apart from the tops, a thing is found exactly when all of its parents are.
pub proof fn is_found_with_its_parents(volume: Volume, tops: [u32], found: [u32], id: u32) {
  require volume.is_sound(), are_distinct(found), is_counted_off(volume, tops, found)
  claim found.has(id)
    == (tops.has(id)
      or (is_kept_by_names(volume, id) and every parent: u32 {
        if has_link(volume.graph.links, parent, id) { found.has(parent) }
      }))

  if volume.is_live(id) { links.hold_every_name(volume.graph.links, found, id) }
}

spec fn names_in(volume: Volume, folders: [u32], id: u32) -> Int {
  folders.sum(parent => times_held(volume.graph.links, parent, id))
}

// Whether `passed` has each thing as often as these folders hold it.
spec fn are_children_of(volume: Volume, folders: [u32], passed: [u32]) -> Bool {
  every id: u32 { passed.count_of(id) == names_in(volume, folders, id) }
}

// Whether just the tops, and the things that have been passed by all their names, are found.
spec fn has_all_names_of(volume: Volume, tops: [u32], passed: [u32], found: [u32]) -> Bool {
  are_distinct(found) and every id: u32 {
    found.has(id)
      == (tops.has(id)
        or (is_kept_by_names(volume, id) and passed.count_of(id) == volume.nodes[id].links))
  }
}

spec fn has_counted(volume: Volume, passed: [u32], counts: Map<u32, Int>) -> Bool {
  every id: u32 {
    if is_kept_by_names(volume, id) and volume.nodes[id].links > 1 {
      (counts.get(id) else 0) == passed.count_of(id)
    }
  }
}

proof fn no_name_is_passed_twice(volume: Volume, folders: [u32]) {
  require volume.is_sound(), are_distinct(folders)
  claim every id: u32 {
    if volume.is_live(id) { names_in(volume, folders, id) <= volume.nodes[id].links }
  } by {
    links.hold_every_name(volume.graph.links, folders, id)
  }
}

proof fn no_top_is_passed(volume: Volume, tops: [u32], parent: u32) {
  require volume.is_sound(), is_after_parents_of(volume, tops, parent)
  claim every child: u32 {
    if has_link(volume.graph.links, parent, child) {
      not tops.has(child) and is_after_parents_of(volume, tops, child)
    }
  }

  graph.parents_come_first(volume.graph)
}
