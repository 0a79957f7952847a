// Which of the things under a name are its own, and which are shared.
//
// If a name is the only one that a thing has, then that thing and all that only it holds are the
// name's own. The rest of what's under a name is shared.

part sharing_rules

import ./children { gap }
import ./contents
import ./counting
import ./graph
import ./links { Links, has_link, is_inside, name_count, times_held }
import ./order { are_distinct }
import ./usage { Usage, total_inside, total_where }
import ./volume { Link, Measure, Volume, has_no_loops, links_are_live, root }

// A name's size report, in two parts that add up to it.
pub data Sharing {
  // What can only be reached by using the name.
  own: Usage,
  // What can also be reached without it, from the root or from a folder that only a handle keeps.
  shared: Usage,
}

// The ids of the things at or under a name.
pub data Split { own: List<u32>, shared: List<u32> }

pub fn split(volume: Volume, link: Link) -> Split {
  proved require volume.is_sound() and volume.has_link_at(link)
  claim result.is_split_of(volume, link)

  own = find_own(volume, link)
  Split { own, shared: without(contents.find_all(volume, link.child), own) }
}

// Returns the rest of a set's ids, in its order. Striking them out takes just one lookup for each.
fn without(all: Set<u32>, unwanted: [u32]) -> List<u32> {
  proved require not all.has(gap)
  claim are_distinct(result)
  claim every id: u32 { result.has(id) == (all.has(id) and not unwanted.has(id)) }

  var rest = all.keys()
  for at, id in unwanted {
    invariant rest.size == all.size and every i in 0..rest.size {
      rest[i] == if unwanted[..at].has(all.key_at(i)) { gap } else { all.key_at(i) }
    }

    if all.position(id) is some(position) { rest[position] = gap }
  }

  rest.retain(id => id != gap)
  rest
}

fn find_own(volume: Volume, link: Link) -> List<u32> {
  proved require volume.is_sound() and volume.has_link_at(link)
  claim are_distinct(result) and every id: u32 { result.has(id) == is_own(volume, link, id) }

  proof graph.parents_come_first(volume.graph)

  // The root can be reached without any name.
  var tops = List<u32>()
  if link.child != root.node and volume.nodes[link.child].links == 1 { tops.push(link.child) }
  spec starts = tops
  own = counting.with_all_they_keep(volume, tops)
  prove every id: u32 { own.has(id) == is_own(volume, link, id) } by {
    counting_finds_own(volume, link, starts, own, id)
  }

  own
}

pub fn measure(volume: Volume, link: Link) -> Sharing {
  proved require volume.is_sound() and volume.has_link_at(link)
  claim is_report_of(result, volume, link) and adds_up(result, volume, link.child)

  parts = split(volume, link)
  (own, shared) = (usage.add_up(volume, parts.own), usage.add_up(volume, parts.shared))
  proof usage.adds_up_to_total(own, volume, parts.own, id => is_own(volume, link, id))
  proof usage.adds_up_to_total(shared, volume, parts.shared, id => is_shared(volume, link, id))
  Sharing { own, shared }
}
