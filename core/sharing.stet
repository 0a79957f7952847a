// Which of the things under a name are its own, and which are shared.
//
// There are no loops, so a thing is a name's own exactly when each of its names is that one, or is
// in one of that name's own folders. Counting those takes no look at the rest of the disk.

part sharing_rules

import ./children { gap }
import ./contents
import ./graph
import ./links { Links, has_link, is_inside, name_count, times_held }
import ./order { are_distinct }
import ./usage { Usage, total_inside, total_where }
import ./volume { Link, Measure, Volume, has_no_loops, links_are_live, root }

// A name's size report, in two parts that add up to it.
pub data Sharing {
  // What can only be reached by using the name.
  own: Usage,
  // What can also be reached without it, from the root or from a folder that only a handle keeps.
  shared: Usage,
}

// The ids of the things at or under a name.
pub data Split { own: List<u32> = [], shared: List<u32> = [] }

pub fn split(volume: Volume, link: Link) -> Split {
  proved require volume.is_sound() and volume.has_link_at(link)
  claim result.is_split_of(volume, link)

  spec all = volume.graph.links
  proof links_are_live(volume)
  ids = contents.list(volume, link.child)
  var parts = Split {}, own_names = Map<u32, Int>()
  own_names[link.child] = 1
  for at, id in ids {
    invariant parts.has_placed(ids[..at], volume, link)
    invariant every other: u32 {
      (own_names.get(other) else 0)
        == Int(other == link.child) + parts.own.sum(parent => times_held(all, parent, other))
    }

    proof counting_finds_own(volume, link, ids, at, parts.own)

    // The root can be reached without any name.
    if id != root.node and own_names.get(id) == Int(volume.nodes[id].links) {
      parts.own.push(id)
      count_each(edit own_names, volume.graph.children(id))
    } else {
      parts.shared.push(id)
    }
  }

  parts
}

fn count_each(edit counts: Map<u32, Int>, ids: [u32]) {
  claim every id: u32 {
    (counts.get(id) else 0) == ((old counts).get(id) else 0) + ids.count_of(id)
  }

  for id in ids { counts.get_or_insert(id, 0) += 1 }
}

pub fn measure(volume: Volume, link: Link) -> Sharing {
  proved require volume.is_sound() and volume.has_link_at(link)
  claim is_report_of(result, volume, link) and adds_up(result, volume, link.child)

  parts = split(volume, link)
  (own, shared) = (usage.add_up(volume, parts.own), usage.add_up(volume, parts.shared))
  proof usage.adds_up_to_total(own, volume, parts.own, id => is_own(volume, link, id))
  proof usage.adds_up_to_total(shared, volume, parts.shared, id => is_shared(volume, link, id))
  Sharing { own, shared }
}
