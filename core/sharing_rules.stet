// What it means for a thing to be shared, and why counting names finds that out.

part of sharing

pub spec fn is_shared(volume: Volume, link: Link, id: u32) -> Bool {
  is_inside(volume.graph.links, id, link.child) and is_reached_without(volume, link, id)
}

pub spec fn is_own(volume: Volume, link: Link, id: u32) -> Bool {
  is_inside(volume.graph.links, id, link.child) and not is_reached_without(volume, link, id)
}

// Whether the other links lead to a thing, from the root or from something that only a handle
// keeps.
pub spec fn is_reached_without(volume: Volume, link: Link, id: u32) -> Bool {
  opaque
  any start: u32 {
    is_start(volume, start) and is_inside(links_without(volume, link), id, start)
  }
}

pub spec fn is_start(volume: Volume, id: u32) -> Bool {
  volume.is_live(id) and (id == root.node or volume.nodes[id].links == 0)
}

pub spec fn links_without(volume: Volume, link: Link) -> Links {
  all = volume.graph.links
  if not volume.has_link_at(link) { return all }
  all.with_item_at(link.parent, all[link.parent].with_item_at(link.position, gap))
}

pub spec fn is_report_of(report: Sharing, volume: Volume, link: Link) -> Bool {
  every measure: Measure {
    report.own.amount(measure) == total_where(volume, measure, id => is_own(volume, link, id))
      and report.shared.amount(measure)
        == total_where(volume, measure, id => is_shared(volume, link, id))
  }
}

// Whether the two parts make the size report of `top`.
pub spec fn adds_up(report: Sharing, volume: Volume, top: u32) -> Bool {
  every measure: Measure {
    report.own.amount(measure) + report.shared.amount(measure) == total_inside(volume, top, measure)
  }
}

pub spec fn Split.is_split_of(self, volume: Volume, link: Link) -> Bool {
  are_distinct(@own)
    and are_distinct(@shared)
    and (every id: u32 { @own.has(id) == is_own(volume, link, id) })
    and (every id: u32 { @shared.has(id) == is_shared(volume, link, id) })
    and every id: u32 {
      if @own.has(id) or @shared.has(id) { volume.is_live(id) }
    }
}

pub proof fn lacks_one_link(volume: Volume, link: Link, parent: u32, child: u32) {
  require volume.has_link_at(link), child != gap
  claim times_held(links_without(volume, link), parent, child)
    == times_held(volume.graph.links, parent, child)
      - Int(parent == link.parent and child == link.child)
  claim if has_link(links_without(volume, link), parent, child) {
    has_link(volume.graph.links, parent, child)
  }

  claim parent == link.parent and child == link.child
    or has_link(links_without(volume, link), parent, child)
      == has_link(volume.graph.links, parent, child)
}

pub proof fn is_reached_by_a_parent(volume: Volume, link: Link, id: u32) {
  claim is_reached_without(volume, link, id)
    == (is_start(volume, id) or any parent: u32 {
      has_link(links_without(volume, link), parent, id) and is_reached_without(volume, link, parent)
    })

  rest = links_without(volume, link)
  prove every start: u32 {
    is_inside(rest, id, start)
      == (id == start or any parent: u32 {
        has_link(rest, parent, id) and is_inside(rest, parent, start)
      })
  } by {
    links.has_a_parent_inside(rest, id, start)
  }
}

// There are no loops, so going up from anything ends at a start. From outside, that never uses the
// link.
pub proof fn outside_is_reached(volume: Volume, link: Link, id: u32) {
  require volume.is_sound(), volume.has_link_at(link), volume.is_live(id)
  require not is_inside(volume.graph.links, id, link.child)
  decreases volume.graph.turn_of(id)
  claim is_reached_without(volume, link, id)

  all = volume.graph.links
  graph.parents_come_first(volume.graph)
  links.has_a_parent_inside(all, id, link.child)
  is_reached_by_a_parent(volume, link, id)
  prove every parent: u32 {
    if has_link(all, parent, id) { is_reached_without(volume, link, id) }
  } by {
    outside_is_reached(volume, link, parent)
  }
}

// Under the link's end, a thing is its own exactly when all of its parents are.
proof fn counting_finds_own(volume: Volume, link: Link, tops: [u32], own: [u32], id: u32) {
  require volume.is_sound(), volume.has_link_at(link)
  require are_distinct(own), counting.is_counted_off(volume, tops, own)
  require every top: u32 {
    tops.has(top) == (top == link.child and top != root.node and volume.nodes[top].links == 1)
  }

  decreases volume.graph.turn_of(id)
  claim own.has(id) == is_own(volume, link, id)

  (all, rest) = (volume.graph.links, links_without(volume, link))
  graph.parents_come_first(volume.graph)
  links_are_live(volume)
  links.has_a_parent_inside(all, id, link.child)
  counting.is_found_with_its_parents(volume, tops, own, id)
  is_reached_by_a_parent(volume, link, id)
  if volume.is_live(id) { links.names_are_links(all, id) }
  prove every parent: u32 {
    if has_link(all, parent, id) {
      own.has(parent) == is_own(volume, link, parent)
        and own.has(parent) != is_reached_without(volume, link, parent)
    }
  } by {
    counting_finds_own(volume, link, tops, own, parent)
    if not is_inside(all, parent, link.child) { outside_is_reached(volume, link, parent) }
  }

  if id == link.child {
    prove volume.nodes[id].links == name_count(rest, id) + 1
    links.names_are_links(rest, id)
    prove every parent: u32 {
      if has_link(all, parent, id) { not own.has(parent) }
    } by {
      has_no_loops(volume, parent, id)
    }
  }

  prove every parent: u32 {
    if id == link.child {
      has_link(all, parent, id) or not has_link(rest, parent, id)
    } else {
      has_link(rest, parent, id) == has_link(all, parent, id)
    }
  }
}

// Whether just what was a link's own has been freed since `before`.
pub spec fn has_freed_own(volume: Volume, before: Volume, link: Link) -> Bool {
  every id: u32 {
    volume.is_live(id) == (before.is_live(id) and not is_own(before, link, id))
  }
}

// Whether a link has been removed, while handles hold none of its own, and all that they alone
// kept.
pub spec fn is_unlinked(volume: Volume, before: Volume, link: Link) -> Bool {
  volume.is_sound()
    and before.is_sound()
    and before.has_link_at(link)
    and volume.has_one_less_link(link.parent, link.child, before)
    and every id: u32 {
      (before.is_live(id) or not volume.is_live(id))
        and (volume.hold_count(id) == 0 or not is_own(before, link, id))
        and (volume.is_live(id) or not is_start(before, id))
    }
}

pub proof fn unlinking_frees_own(volume: Volume, before: Volume, link: Link) {
  claim if is_unlinked(volume, before, link) { has_freed_own(volume, before, link) }

  prove every id: u32 {
    if is_unlinked(volume, before, link) and before.is_live(id) {
      volume.is_live(id) != is_own(before, link, id)
    }
  } by {
    is_kept_if_reached(volume, before, link, id)
    if not is_inside(before.graph.links, id, link.child) { outside_is_reached(before, link, id) }
  }
}

proof fn is_kept_if_reached(volume: Volume, before: Volume, link: Link, id: u32) {
  require is_unlinked(volume, before, link), before.is_live(id)
  decreases before.graph.turn_of(id)
  claim volume.is_live(id) == is_reached_without(before, link, id)

  graph.parents_come_first(before.graph)
  links_are_live(before)
  links_are_live(volume)
  links.names_are_links(volume.graph.links, id)
  is_reached_by_a_parent(before, link, id)
  if not is_inside(before.graph.links, id, link.child) { outside_is_reached(before, link, id) }
  prove every parent: u32 {
    has_link(volume.graph.links, parent, id)
      == (has_link(links_without(before, link), parent, id)
        and is_reached_without(before, link, parent))
  } by {
    lacks_one_link(before, link, parent, id)
    if has_link(before.graph.links, parent, id) { is_kept_if_reached(volume, before, link, parent) }
    prove if volume.is_live(parent) {
      volume.times_linked(parent, id) == times_held(links_without(before, link), parent, id)
    }
  }
}
