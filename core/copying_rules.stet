// What making a name private should do to the links, and why nothing under it is then shared.

part of copying

pub spec fn shared_blocks(volume: Volume, link: Link) -> Int {
  total_where(volume, :blocks, id => is_shared(volume, link, id))
}

pub spec fn shares_nothing(volume: Volume, link: Link) -> Bool {
  volume.has_link_at(link) and every id: u32 { not is_shared(volume, link, id) }
}

// Whether just the shared things have been copied, in the room that they take, and the same name
// now shares nothing.
pub spec fn is_made_private(volume: Volume, before: Volume, link: Link) -> Bool {
  volume.disk.used() == before.disk.used() + shared_blocks(before, link)
    and any copies: Map<u32, u32> {
      is_copy_of(volume, before, link, copies) and shares_nothing(volume, new_link(link, copies))
    }
}

spec fn new_link(link: Link, copies: Map<u32, u32>) -> Link {
  Link { ..link, child: stand_in(copies, link.child) }
}

spec fn is_copy_of(volume: Volume, before: Volume, link: Link, copies: Map<u32, u32>) -> Bool {
  (every id: u32 { copies.has(id) == is_shared(before, link, id) })
    and has_duplicates(volume, before, copies)
    and has_links_inside(volume, before, link, copies)
    and keeps_other_links(volume, before, link, copies)
}

// Whether each original has a new thing of its own that's like it, and nothing else is new or gone.
spec fn has_duplicates(volume: Volume, before: Volume, copies: Map<u32, u32>) -> Bool {
  volume.keeps_nodes(before)
    and (every id: u32 {
      if copies.get(id) is some(made) { volume.is_new_like(made, id, before) }
    })
    and (every a: u32 {
      every b: u32 {
        a == b or not copies.has(a) or copies.get(a) != copies.get(b)
      }
    })
    and every id: u32 {
      if volume.is_live(id) { before.is_live(id) or is_a_copy(copies, id) }
    }
}

spec fn is_a_copy(copies: Map<u32, u32>, id: u32) -> Bool {
  any original: u32 { copies.get(original) == some(id) }
}

// Whether all that's under the name is linked as it was, with copies in place of their originals.
spec fn has_links_inside(
  volume: Volume,
  before: Volume,
  link: Link,
  copies: Map<u32, u32>,
) -> Bool {
  every id: u32 {
    if is_inside(before.graph.links, id, link.child) {
      is_redirected(volume.graph.row(stand_in(copies, id)), before.graph.row(id), copies)
    }
  }
}

// Whether the name itself is the only link that has changed, outside of its own folders.
spec fn keeps_other_links(
  volume: Volume,
  before: Volume,
  link: Link,
  copies: Map<u32, u32>,
) -> Bool {
  link.position < before.graph.row(link.parent).size
    and volume.graph.row(link.parent)
      == before.graph.row(link.parent).with_item_at(link.position, stand_in(copies, link.child))
    and every id: u32 {
      if before.is_live(id) and id != link.parent and not is_own(before, link, id) {
        volume.graph.row(id) == before.graph.row(id)
      }
    }
}

// The rest is only for the proofs.

spec fn is_private(before: Volume, link: Link, copies: Map<u32, u32>, id: u32) -> Bool {
  is_own(before, link, id) or is_a_copy(copies, id)
}

// Whether the duplicates hold just what their originals do, and no other link has changed.
spec fn has_plain_duplicates(volume: Volume, before: Volume, copies: Map<u32, u32>) -> Bool {
  has_duplicates(volume, before, copies)
    and volume.can_stand_in(copies)
    and (every id: u32 {
      if before.is_live(id) { volume.graph.row(id) == before.graph.row(id) }
    })
    and every id: u32 {
      if copies.get(id) is some(made) { volume.graph.row(made) == before.graph.row(id) }
    }
}

spec fn has_redirected(volume: Volume, before: Volume, ids: [u32], copies: Map<u32, u32>) -> Bool {
  every id: u32 {
    if ids.has(id) {
      is_redirected(volume.graph.row(id), before.graph.row(id), copies)
    } else {
      volume.graph.row(id) == before.graph.row(id)
    }
  }
}

proof fn one_more_duplicate(
  volume: Volume,
  earlier: Volume,
  before: Volume,
  copies: Map<u32, u32>,
  fewer: Map<u32, u32>,
  original: u32,
  made: u32,
) {
  require volume.is_counted([]),
    earlier.is_counted([]),
    has_plain_duplicates(earlier, before, fewer)
  require before.is_live(original), not fewer.has(original)
  require volume.has_duplicated(original, made, earlier.graph.row(original).size, earlier)
  require every id: u32 {
    copies.get(id) == if id == original { some(made) } else { fewer.get(id) }
  }

  claim has_plain_duplicates(volume, before, copies)

  prove copies.get(original) == some(made)
  prove every id: u32 {
    if is_a_copy(fewer, id) { is_a_copy(copies, id) }
  }
}

// The name's own folders and the copies are the private side, and the folder that has the name
// isn't.
proof fn lists_the_private_side(
  volume: Volume,
  before: Volume,
  link: Link,
  copies: Map<u32, u32>,
  own: [u32],
) {
  require before.is_sound(), before.has_link_at(link), has_duplicates(volume, before, copies)
  require every id: u32 { own.has(id) == is_own(before, link, id) }
  claim every id: u32 {
    (own + copies.values()).has(id) == is_private(before, link, copies, id)
  }

  claim before.is_live(link.parent) and not is_private(before, link, copies, link.parent)

  has_no_loops(before, link.parent, link.child)
}

proof fn is_private_already(volume: Volume, link: Link) {
  require volume.is_sound(), shares_nothing(volume, link)
  claim is_copy_of(volume, volume, link, Map()) and new_link(link, Map()) == link
}

// Each copy has a name, and each original keeps one.
proof fn copy_is_sound(volume: Volume, before: Volume, link: Link, copies: Map<u32, u32>) {
  require before.is_sound(), before.has_link_at(link)
  require volume.is_counted([]), is_copy_of(volume, before, link, copies)
  claim volume.is_sound()

  links_are_live(volume)
  prove every id: u32 {
    if is_private(before, link, copies, id) { volume.is_live(id) and volume.nodes[id].links > 0 }
  } by {
    private_has_a_name(volume, before, link, copies, id)
  }

  prove every id: u32 {
    if before.is_live(id) and not is_own(before, link, id) and not is_start(before, id) {
      volume.nodes[id].links > 0
    }
  } by {
    if not is_inside(before.graph.links, id, link.child) {
      sharing.outside_is_reached(before, link, id)
    }

    sharing.is_reached_by_a_parent(before, link, id)
    prove every parent: u32 {
      if has_link(links_without(before, link), parent, id)
          and is_reached_without(before, link, parent) {
        has_link(volume.graph.links, parent, id)
      }
    } by {
      links_are_live(before)
      outside_keeps_links(volume, before, link, copies, parent)
      sharing.lacks_one_link(volume, new_link(link, copies), parent, id)
    }
  }
}

proof fn private_has_a_name(
  volume: Volume,
  before: Volume,
  link: Link,
  copies: Map<u32, u32>,
  id: u32,
) {
  require before.is_sound(), before.has_link_at(link)
  require volume.is_counted([]), is_copy_of(volume, before, link, copies)
  require is_private(before, link, copies, id)
  claim volume.is_live(id) and volume.nodes[id].links > 0

  links_are_live(volume)
  prove every original: u32 {
    if is_inside(before.graph.links, original, link.child) and stand_in(copies, original) == id {
      volume.is_live(id) and volume.nodes[id].links > 0
    }
  } by {
    links.has_a_parent_inside(before.graph.links, original, link.child)
    prove every parent: u32 {
      if has_link(before.graph.links, parent, original)
          and is_inside(before.graph.links, parent, link.child) {
        has_link(volume.graph.links, stand_in(copies, parent), id)
      }
    }
  }
}

// Apart from the name, a folder that wasn't its own has the links that it had.
proof fn outside_keeps_links(
  volume: Volume,
  before: Volume,
  link: Link,
  copies: Map<u32, u32>,
  folder: u32,
) {
  require before.is_sound(), before.has_link_at(link), is_copy_of(volume, before, link, copies)
  require volume.is_counted([]), before.is_live(folder), not is_own(before, link, folder)
  claim volume.has_link_at(new_link(link, copies))
  claim every child: u32 {
    has_link(links_without(volume, new_link(link, copies)), folder, child)
      == has_link(links_without(before, link), folder, child)
  }
}

// Links from the private side stay there, and no link but the name leads to it.
proof fn copy_shares_nothing(volume: Volume, before: Volume, link: Link, copies: Map<u32, u32>) {
  require before.is_sound(), before.has_link_at(link)
  require volume.is_sound(), is_copy_of(volume, before, link, copies)
  claim shares_nothing(volume, new_link(link, copies))

  renewed = new_link(link, copies)
  prove every id: u32 { not is_shared(volume, renewed, id) } by {
    inside_is_private(volume, before, link, copies, id)
    prove every start: u32 {
      if is_start(volume, start) and is_inside(links_without(volume, renewed), id, start) {
        not is_private(before, link, copies, id)
      }
    } by {
      private_is_not_reached(volume, before, link, copies, id, start)
    }
  }
}

proof fn inside_is_private(
  volume: Volume,
  before: Volume,
  link: Link,
  copies: Map<u32, u32>,
  id: u32,
) {
  require before.is_sound(), before.has_link_at(link), is_copy_of(volume, before, link, copies)
  claim if is_inside(volume.graph.links, id, stand_in(copies, link.child)) {
    is_private(before, link, copies, id)
  }

  all = before.graph.links

  prove every original: u32 {
    every child: u32 {
      if is_inside(all, original, link.child)
          and has_link(volume.graph.links, stand_in(copies, original), child) {
        is_private(before, link, copies, child)
      }
    }
  } by {
    row = volume.graph.row(stand_in(copies, original))
    if row.find_where(each_id => each_id == child) is some(at) {
      was = before.graph.row(original)[at]
      links.has_a_parent_inside(all, was, link.child)
    }
  }

  links.is_passed_down(
    volume.graph.links,
    id,
    stand_in(copies, link.child),
    other => is_private(before, link, copies, other),
  )
}

proof fn private_is_not_reached(
  volume: Volume,
  before: Volume,
  link: Link,
  copies: Map<u32, u32>,
  id: u32,
  start: u32,
) {
  require before.is_sound(),
    before.has_link_at(link),
    volume.is_sound(),
    is_copy_of(volume, before, link, copies)
  require is_start(volume, start),
    is_inside(links_without(volume, new_link(link, copies)), id, start)
  claim not is_private(before, link, copies, id)

  rest = links_without(volume, new_link(link, copies))
  links_are_live(before)
  prove before.is_live(start) and is_reached_without(before, link, start) by {
    if is_private(before, link, copies, start) {
      private_has_a_name(volume, before, link, copies, start)
    }

    sharing.is_reached_by_a_parent(before, link, start)
    if not is_inside(before.graph.links, start, link.child) {
      sharing.outside_is_reached(before, link, start)
    }
  }

  prove every parent: u32 {
    every child: u32 {
      if before.is_live(parent)
          and is_reached_without(before, link, parent)
          and has_link(rest, parent, child) {
        before.is_live(child) and is_reached_without(before, link, child)
      }
    }
  } by {
    outside_keeps_links(volume, before, link, copies, parent)
    sharing.lacks_one_link(before, link, parent, child)
  }

  links.is_passed_down(
    rest,
    id,
    start,
    other => before.is_live(other) and is_reached_without(before, link, other),
  )
}
