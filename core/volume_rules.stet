// The terms that the volume's claims are written in.

part of volume

// Whether an id is of a file or a folder that hasn't been freed.
pub spec fn Volume.is_live(self, id: u32) -> Bool { id < @nodes.size and @nodes[id].is_live }

pub spec fn Volume.hold_count(self, id: u32) -> Int {
  if id < @holds.size { @holds[id] } else { 0 }
}

spec fn Volume.is_used(self, id: u32) -> Bool {
  id == root.node or (id < @nodes.size and @nodes[id].links > 0) or @hold_count(id) > 0
}

pub spec fn Volume.has_place(self, place: Place) -> Bool {
  @is_live(place.node) and @nodes[place.node].key == place.key
}

// How many names a folder has for one thing.
pub spec fn Volume.times_linked(self, parent: u32, child: u32) -> Int {
  if parent < @graph.links.size and child != gap { @graph.links[parent].count_of(child) } else { 0 }
}

pub spec fn Volume.has_link_at(self, link: Link) -> Bool {
  link.child != gap
    and link.parent < @graph.links.size
    and link.position < @graph.links[link.parent].size
    and @graph.links[link.parent][link.position] == link.child
}

// Whether a link to `place` from `parent` would put a folder inside itself.
pub spec fn Volume.would_loop(self, place: Place, parent: Place) -> Bool {
  place.is_folder() and parent.is_folder() and is_inside(@graph.links, parent.node, place.node)
}

// Whether `parent` is a folder that doesn't have this name.
pub spec fn Volume.is_new_name(self, parent: Place, name: Name) -> Bool {
  parent.is_folder() and @index.find(parent.key, name) is none
}

// Whether there's no reason to refuse a link. Its record is five bytes longer than its name.
pub spec fn Volume.can_link(self, place: Place, parent: Place, name: Name) -> Bool {
  @is_new_name(parent, name)
    and not @would_loop(place, parent)
    and name.bytes.size + 5 <= disk.block_size * (@disk.capacity() - @disk.used())
}

// What holds between calls. Every count is right, and just the nodes that are used are live.
pub spec fn Volume.is_sound(self) -> Bool {
  opaque

  claim if result {
    every id: u32 {
      if @hold_count(id) > 0 { @is_live(id) }
    }
  }

  @is_counted([]) and @is_live(root.node) and @uses_all_but([])
}

// Whether every count is right, given that the links to `dropped` are gone but are still counted.
pub spec fn Volume.is_counted(self, dropped: [u32]) -> Bool {
  @has_right_ids()
    and @has_right_links(dropped)
    and @has_right_totals(0)
    and @has_right_folders()
    and @has_right_held_orphans()
}

spec fn Volume.has_right_folders(self) -> Bool {
  every id: u32 {
    @graph.has_folder(id) == (@is_live(id) and @nodes[id].is_folder())
  }
}

// Whether just the freed nodes' ids are vacant, and nothing refers to those.
spec fn Volume.has_right_ids(self) -> Bool {
  @nodes.size > 0
    and not @is_live(gap)
    and order.are_distinct(@vacant)
    and (every id in @vacant { root.node < id < @nodes.size })
    and (every id: u32 {
      id == gap or id >= @nodes.size or @is_live(id) != @vacant.has(id)
    })
    and every id: u32 {
      @is_live(id)
        or (@hold_count(id) == 0
          and not @graph.has_folder(id)
          and (id >= @nodes.size or @nodes[id].links == 0))
    }
}

spec fn Volume.has_right_links(self, dropped: [u32]) -> Bool {
  @graph.is_sound() and @graph.links.size == @nodes.size and every id: u32 {
    if 0 < id < @nodes.size {
      @nodes[id].links == name_count(@graph.links, id) + dropped.count_of(id)
    }
  }
}

// Whether the totals add up the live nodes, and the disk has just `new_blocks` in use besides
// theirs.
spec fn Volume.has_right_totals(self, new_blocks: Int) -> Bool {
  @totals.adds_up(@nodes) and @disk.used() == @nodes.sum(node => node.share(:blocks)) + new_blocks
}

// Whether the set has just the orphans that a route holds.
spec fn Volume.has_right_held_orphans(self) -> Bool {
  every id: u32 {
    @held_orphans.has(id)
      == (@hold_count(id) > 0 and id != root.node and id < @nodes.size and @nodes[id].links == 0)
  }
}

spec fn Totals.adds_up(self, nodes: [Node]) -> Bool {
  @folders == nodes.sum(node => node.share(:folders))
    and @files == nodes.sum(node => node.share(:files))
    and @file_bytes == nodes.sum(node => node.share(:bytes))
}

pub spec type Measure = folders | files | bytes | blocks

// What a node adds to one of a size report's numbers.
pub spec fn Node.share(self, measure: Measure) -> Int {
  if not @is_live { return 0 }
  match measure {
    :folders => Int(@is_folder())
    :files => Int(not @is_folder())
    :bytes => if @is_folder() { 0 } else { @chain.size }
    :blocks => @chain.blocks()
  }
}

spec fn Volume.uses_all_but(self, ids: [u32]) -> Bool {
  every id: u32 {
    if @is_live(id) { @is_used(id) or ids.has(id) }
  }
}

spec fn Volume.has_left_to_free(self, unused: [u32]) -> Bool {
  @is_live(root.node)
    and @uses_all_but(unused)
    and order.are_distinct(unused)
    and every id in unused { @is_live(id) and not @is_used(id) }
}

pub spec fn Volume.has_no_holds(self) -> Bool { @holds.size == 0 }

pub spec fn Volume.has_same_holds(self, before: Volume) -> Bool { @holds == before.holds }

pub spec fn Volume.frees_nothing(self, before: Volume) -> Bool {
  @has_same_holds(before) and every id: u32 {
    if before.is_live(id) { @is_live(id) }
  }
}

// Whether no folder has lost a link, unless it has been freed.
pub spec fn Volume.keeps_links(self, before: Volume) -> Bool {
  every folder: u32 {
    every id: u32 {
      if @is_live(folder) { @times_linked(folder, id) >= before.times_linked(folder, id) }
    }
  }
}

// The length of a file, or 0 for any other id.
spec fn Volume.length_of(self, id: u32) -> Int {
  if id < @nodes.size { @nodes[id].share(:bytes) } else { 0 }
}

pub spec fn Volume.keeps_lengths(self, before: Volume) -> Bool {
  every id: u32 {
    if @is_live(id) { @length_of(id) == before.length_of(id) }
  }
}

// Whether one file now has this length, and every other is as long as it was.
pub spec fn Volume.has_resized(self, file: u32, length: Int, before: Volume) -> Bool {
  every id: u32 {
    @length_of(id) == if id == file { length } else { before.length_of(id) }
  }
}

// Whether a file has grown just enough to have `count` bytes at `offset`.
pub spec fn Volume.has_extended(self, file: u32, offset: Int, count: Int, before: Volume) -> Bool {
  end = if count > 0 { offset + count } else { 0 }
  @has_resized(file, max(before.length_of(file), end), before)
}

// Whether the file that had this name, or else a new one in that folder, now has this length.
pub spec fn Volume.has_written(
  self,
  parent: Place,
  name: Name,
  length: Int,
  before: Volume,
) -> Bool {
  if before.index.find(parent.key, name) is some(entry) {
    @has_resized(entry.place.node, length, before)
  } else {
    any file: u32 {
      not before.is_live(file)
        and @has_one_more_link(parent.node, file, before)
        and @has_resized(file, length, before)
    }
  }
}

// Whether nothing is new, and what's left has the length or the links that it had.
pub spec fn Volume.only_frees(self, before: Volume) -> Bool {
  @graph.links.size == before.graph.links.size and every id: u32 {
    if @is_live(id) {
      before.is_live(id)
        and @length_of(id) == before.length_of(id)
        and (id >= @graph.links.size or @graph.links[id] == before.graph.links[id])
    }
  }
}

// Whether `id` is new and has no names, and the other nodes are as they were.
spec fn Volume.has_added(self, id: u32, before: Volume) -> Bool {
  not before.is_live(id)
    and @is_live(id)
    and @has_same_holds(before)
    and before.graph.links.is_prefix_of(@graph.links)
    and @nodes.size >= before.nodes.size
    and (before.vacant.size > 0 or id == before.nodes.size)
    and every other: u32 {
      if other != id {
        @is_live(other) == before.is_live(other)
          and (other >= before.nodes.size or identical(@nodes[other], before.nodes[other]))
      }
    }
}

// Whether nothing has been freed, and each thing has the chain and the key that it had.
pub spec fn Volume.keeps_nodes(self, before: Volume) -> Bool {
  @has_same_holds(before) and every id: u32 {
    if before.is_live(id) {
      @is_live(id)
        and @nodes[id].chain == before.nodes[id].chain
        and @nodes[id].key == before.nodes[id].key
    }
  }
}

// Whether nothing but the links and their counts has changed.
pub spec fn Volume.only_relinks(self, before: Volume) -> Bool {
  @keeps_nodes(before)
    and @graph.has_same_order(before.graph)
    and @disk.used() == before.disk.used()
    and every id: u32 { @is_live(id) == before.is_live(id) }
}

// Whether `made` is new, and is of the same kind and size as `original`.
pub spec fn Volume.is_new_like(self, made: u32, original: u32, before: Volume) -> Bool {
  before.is_live(original)
    and not before.is_live(made)
    and @is_live(made)
    and @nodes[made].is_folder() == before.nodes[original].is_folder()
    and @nodes[made].chain.size == before.nodes[original].chain.size
}

// Whether `made` is the one new node, and has the first `count` of the original's links.
pub spec fn Volume.has_duplicated(
  self,
  original: u32,
  made: u32,
  count: Int,
  before: Volume,
) -> Bool {
  @keeps_nodes(before)
    and @is_new_like(made, original, before)
    and @graph.keeps_order(before.graph)
    and @graph.agrees_with(original, made)
    and @disk.used() == before.disk.used() + before.nodes[original].share(:blocks)
    and 0 <= count <= before.graph.row(original).size
    and @graph.row(made) == before.graph.row(original)[..count]
    and every id: u32 {
      id == made or (@is_live(id) == before.is_live(id) and @graph.row(id) == before.graph.row(id))
    }
}

// Whether a link to any of the keys could lead to its value instead, and agree with the order.
pub spec fn Volume.can_stand_in(self, duplicates: Map<u32, u32>) -> Bool {
  every id: u32 {
    if duplicates.get(id) is some(made) {
      @is_live(id)
        and @is_live(made)
        and @graph.has_folder(made) == @graph.has_folder(id)
        and @graph.agrees_with(id, made)
    }
  }
}

pub spec fn stand_in(duplicates: Map<u32, u32>, id: u32) -> u32 { duplicates.get(id) else id }

// Whether a row is as another, with duplicates in place of their originals.
pub spec fn is_redirected(row: [u32], before: [u32], duplicates: Map<u32, u32>) -> Bool {
  row.size == before.size and every i in 0..row.size { row[i] == stand_in(duplicates, before[i]) }
}

// Whether a folder has `change` more names for a child, and nothing else about the nodes' use has
// changed.
spec fn Volume.has_relinked(self, parent: u32, child: u32, change: Int, before: Volume) -> Bool {
  @graph.has_same_order(before.graph)
    and @has_same_holds(before)
    and @nodes.size == before.nodes.size
    and (every id in 0..@nodes.size {
      @nodes[id].is_live == before.nodes[id].is_live
        and @nodes[id].share(:bytes) == before.nodes[id].share(:bytes)
        and @nodes[id].links == before.nodes[id].links + change * Int(id == child)
    })
    and every folder: u32 {
      every id: u32 {
        @times_linked(folder, id)
          == before.times_linked(folder, id) + change * Int(folder == parent and id == child)
      }
    }
}

// Whether a folder has one more name for a child, and every other link is as it was.
pub spec fn Volume.has_one_more_link(self, parent: u32, child: u32, before: Volume) -> Bool {
  every folder: u32 {
    every id: u32 {
      @times_linked(folder, id)
        == before.times_linked(folder, id) + Int(folder == parent and id == child)
    }
  }
}

// Whether a folder has a name for a new, empty folder, and every other link is as it was.
pub spec fn Volume.has_new_folder(self, parent: u32, before: Volume) -> Bool {
  any id: u32 {
    not before.is_live(id) and @graph.has_folder(id) and @has_one_more_link(parent, id, before)
  }
}

// Whether a folder has one less name for a child, and the other links that are gone were in folders
// that have been freed.
pub spec fn Volume.has_one_less_link(self, parent: u32, child: u32, before: Volume) -> Bool {
  every folder: u32 {
    every id: u32 {
      if @is_live(folder) {
        @times_linked(folder, id)
          == before.times_linked(folder, id) - Int(folder == parent and id == child)
      }
    }
  }
}

pub spec fn Volume.has_moved_link(self, from: u32, to: u32, child: u32, before: Volume) -> Bool {
  every folder: u32 {
    change = Int(folder == to) - Int(folder == from)
    every id: u32 {
      @times_linked(folder, id)
        == before.times_linked(folder, id) + if id == child { change } else { 0 }
    }
  }
}

// Whether a link has moved into the place of the `taken` one, and the other links that are gone
// were in folders that have been freed.
spec fn Volume.has_replaced_link(self, link: Link, taken: Link, before: Volume) -> Bool {
  every folder: u32 {
    every id: u32 {
      if @is_live(folder) {
        @times_linked(folder, id)
          == before.times_linked(folder, id)
            - Int(folder == link.parent and id == link.child)
            - Int(folder == taken.parent and id == taken.child)
            + Int(folder == taken.parent and id == link.child)
      }
    }
  }
}

// Whether, besides that, the moved thing is in its new folder, nothing is new, and nothing has been
// freed but the replaced thing or what was inside it.
pub spec fn Volume.has_taken_over(self, link: Link, taken: Link, before: Volume) -> Bool {
  @has_replaced_link(link, taken, before)
    and @is_live(link.child)
    and has_link(@graph.links, taken.parent, link.child)
    and every id: u32 {
      @is_live(id) == before.is_live(id)
        or (before.is_live(id) and is_inside(before.graph.links, id, taken.child))
    }
}

// Whether the disk's bytes, its free blocks, the nodes, the vacant ids, the names and the links are
// all the same.
pub spec fn Volume.has_same_contents(self, other: Volume) -> Bool {
  identical(@disk, other.disk)
    and identical(@nodes, other.nodes)
    and @vacant == other.vacant
    and identical(@index, other.index)
    and identical(@folders, other.folders)
    and identical(@holds, other.holds)
    and identical(@held_orphans, other.held_orphans)
    and @graph.has_same_links(other.graph)
    and @totals == other.totals
}

pub proof fn has_no_loops(volume: Volume, parent: u32, child: u32) {
  require volume.is_sound(), has_link(volume.graph.links, parent, child)
  claim not is_inside(volume.graph.links, parent, child)

  graph.has_no_loops(volume.graph, parent, child)
}

// Whatever a folder holds is live, and so is the folder.
pub proof fn links_are_live(volume: Volume) {
  require volume.is_counted([])
  claim every parent: u32 {
    every child: u32 {
      if has_link(volume.graph.links, parent, child) {
        volume.is_live(parent) and volume.is_live(child) and volume.nodes[child].links > 0
      }
    }
  }
}

// If only `top` may be unused, freeing what's unused keeps all that isn't inside it. That's judged
// by the `earlier` links, which have all that's now in `top`.
proof fn outside_is_kept(volume: Volume, before: Volume, earlier: links.Links, top: u32, id: u32) {
  require before.is_counted([]), before.uses_all_but([top])
  require volume.is_sound(), volume.only_frees(before), volume.has_same_holds(before)
  require every parent: u32 {
    every child: u32 {
      if has_link(before.graph.links, parent, child) and is_inside(earlier, parent, top) {
        has_link(earlier, parent, child)
      }
    }
  }

  require before.is_live(id), not is_inside(earlier, id, top)
  decreases before.graph.turn_of(id)
  claim volume.is_live(id)

  graph.parents_come_first(before.graph)
  links_are_live(volume)
  names_are_links(before.graph.links, id)
  links.has_a_parent_inside(earlier, id, top)
  prove every parent: u32 {
    if has_link(before.graph.links, parent, id) { volume.is_live(id) }
  } by {
    outside_is_kept(volume, before, earlier, top, parent)
  }
}

// The new folder isn't inside what it had a name for, so it's kept, and it keeps the moved thing.
proof fn moved_is_kept(volume: Volume, relinked: Volume, before: Volume, link: Link, taken: Link) {
  require before.is_sound(), before.has_link_at(link), before.has_link_at(taken), link != taken
  require relinked.is_counted([]), relinked.uses_all_but([taken.child])
  require relinked.has_replaced_link(link, taken, before)
  require every id: u32 { relinked.is_live(id) == before.is_live(id) }
  require volume.is_sound(), volume.only_frees(relinked), volume.has_same_holds(relinked)
  claim volume.has_taken_over(link, taken, before)

  all = before.graph.links
  links_are_live(volume)
  has_no_loops(before, taken.parent, taken.child)

  prove every id: u32 {
    if before.is_live(id) and not is_inside(all, id, taken.child) { volume.is_live(id) }
  } by {
    outside_is_kept(volume, relinked, all, taken.child, id)
  }

  // The new folder is outside what was replaced.
  prove volume.is_live(taken.parent)

  // If both names were in that folder, they were at different positions, so one is left.
  prove all[taken.parent].with_item_at(taken.position, gap).count_of(link.child)
    >= Int(link.parent == taken.parent)
  prove volume.times_linked(taken.parent, link.child) > 0
}
