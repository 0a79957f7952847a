// What a size report should say, and why `measure` says that.

part of usage

// Whether each number is a sum over the ids, and so counts each thing once.
pub spec fn is_report_of(usage: Usage, volume: Volume, top: u32) -> Bool {
  usage.folders == total_inside(volume, top, :folders)
    and usage.files == total_inside(volume, top, :files)
    and usage.bytes == total_inside(volume, top, :bytes)
    and usage.blocks == total_inside(volume, top, :blocks)
}

pub spec fn total_inside(volume: Volume, top: u32, measure: Measure) -> Int {
  total_where(volume, measure, id => is_inside(volume.graph.links, id, top))
}

pub spec fn total_where(volume: Volume, measure: Measure, test: fn(u32) -> Bool) -> Int {
  range_list(0, volume.nodes.size).sum(at => {
    if u32.of(at) is some(id) and test(id) { share_of(volume, id, measure) } else { 0 }
  })
}

pub spec fn share_of(volume: Volume, id: u32, measure: Measure) -> Int {
  if id < volume.nodes.size { volume.nodes[id].share(measure) } else { 0 }
}

internal spec fn Usage.amount(self, measure: Measure) -> Int {
  match measure {
    :folders => @folders
    :files => @files
    :bytes => @bytes
    :blocks => @blocks
  }
}

internal spec fn Usage.adds_up(self, volume: Volume, ids: [u32]) -> Bool {
  @folders == ids.sum(id => share_of(volume, id, :folders))
    and @files == ids.sum(id => share_of(volume, id, :files))
    and @bytes == ids.sum(id => share_of(volume, id, :bytes))
    and @blocks == ids.sum(id => share_of(volume, id, :blocks))
}

spec fn has_several_names(volume: Volume, id: u32) -> Bool {
  id < volume.nodes.size and volume.nodes[id].links > 1
}

// Whether the queue has had the top and what the counted nodes hold, and nothing else.
spec fn is_queue_for(volume: Volume, top: u32, counted: [u32], queue: [u32]) -> Bool {
  are_distinct(counted)
    and (every id in counted { id != gap and queue.has(id) })
    and (every id in queue {
      id == gap or (volume.is_live(id) and is_inside(volume.graph.links, id, top))
    })
    and every id: u32 {
      id == gap
        or queue.count_of(id)
          == Int(id == top) + counted.sum(parent => times_held(volume.graph.links, parent, id))
    }
}

proof fn search_starts(volume: Volume, top: u32) {
  require volume.is_live(top)
  claim is_queue_for(volume, top, [], [top])

  links.is_inside_itself(volume.graph.links, top)
}

proof fn search_goes_on(volume: Volume, top: u32, counted: [u32], queue: [u32], id: u32) {
  require volume.is_sound(), is_queue_for(volume, top, counted, queue)
  require id != gap, queue.has(id), not counted.has(id)
  claim id < volume.graph.links.size
    and is_queue_for(volume, top, counted + [id], queue + volume.graph.links[id])
  claim volume.nodes[id].is_folder() or every child in volume.graph.links[id] { child == gap }

  prove every child in volume.graph.links[id] {
    child == gap or (volume.is_live(child) and is_inside(volume.graph.links, child, top))
  } by {
    links.names_are_links(volume.graph.links, child)
    links.link_is_inside(volume.graph.links, id, child)
    links.inside_is_transitive(volume.graph.links, child, id, top)
  }
}

// What has at most one name is never queued twice. That goes for the top too, as there are no
// loops.
proof fn is_queued_once(volume: Volume, top: u32, counted: [u32], queue: [u32], at: Int) {
  require volume.is_sound(), is_queue_for(volume, top, counted, queue), 0 <= at < queue.size
  claim queue[at] == gap or has_several_names(volume, queue[at]) or not queue[..at].has(queue[at])

  id = queue[at]
  all = volume.graph.links
  if id != gap {
    if id == top {
      prove every parent in counted { times_held(all, parent, id) == 0 } by {
        if has_link(all, parent, id) { has_no_loops(volume, parent, id) }
      }
    } else {
      sum_of_distinct(counted, all.size, parent => times_held(all, parent, id))
      prove counted.sum(parent => times_held(all, parent, id)) <= name_count(all, id)
    }
  }
}

// When the queue runs out, what was counted is just what's inside the top.
proof fn search_ends(volume: Volume, top: u32, counted: [u32], queue: [u32]) {
  require volume.is_sound(), volume.is_live(top), is_queue_for(volume, top, counted, queue)
  require every id in queue { id == gap or counted.has(id) }
  claim every measure: Measure {
    counted.sum(id => share_of(volume, id, measure)) == total_inside(volume, top, measure)
  } by {
    prove queue.count_of(top) > 0
    prove every parent in counted {
      every child: u32 {
        if has_link(volume.graph.links, parent, child) { queue.count_of(child) > 0 }
      }
    }

    prove every id: u32 { counted.has(id) == is_inside(volume.graph.links, id, top) } by {
      links.is_passed_down(volume.graph.links, id, top, other => counted.has(other))
    }

    sum_of_distinct(counted, volume.nodes.size, id => share_of(volume, id, measure))
  }
}

proof fn sum_of_distinct(ids: [u32], limit: Int, amount: fn(u32) -> Int) {
  require are_distinct(ids), 0 <= limit <= 1 << 32, every id in ids { id < limit }
  decreases ids.size
  claim ids.sum(amount) == range_list(0, limit).sum(at => {
    if u32.of(at) is some(id) and ids.has(id) { amount(id) } else { 0 }
  })

  if ids.last() is some(last) {
    others = ids[..ids.size - 1]
    sum_of_distinct(others, limit, amount)
    sum_differs_at(
      range_list(0, limit),
      last,
      at => if u32.of(at) is some(id) and ids.has(id) { amount(id) } else { 0 },
      at => if u32.of(at) is some(id) and others.has(id) { amount(id) } else { 0 },
    )
  }
}

// Adding up a list that has just the ids which pass a test, each once, gives their total.
pub proof fn adds_up_to_total(usage: Usage, volume: Volume, ids: [u32], test: fn(u32) -> Bool) {
  require volume.is_sound(), usage.adds_up(volume, ids), are_distinct(ids)
  require every id in ids { volume.is_live(id) }
  require every id: u32 { ids.has(id) == test(id) }
  claim every measure: Measure { usage.amount(measure) == total_where(volume, measure, test) } by {
    sum_of_distinct(ids, volume.nodes.size, id => share_of(volume, id, measure))
  }
}

// Whether only handles keep a thing.
spec fn is_outside(volume: Volume, id: u32) -> Bool {
  volume.is_live(id) and not is_inside(volume.graph.links, id, root.node)
}

// A thing is found exactly when all of its parents are, and the same goes for being outside.
proof fn counting_finds_the_outside(volume: Volume, found: [u32], id: u32) {
  require volume.is_sound(), are_distinct(found)
  require counting.is_counted_off(volume, volume.held_orphans.keys(), found)
  decreases volume.graph.turn_of(id)
  claim found.has(id) == is_outside(volume, id)

  all = volume.graph.links
  graph.parents_come_first(volume.graph)
  links_are_live(volume)
  links.has_a_parent_inside(all, id, root.node)
  if volume.is_live(id) { links.names_are_links(all, id) }
  counting.is_found_with_its_parents(volume, volume.held_orphans.keys(), found, id)
  prove every parent: u32 {
    if has_link(all, parent, id) { found.has(parent) == is_outside(volume, parent) }
  } by {
    counting_finds_the_outside(volume, found, parent)
  }
}

proof fn totals_are_split(volume: Volume) {
  require volume.is_sound()
  claim every measure: Measure {
    volume.nodes.sum(node => node.share(measure))
      == total_inside(volume, root.node, measure)
        + total_where(volume, measure, id => is_outside(volume, id))
  } by {
    prove every id: u32 {
      if is_inside(volume.graph.links, id, root.node) { volume.is_live(id) }
    } by {
      links_are_live(volume)
      links.has_a_parent_inside(volume.graph.links, id, root.node)
    }
  }
}
