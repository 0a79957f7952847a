// Why the searches find a loop exactly when there is one, and why their repairs keep the order.

part of graph

// Whether a link joins two ids, in the direction of a search.
spec fn is_step(links: Links, direction: Direction, from: u32, to: u32) -> Bool {
  if direction is :down { has_link(links, from, to) } else { has_link(links, to, from) }
}

spec fn leads(links: Links, direction: Direction, from: u32, to: u32) -> Bool {
  if direction is :down { is_inside(links, to, from) } else { is_inside(links, from, to) }
}

// Whether a search in this direction comes to `a` before `b`.
spec fn is_before(order: Order, direction: Direction, a: u32, b: u32) -> Bool {
  if direction is :down {
    order.rank_of(a) < order.rank_of(b)
  } else {
    order.rank_of(b) < order.rank_of(a)
  }
}

spec fn Graph.mark(self, id: u32) -> Direction? {
  if id < @vertices.size { @vertices[id].found_by } else { none }
}

spec fn Graph.is_searchable(self) -> Bool { @is_in_order_throughout() and @knows_parents() }

spec fn Graph.has_marked(self, search: Search) -> Bool {
  every id: u32 { (@mark(id) == search.direction) == search.found.has(id) }
}

// Whether all that a search has found is between the link's ends, and each mark is of a folder that
// its search's start leads to.
spec fn Graph.is_on_track(self, search: Search) -> Bool {
  search.found.size > 0
    and are_distinct(search.found)
    and @has_folder(search.goal)
    and is_before_barrier(@order, search, search.goal)
    and (search.barrier == ends or @has_folder(search.barrier))
    and (every id in search.found {
      @has_folder(id)
        and is_before(@order, search.direction, id, search.goal)
        and leads(@links, search.direction, search.found[0], id)
    })
    and every id: u32 {
      @mark(id) is none
        or @mark(id) == search.direction
        or leads(@links, search.direction, id, search.goal)
    }
}

spec fn is_before_barrier(order: Order, search: Search, id: u32) -> Bool {
  search.barrier == ends or is_before(order, search.direction, id, search.barrier)
}

// Whether a search has nothing more to do about an id that a link led to.
spec fn has_settled(order: Order, search: Search, id: u32) -> Bool {
  order.rank_of(id) == 0 or search.found.has(id) or not is_before_barrier(order, search, id)
}

// Whether `reached` has the far end of every link before a search's cursor.
spec fn Graph.has_followed(self, search: Search) -> Bool {
  search.has_followed_done(@links)
    and if search.cursor != 0 {
      search.done < search.found.size
        and if search.direction is :down {
          id = search.found[search.done]
          id < @links.size
            and search.cursor <= @links[id].size
            and every at in 0..search.cursor { search.reached.has(@links[id][at]) }
        } else {
          @parents is some(parents) and parents.has_followed(search)
        }
    }
}

spec fn Search.has_followed_done(self, links: Links) -> Bool {
  @done <= @found.size and every i in 0..@done {
    every id: u32 {
      if is_step(links, @direction, @found[i], id) { @reached.has(id) }
    }
  }
}

spec fn Parents.has_followed(self, search: Search) -> Bool {
  if search.cursor != no_link {
    search.done < search.found.size
      and @is_link_of(search.found[search.done], search.cursor)
      and every at in search.cursor..@links.size {
        if @links[at].child == search.found[search.done] { search.reached.has(@links[at].parent) }
      }
  }
}

spec fn Graph.has_taken(self, search: Search) -> Bool {
  if @parents is some(parents) { parents.has_taken(search, @links) } else { search.taken.size == 0 }
}

// Whether each link that a search has taken is still listed, so that its repeats needn't be.
spec fn Parents.has_taken(self, search: Search, links: Links) -> Bool {
  every (parent, position), at in search.taken {
    at < @links.size
      and @links[at].parent == parent
      and @links[at].position == position
      and parent < links.size
      and links[parent].get(position) == @links[at].child
  }
}

spec fn Graph.is_searching(self, search: Search) -> Bool {
  @is_searchable()
    and @has_marked(search)
    and @is_on_track(search)
    and @has_followed(search)
    and (search.direction is :down or @has_taken(search))
    and every id in search.reached { has_settled(@order, search, id) }
}

spec fn Graph.is_racing(self, down: Search, up: Search) -> Bool {
  down.direction is :down
    and up.direction is :up
    and @is_searching(down)
    and @is_searching(up)
    and down.found[0] == up.goal
    and up.found[0] == down.goal
}

spec fn Search.continues(self, before: Search) -> Bool {
  @direction == before.direction and @goal == before.goal and before.found.is_prefix_of(@found)
}

spec fn Search.only_found_more(self, before: Search) -> Bool {
  @done == before.done
    and @cursor == before.cursor
    and @reached == before.reached
    and identical(@taken, before.taken)
}

// Whether a search has just moved its cursor over links that end at the ids in `batch`.
spec fn Search.has_fetched(self, batch: [u32], before: Search, links: Links) -> Bool {
  @direction == before.direction
    and @goal == before.goal
    and @found == before.found
    and @barrier == before.barrier
    and @reached == before.reached + batch
    and every id in batch {
      id == gap or any from in @found { is_step(links, @direction, from, id) }
    }
}

// Whether nothing has changed that the other search relies on.
spec fn Graph.only_advances(self, search: Search, earlier: Search, before: Graph) -> Bool {
  @has_same_links(before)
    and search.continues(earlier)
    and (search.direction is :up or identical(@parents, before.parents))
    and every id: u32 {
      @mark(id) == before.mark(id) or (before.mark(id) is none and @mark(id) == search.direction)
    }
}

pub spec fn Plan.is_for(self, parent: u32, child: u32) -> Bool {
  @parent == parent and @child == child
}

// Whether a plan's repairs would keep the order, and make way for its link.
pub spec fn Graph.can_follow(self, plan: Plan) -> Bool {
  opaque
  can_repair(@order, @links, plan.repairs, plan.parent, plan.child)
}

spec fn can_repair(order: Order, links: Links, repairs: [Search], parent: u32, child: u32) -> Bool {
  repairs.size <= 2
    and (repairs.size > 0
      or order.rank_of(child) == 0
      or order.rank_of(parent) < order.rank_of(child))
    and (every search in repairs {
      can_move(order, links, search)
        and if search.direction is :down {
          search.goal == parent and search.found.has(child)
        } else {
          search.goal == child and search.found.has(parent)
        }
    })
    and (repairs.size < 2 or are_apart(order, repairs[0], repairs[1]))
}

// Whether all that a search found can go to its barrier, and so pass its goal but none of its
// links.
spec fn can_move(order: Order, links: Links, search: Search) -> Bool {
  are_distinct(search.found)
    and order.has(search.barrier)
    and order.rank_of(search.goal) != 0
    and not search.found.has(search.goal)
    and is_before_barrier(order, search, search.goal)
    and every from in search.found {
      order.rank_of(from) != 0 and is_before_barrier(order, search, from) and every id: u32 {
        if is_step(links, search.direction, from, id) { has_settled(order, search, id) }
      }
    }
}

// Whether moving what the search down found leaves the search up as it was.
spec fn are_apart(order: Order, down: Search, up: Search) -> Bool {
  down.direction is :down and up.direction is :up and every id in down.found {
    not up.found.has(id) and order.rank_of(up.barrier) < order.rank_of(id)
  }
}

// Whether what a search found has passed all that was before its barrier, and nothing else has
// changed places.
spec fn has_moved(order: Order, before: Order, search: Search) -> Bool {
  (every id: u32 { (order.rank_of(id) == 0) == (before.rank_of(id) == 0) }) and every a: u32 {
    every b: u32 {
      if before.rank_of(a) != 0 and before.rank_of(b) != 0 {
        if search.found.has(a) and not has_settled(before, search, b) {
          is_before(order, search.direction, b, a)
        } else if is_before(before, search.direction, a, b) {
          is_before(order, search.direction, a, b)
        }
      }
    }
  }
}

// Removing links spoils no plan.
pub proof fn plan_outlasts_removals(graph: Graph, before: Graph, plan: Plan) {
  require before.can_follow(plan),
    graph.has_same_order(before),
    links.are_among(graph.links, before.links)
  claim graph.can_follow(plan)
}

pub proof fn has_no_loops(graph: Graph, parent: u32, child: u32) {
  require graph.is_sound(), has_link(graph.links, parent, child)
  claim not is_inside(graph.links, parent, child)

  inside_is_later(graph.order, graph.links, parent, child)
}

// A folder comes before every folder that's inside it.
pub proof fn parents_come_first(graph: Graph) {
  require graph.is_sound()
  claim every parent: u32 {
    every child: u32 {
      if has_link(graph.links, parent, child) { 0 < graph.turn_of(parent) < graph.turn_of(child) }
    }
  }
}

proof fn inside_is_later(order: Order, links: Links, inner: u32, outer: u32) {
  require is_order_for(order, links)
  claim if is_inside(links, inner, outer) {
    inner == outer or order.rank_of(inner) == 0 or order.rank_of(outer) < order.rank_of(inner)
  }

  is_passed_down(links, inner, outer, id => {
    id == outer or order.rank_of(id) == 0 or order.rank_of(outer) < order.rank_of(id)
  })
}

proof fn leads_on(links: Links, direction: Direction, from: u32, middle: u32, to: u32) {
  require leads(links, direction, from, middle)
  require leads(links, direction, middle, to) or is_step(links, direction, middle, to)
  claim leads(links, direction, from, to)

  if direction is :down {
    if has_link(links, middle, to) { link_is_inside(links, middle, to) }
    inside_is_transitive(links, to, middle, from)
  } else {
    // Going up, the same argument runs the other way.
    if has_link(links, to, middle) { link_is_inside(links, to, middle) }
    inside_is_transitive(links, from, middle, to)  // This mirrors the step going down.
  }
}

// A search that finishes has found every way that a loop could go.
proof fn no_loop_is_left(graph: Graph, down: Search, up: Search) {
  require graph.is_racing(down, up), down.done == down.found.size or up.done == up.found.size
  claim not is_inside(graph.links, down.goal, up.goal)
  claim down.done < down.found.size or can_move(graph.order, graph.links, down)
  claim up.done < up.found.size or can_move(graph.order, graph.links, up)
  claim down.done < down.found.size or up.done < up.found.size or are_apart(graph.order, down, up)

  prove every id in down.found { graph.order.rank_of(up.goal) <= graph.order.rank_of(id) } by {
    inside_is_later(graph.order, graph.links, id, up.goal)
  }

  if down.done == down.found.size {
    prove can_move(graph.order, graph.links, down)
    is_passed_down(graph.links, down.goal, up.goal, id => has_settled(graph.order, down, id))
  } else {
    is_passed_down(
      graph.links,
      down.goal,
      up.goal,
      id => not has_settled(graph.order, up, id) or not graph.has_folder(id),
    )
  }
}

proof fn move_keeps_order(order: Order, before: Order, links: Links, search: Search) {
  require is_order_for(before, links), order.is_sound()
  require can_move(before, links, search), has_moved(order, before, search)
  claim is_order_for(order, links)
}
