// Checks a new link for a loop, and repairs the order to make way for it.
//
// A new link that agrees with the order can't close a loop, so it needs no walk. For one that
// doesn't, a loop could only run through the folders that are ranked between its two ends. Those
// are searched from both ends, and either the searches meet, or one of them runs out, and what it
// found is moved past the link's other end.
//
// The search down goes first, and nearly always runs out before the other starts.
// policy.stet decides how long each goes on, and how far what it found is moved.

part of graph

// A search follows this many links at once, so that it waits for memory once for all of them.
const batch_size = 32

// A search goes down from the link's child, and up from its parent.
type Direction = down | up

// What the checks for loops have cost, since the disk was formatted or mounted.
pub data LoopChecks {
  // The links and moves of folders that were checked, whether or not they were then made.
  checks: Int = 0,
  // The checks that the order couldn't answer at once.
  searches: Int = 0,
  // The links that those searches followed.
  links_followed: Int = 0,
  // The folders that were moved within the order, to repair it.
  folders_reordered: Int = 0,
}

// The searches whose folders have to move, to make way for a link that closes no loop. The link's
// ends are kept for the proofs.
pub type Plan {
  repairs: List<Search>,
  pub readonly parent: ProofOnly<u32>,
  pub readonly child: ProofOnly<u32>,
}

pub inline fn no_repairs(parent: u32, child: u32) -> Plan {
  Plan { repairs: [], parent: proof_only(parent), child: proof_only(child) }
}

// A breadth-first search in one direction, which can be advanced a few links at a time.
type Search {
  direction: Direction,
  // The link's other end. Folders beyond it are already in the right place.
  goal: u32,
  found: List<u32>,
  // How many of those have had all their links followed.
  done: Size = 0,
  // How far it is through the next one's. That's a position going down, and going up it's the last
  // link that was followed.
  cursor: u32 = 0,
  links_followed: Int = 0,
  // Going up, this has the link that was followed for each position of a reused parent.
  taken: Map<(u32, u32), u32> = Map(),
  // The folder beyond the goal that `found` will be moved up to. That's the nearest one that it's
  // linked with, unless `stop_after_goal` pulls it in.
  barrier: u32 = ends,
  // For the proofs, this has the far end of each link that has been followed.
  reached: ProofOnly<List<u32>> = proof_only([]),
}

fn Search.is_finished(self) -> Bool { @done == @found.size }

// Returns none if `parent` is `child` or is inside it. The plan holds until the order
// changes or another link is added. `names` is how many the child has, and only guides the repair.
pub inline fn Graph.plan_link(edit self, parent: u32, child: u32, names: u32) -> Plan? {
  proved require @is_sound() and @has_folder(parent) and @has_folder(child)
  claim @is_sound() and @has_same_links(old self)
  claim (result is none) == is_inside(@links, parent, child)
  claim if result is some(plan) { @can_follow(plan) and plan.is_for(parent, child) }

  proof links.is_inside_itself(@links, parent)
  proof inside_is_later(@order, @links, parent, child)
  @loop_checks.checks += 1
  if @is_in_order(parent, child) { return no_repairs(parent, child) }
  if parent == child { none } else { @search(parent, child, names) }
}

fn Graph.search(edit self, parent: u32, child: u32, names: u32) -> Plan? {
  proved require @is_sound()
    and @has_folder(child)
    and @order.rank_of(child) < @order.rank_of(parent)
  claim @is_sound() and @has_same_links(old self)
  claim (result is none) == is_inside(@links, parent, child)
  claim if result is some(plan) { @can_follow(plan) and plan.is_for(parent, child) }

  @policy.count_search(edit @vertices[child].history, names)
  var down = @start_search(:down, child, parent), up = @start_search(:up, parent, child)
  proof links.is_inside_itself(@links, parent)
  proof links.is_inside_itself(@links, child)
  have_met = @race(edit down, edit up)
  proof if not have_met { no_loop_is_left(self, down, up) }
  @loop_checks.searches += 1
  @loop_checks.links_followed += down.links_followed + up.links_followed
  @unmark(down)
  @unmark(up)
  if have_met { return none }

  var repairs = List<Search>()
  if down.is_finished() {
    if not @vertices[child].history.is_in_demand() { @stop_after_goal(edit down) }
    repairs.push(down)
  }

  if up.is_finished() { repairs.push(up) }
  Plan { repairs, parent: proof_only(parent), child: proof_only(child) }
}

// Pulls a barrier in, so that what a search down found goes just past its goal.
fn Graph.stop_after_goal(self, edit down: Search) {
  proved require @order.is_sound() and down.direction is :down and can_move(@order, @links, down)
  proved require every id in down.found { @rank_of(id) < @rank_of(down.goal) }
  claim can_move(@order, @links, down)
  claim identical(down, Search { ..old down, barrier: down.barrier })

  down.barrier = @order.next(down.goal)
}

fn Graph.start_search(edit self, direction: Direction, start: u32, goal: u32) -> Search {
  claim @has_same_links(old self) and identical(@parents, old @parents)
  claim every id: u32 {
    @mark(id) == if id == start { direction } else { (old self).mark(id) }
  }

  @vertices[start].found_by = direction
  Search { direction, goal, found: [start] }
}

inline fn Graph.unmark(edit self, search: Search) {
  claim @has_same_links(old self) and identical(@parents, old @parents)
  claim every id: u32 {
    @mark(id) == if search.found.has(id) { none } else { (old self).mark(id) }
  }

  for id in search.found { @vertices[id].found_by = none }
}

// Advances two searches until one finishes, and returns true if they meet instead.
fn Graph.race(edit self, edit down: Search, edit up: Search) -> Bool {
  proved require @is_racing(down, up)
  claim @is_searchable() and @has_same_links(old self)
  claim @has_marked(down) and @has_marked(up) and down.continues(old down) and up.continues(old up)
  claim if result {
    is_inside(@links, down.goal, up.goal)
  } else {
    @is_racing(down, up) and (down.is_finished() or up.is_finished())
  }

  are_parents_listed = @parents is not none
  while not down.is_finished() and not up.is_finished() {
    invariant @is_racing(down, up) and @has_same_links(old self)

    is_down_next = policy.is_down_next(down.links_followed, up.links_followed, are_parents_listed)
    if (if is_down_next { @advance(edit down) } else { @advance(edit up) }) { return true }
  }

  if down.is_finished() { @extend_search(edit up) } else { @extend_search(edit down) }
  false
}

// Lets the slower search go on for a while, after the other has finished.
fn Graph.extend_search(edit self, edit slower: Search) {
  proved require @is_searching(slower)
  claim @is_searching(slower) and @only_advances(slower, old slower, old self)

  edit history = @vertices[slower.found[0]].history
  extension = match slower.direction {
    :down => @policy.extend_down(edit history)
    :up => @policy.extend_up(edit history)
  }

  start = slower.links_followed
  limit = start + extension.free + extension.on_credit
  while not slower.is_finished() and slower.links_followed < limit {
    if @advance(edit slower) { panic("the other search would have found the loop") }
  }

  @policy.pay(extension, slower.links_followed - start)
}

// Follows a few more links, and returns true if that meets the other search.
fn Graph.advance(edit self, edit search: Search) -> Bool {
  proved require @is_searching(search)
  claim @is_searchable() and @has_marked(search) and @only_advances(search, old search, old self)
  claim if result {
    leads(@links, search.direction, search.found[0], search.goal)
  } else {
    @is_searching(search)
  }

  var batch = [gap; batch_size]
  count = match search.direction {
    :down => @next_children(edit search, edit batch)
    :up => @next_parents(edit search, edit batch[..batch_size / up_cost])
  }

  prove search.reached == (old search).reached + batch[..count]
  prove every from in search.found {
    every id: u32 {
      if is_step(@links, search.direction, from, id) {
        leads(@links, search.direction, search.found[0], id)
      }
    }
  } by {
    leads_on(@links, search.direction, search.found[0], from, id)
  }

  search.links_followed += count
  for id in batch[..count] {
    if id == search.goal { return true }
    @prefetch_rank(id)
    @prefetch_children(id)
  }

  @visit(edit search, batch[..count])
}

// Adds to a search the folders that its links have led to, and returns true if one is the other's.
inline fn Graph.visit(edit self, edit search: Search, batch: [u32]) -> Bool {
  proved require @is_searchable() and @has_marked(search) and @is_on_track(search)
  proved require every id in batch {
    id != search.goal and (id == gap or leads(@links, search.direction, search.found[0], id))
  }

  claim @has_marked(search) and @only_advances(search, old search, old self)
  claim identical(@parents, old @parents) and search.only_found_more(old search)
  claim if result {
    leads(@links, search.direction, search.found[0], search.goal)
  } else {
    @is_on_track(search) and every id: u32 {
      if batch.has(id) or has_settled(@order, old search, id) { has_settled(@order, search, id) }
    }
  }

  // With this sign, either search comes to lower ranks first.
  sign = if search.direction is :down { 1 } else { -1 }
  goal_rank = sign * @order.rank(search.goal)
  for at, id in batch {
    invariant @has_marked(search) and @only_advances(search, old search, old self)

    // Each folder that's found is between the link's ends, and can be reached from the start.
    invariant @is_on_track(search)
    invariant every other: u32 {
      if batch[..at].has(other) or has_settled(@order, old search, other) {
        has_settled(@order, search, other)
      }
    }

    if not @is_folder(id) { continue }
    rank = sign * @order.rank(id)
    if rank > goal_rank {
      if search.barrier == ends or rank < sign * @order.rank(search.barrier) { search.barrier = id }
    } else if @vertices[id].found_by is some(direction) {
      if direction != search.direction {
        proof leads_on(@links, search.direction, search.found[0], id, search.goal)
        return true
      }
    } else {
      @vertices[id].found_by = search.direction
      search.found.push(id)
    }
  }

  false
}

// Returns how much of the batch it filled.
fn Graph.next_children(self, edit search: Search, edit batch: [u32]) -> Size {
  proved require @is_in_order_throughout() and search.direction is :down and @has_followed(search)
  claim result <= batch.size and @has_followed(search)
  claim search.has_fetched(batch[..result], old search, @links)

  var count = 0
  while not search.is_finished() {
    spec (done, start) = (search.done, search.cursor)
    for at, child in @children(search.found[search.done])[search.cursor..] {
      invariant search.done == done and search.cursor == start + at
      invariant 0 <= count <= batch.size and @has_followed(search)

      if count == batch.size { return count }
      batch[count] = child
      count += 1
      search.cursor += 1
      search.reached = proof_only(search.reached + [child])
    }

    search.done += 1
    search.cursor = 0
  }

  count
}

// Returns how much of the batch it filled, and unlinks the stale and repeated links that it passes.
fn Graph.next_parents(edit self, edit search: Search, edit batch: [u32]) -> Size {
  proved require @is_searchable() and search.direction is :up and @has_followed(search)
  proved require @has_taken(search) and every id in search.found { @has_folder(id) }
  claim @is_searchable() and result <= batch.size and @has_followed(search) and @has_taken(search)
  claim search.has_fetched(batch[..result], old search, @links)
  claim identical(self, Graph { ..old self, parents: @parents })

  if @parents is none { @parents = @list_parents() }
  edit parents = @parents else panic("they've just been listed")
  var count = 0
  while count < batch.size and not search.is_finished() {
    invariant parents.is_linked() and parents.lists_all(@links, @order)
    invariant search.has_followed_done(@links) and parents.has_followed(search)
    invariant parents.has_taken(search, @links)

    child = search.found[search.done]
    id = parents.after(child, search.cursor)
    link = parents.links[id]
    if id == no_link {
      search.done += 1
      search.cursor = no_link
    } else if @vertices[link.parent].children.ids().get(link.position) == child
        and (not parents.reused.has(link.parent)
          or search.taken.get_or_insert((link.parent, link.position), id) == id) {
      batch[count] = link.parent
      count += 1
      search.cursor = id
      search.reached = proof_only(search.reached + [link.parent])
    } else {
      parents.after(child, search.cursor) = link.next
      parents.links[id].child = proof_only(gap)
    }
  }

  count
}

// Repairs the order as planned.
pub inline fn Graph.make_way(edit self, take plan: Plan, ranked: fn(u32, Int)) {
  proved require @is_sound() and @can_follow(plan)
  claim @is_sound() and @links == old @links and @has_same_folders(old self)
  claim @agrees_with(plan.parent, plan.child)

  spec whole = plan
  for at, search in take plan.repairs {
    invariant can_repair(@order, @links, whole.repairs[at..], whole.parent, whole.child)

    @move_to_barrier(search, ranked)
  }
}

// Moves what a search found up to its barrier, which takes it past its goal.
fn Graph.move_to_barrier(edit self, take search: Search, ranked: fn(u32, Int)) {
  proved require @is_sound() and can_move(@order, @links, search)
  claim @is_sound() and @links == old @links and @has_same_folders(old self)
  claim has_moved(@order, old @order, search)

  spec before = search
  var moved = take search.found
  moved.sort_by_int(id => @order.rank(id))
  prove are_distinct(moved) and every id: u32 { moved.has(id) == before.found.has(id) }
  for at, id in moved {
    invariant every other: u32 {
      @order.rank_of(other) == if moved[..at].has(other) { 0 } else { (old @order).rank_of(other) }
    }

    @order.remove(id)
  }

  anchor = if search.direction is :down { @order.previous(search.barrier) } else { search.barrier }
  @order.insert_after(anchor, moved, ranked)
  prove has_moved(@order, old @order, before)
  proof move_keeps_order(@order, old @order, @links, before)
  @loop_checks.folders_reordered += moved.size
}
