// The links between folders, and an order in which every folder comes before all that's inside it.
//
// A new link that agrees with the order can't close a loop, so it needs no walk. For one that
// doesn't, a loop could only run through the folders that are ranked between its two ends. Those
// are searched from both ends in turn, and either the searches meet, or one of them runs out, and
// what it found is moved past the link's other end.

import ./order { Order, ends }

// A search goes down from the link's child, and up from its parent. These index the pairs below.
const down = 0
const up = 1

type Direction = Int where down <= it <= up

// Link 0 is never used, so that this can end a list.
const no_link: u32 = 0

// Both searches may follow at least this many links between them. See `allowance`.
const least_allowance = 64

// A link is in two doubly linked lists: its parent's list of links down, and its child's list of
// links up. `to[down]` is the child, and `to[up]` is the parent.
type Link { to: [u32; 2] = [0; 2], next: [u32; 2] = [0; 2], previous: [u32; 2] = [0; 2] }

// `visit` says which search last reached the folder, so that nothing has to be cleared between
// them.
type Vertex { first: [u32; 2] = [0; 2], visit: Int = 0 }

// What the checks for loops have cost, since the disk was formatted or mounted.
pub data LoopChecks {
  // The links and moves of folders that were checked, whether or not they were then made.
  checks: Int = 0,
  // The checks that the order couldn't answer at once.
  searches: Int = 0,
  // The links that those searches followed.
  links_followed: Int = 0,
  // The folders that were moved within the order, to repair it.
  folders_reordered: Int = 0,
}

pub type Graph {
  order: Order,
  vertices: List<Vertex>,
  links: List<Link>,
  vacant_links: List<u32>,
  pub readonly loop_checks: LoopChecks,
}

// A link that closes no loop, and the searches whose folders have to move to make way for it.
pub type Plan { parent: u32, child: u32, repairs: List<Search> }

// A breadth-first search in one direction, which can be advanced a link at a time.
type Search {
  direction: Direction,
  visit: Int,
  // The link's other end. Folders beyond it are already in the right place.
  goal: u32,
  found: List<u32>,
  // How many of those have had their links opened, and the next link of the last one.
  opened: Int = 0,
  link: u32 = no_link,
  // The nearest folder beyond the goal that one of `found` is linked with.
  barrier: u32 = ends,
}

type Progress = searching | finished | met

pub fn Graph.new() -> Graph {
  Graph {
    order: Order.new(),
    vertices: [],
    links: [Link {}],
    vacant_links: [],
    loop_checks: LoopChecks {},
  }
}

// Adds a folder with no links, straight after `anchor` in the order. With its parent as the anchor,
// it's as early as it can be, so most older folders can be linked into it with no search.
pub fn Graph.add_folder(edit self, id: u32, anchor: u32, siblings: Size, ranked: fn(u32, Int)) {
  @vertices.grow_to(Int(id) + 1, Vertex {})
  @order.insert_sibling(anchor, id, siblings, ranked)
}

// Adds a folder with no links and a saved rank, which has to be the highest so far.
pub fn Graph.restore_folder(edit self, id: u32, rank: Int) {
  @vertices.grow_to(Int(id) + 1, Vertex {})
  @order.restore(id, rank)
}

pub fn Graph.is_in_order(self, parent: u32, child: u32) -> Bool {
  @order.rank(parent) < @order.rank(child)
}

pub fn Graph.remove_folder(edit self, id: u32) {
  require @vertices[id].first == [no_link, no_link]

  @order.remove(id)
}

// Returns none if `parent` is `child` or is inside it. The plan holds until the order
// changes or another link is added.
pub fn Graph.plan_link(edit self, parent: u32, child: u32) -> Plan? {
  @loop_checks.checks += 1
  if parent == child { return none }
  if @is_in_order(parent, child) { return Plan { parent, child, repairs: [] } }

  @loop_checks.searches += 1
  var searches = [@start_search(down, child, parent), @start_search(up, parent, child)]
  var is_finished = [false, false]
  limit = @loop_checks.links_followed + allowance(@loop_checks.searches)
  while is_finished != [true, true] {
    if is_finished != [false, false] and @loop_checks.links_followed >= limit { break }
    for direction in down..=up {
      match @advance(edit searches[direction]) {
        :searching => {}
        :finished => is_finished[direction] = true
        :met => return none
      }
    }
  }

  var repairs = List<Search>()
  for search in take searches {
    if is_finished[search.direction] { repairs.push(search) }
  }

  Plan { parent, child, repairs }
}

// Returns how many links a check may follow before it settles for the search that finished first.
//
// Moving either side repairs the order, but it pays to move both. If only an episode moves up, the
// next episode that links the same character needs a search too, and so does every one after it.
// So every second check has twice the allowance, every fourth has four times, and so on. A large
// folder that keeps being linked then moves before long, and the average stays logarithmic.
fn allowance(search_number: Int) -> Int { least_allowance << u64(search_number).trailing_zeros() }

fn Graph.start_search(edit self, direction: Direction, start: u32, goal: u32) -> Search {
  visit = 2 * @loop_checks.searches + direction
  @vertices[start].visit = visit
  Search { direction, visit, goal, found: [start] }
}

// Whether a search in this direction comes to `a` before `b`.
fn Graph.precedes(self, direction: Direction, a: u32, b: u32) -> Bool {
  if direction == down { @order.rank(a) < @order.rank(b) } else { @order.rank(a) > @order.rank(b) }
}

// Follows one more link, if there is one.
fn Graph.advance(edit self, edit search: Search) -> Progress {
  direction = search.direction
  while search.link == no_link {
    if search.opened == search.found.size { return :finished }
    search.link = @vertices[search.found[search.opened]].first[direction]
    search.opened += 1
  }

  @loop_checks.links_followed += 1
  folder = @links[search.link].to[direction]
  search.link = @links[search.link].next[direction]

  // The two searches' numbers differ only in their last bit.
  visit = @vertices[folder].visit
  if visit == search.visit ^ 1 { return :met }
  if visit == search.visit { return :searching }

  if @precedes(direction, folder, search.goal) {
    @vertices[folder].visit = search.visit
    search.found.push(folder)
  } else if search.barrier == ends or @precedes(direction, folder, search.barrier) {
    search.barrier = folder
  }

  :searching
}

// Repairs the order as planned, adds the link and returns its id.
pub fn Graph.add_planned_link(edit self, take plan: Plan, ranked: fn(u32, Int)) -> u32 {
  Plan { parent, child, repairs } = take plan
  for search in take repairs { @move_to_barrier(search, ranked) }
  @add_link(parent, child)
}

// Moves what a search found as far as it can go, and not just past the goal, so that the next link
// to or from those folders is likely to agree with the order.
fn Graph.move_to_barrier(edit self, take search: Search, ranked: fn(u32, Int)) {
  var moved = take search.found
  moved.sort_by_int(id => @order.rank(id))
  for id in moved { @order.remove(id) }

  anchor = if search.direction == down { @order.previous(search.barrier) } else { search.barrier }
  @order.insert_after(anchor, moved, ranked)
  @loop_checks.folders_reordered += moved.size
}

// Adds a link that agrees with the order, and returns its id.
pub fn Graph.add_link(edit self, parent: u32, child: u32) -> u32 {
  require @is_in_order(parent, child)

  id = @vacant_links.pop() else {
    @links.push(Link {})
    u32(@links.size - 1)
  }

  var link = Link { to: [child, parent] }
  for direction, owner in [parent, child] {
    next = replace(edit @vertices[owner].first[direction], id)
    link.next[direction] = next
    if next != no_link { @links[next].previous[direction] = id }
  }

  @links[id] = link
  id
}

pub fn Graph.remove_link(edit self, id: u32) {
  link = @links[id]
  for direction, owner in [link.to[up], link.to[down]] {
    (previous, next) = (link.previous[direction], link.next[direction])
    if next != no_link { @links[next].previous[direction] = previous }
    if previous == no_link {
      @vertices[owner].first[direction] = next
    } else {
      @links[previous].next[direction] = next
    }
  }

  @vacant_links.push(id)
}
