import random

data PlainLink { parent: u32, child: u32, position: u32 }

// A Graph beside a plain list of its links.
type Pair { graph: Graph, links: List<PlainLink> = [] }

// Makes the folders from 1 to `count`, in that order and with no links.
fn folders(count: Int) -> Pair {
  var graph = Graph.new()
  graph.grow_to(count + 1)
  for id in 1..=count {
    graph.add_folder(u32(id), u32(id - 1), (_, _) => {})
  }

  Pair { graph }
}

// The plain answer, which knows nothing of the order.
fn plainly_inside(links: [PlainLink], inner: u32, outer: u32) -> Bool {
  var reached = Set.of([outer]), size = 0
  while reached.size > size {
    size = reached.size
    for link in links {
      if reached.has(link.parent) { reached.add(link.child) }
    }
  }

  reached.has(inner)
}

fn Pair.link(edit self, parent: Int, child: Int) -> Bool {
  plan = @graph.plan_link(u32(parent), u32(child), names: 1) else return false
  @graph.make_way(plan, (_, _) => {})
  position = @graph.add_link(u32(parent), u32(child))
  @links.push(PlainLink { parent: u32(parent), child: u32(child), position })
  true
}

fn Pair.checked_link(edit self, parent: Int, child: Int) {
  would_loop = plainly_inside(@links, u32(parent), u32(child))
  expect @link(parent, child) == not would_loop
  expect @links.all(link => @graph.order.rank(link.parent) < @graph.order.rank(link.child))
}

// Links the folders from `first` to `last`, each inside the one before.
fn Pair.nest(edit self, first: Int, last: Int) {
  for id in first..last { expect @link(id, id + 1) }
}

// Removes a link, and sometimes closes the gaps in its parent.
fn Pair.unlink(edit self, index: Int, closes_gaps: Bool) {
  removed = @links.remove(index)
  @graph.remove_link(removed.parent, removed.position, removed.child)
  if not closes_gaps { return }

  @graph.close_gaps(removed.parent)
  var position: u32 = 0
  for edit link in @links {
    if link.parent != removed.parent { continue }
    link.position = position
    position += 1
  }
}

fn try_every_link(pair: Pair, depth: Int) {
  for parent in 1..=4 {
    for child in 1..=4 {
      var next = copy pair
      next.checked_link(parent, child)
      if depth > 1 and next.links.size > pair.links.size { try_every_link(next, depth - 1) }
    }
  }
}

test "every series of four links among four folders is refused exactly when it loops" {
  try_every_link(folders(4), 4)
}

test "random links are refused exactly when they loop, as others come and go" (seed: u32) {
  var rng = random.new(seed)
  count = rng.between(2, 40)
  var pair = folders(count)
  for _ in 0..150 {
    if pair.links.size > 0 and rng.chance(0.25) {
      pair.unlink(rng.below(pair.links.size), rng.chance(0.3))
    }

    pair.checked_link(1 + rng.below(count), 1 + rng.below(count))
  }
}

test "searches up are right too, as links come and go" (seed: u32) {
  var rng = random.new(seed)
  count = rng.between(2, 30)
  var pair = folders(count + 1)
  _ = pair.graph.remove_folder(u32(count + 1))
  pair.graph.parents = pair.graph.list_parents()

  // Each folder starts with more links to a file than a search down follows at once.
  for parent in 1..=count {
    for _ in 0..rng.below(2 * batch_size) { _ = pair.graph.add_link(u32(parent), u32(count + 1)) }
  }

  for _ in 0..150 {
    if pair.graph.parents is none and rng.chance(0.5) {
      pair.graph.parents = pair.graph.list_parents()
    }

    if pair.links.size > 0 and rng.chance(0.4) { pair.unlink(rng.below(pair.links.size), false) }
    pair.checked_link(1 + rng.below(count), 1 + rng.below(count))
  }
}

test "a search up follows links that have moved, and not those that have gone" {
  var pair = folders(1200)
  pair.nest(1, 1197)
  expect pair.link(1197, 1199) and pair.link(1197, 1200) and not pair.link(1200, 1)
  expect pair.graph.parents is not none

  pair.unlink(1196, true)
  expect not pair.link(1200, 1) and pair.link(1199, 1)
}

test "a search up doesn't take a new folder for the freed one whose id it has" {
  var pair = folders(1200)
  pair.nest(1, 1197)
  expect pair.link(1197, 1199) and pair.link(1199, 1200) and not pair.link(1200, 1)
  expect pair.graph.parents is not none

  pair.unlink(1196, false)
  _ = pair.graph.remove_folder(1199)
  pair.links.pop()

  // The link up from 1200 is still listed, and only counts if the new 1199 holds 1200 too.
  held = each(1198, 1200)
  pair.graph.add_folder(1199, 1197, (_, _) => {})
  expect pair.link(1197, 1199) and pair.link(1199, held)
  expect pair.link(1200, 1) == (held != 1200)
}

test "a search up follows a link to its new child, and not to its old one" {
  var pair = folders(1200)
  pair.nest(1, 1198)
  expect not pair.link(1198, 1) and pair.graph.parents is not none

  pair.graph.replace_link(1197, 0, 1199)
  expect not pair.link(1199, 1) and pair.link(1198, 1)
}

test "a search up follows each link once, whatever has come and gone" (seed: u32) {
  var rng = random.new(seed), pair = folders(6)
  pair.graph.parents = pair.graph.list_parents()
  if edit pair.graph.parents is some(parents) { parents.limit = 10_000 }

  // Each link is to a later folder, so the order stays as it is.
  for _ in 0..200 {
    parent = rng.between(1, 5)
    child = rng.between(parent + 1, 6)
    match (rng.below(6), pair.links.find_where(link => link.parent == parent)) {
      (0..=1, some(index)) => pair.unlink(index, rng.chance(0.5))
      (2, some(index)) => {
        pair.links[index].child = u32(child)
        pair.graph.replace_link(u32(parent), pair.links[index].position, u32(child))
      }
      (3, _) if pair.links.all(link => link.child != parent) => {
        _ = pair.graph.remove_folder(u32(parent))
        pair.links.retain(link => link.parent != parent)
        pair.graph.add_folder(u32(parent), u32(parent - 1), (_, _) => {})
      }
      else => expect pair.link(parent, child)
    }
  }

  // The goal comes before them all, so the search finds all that holds the last one.
  pair.graph.grow_to(8)
  pair.graph.add_folder(7, ends, (_, _) => {})
  var up = pair.graph.start_search(:up, 6, 7)
  while not up.is_finished() { expect not pair.graph.advance(edit up) }
  expect up.links_followed == pair.links.count(link => plainly_inside(pair.links, 6, link.child))
}

test "stale links up don't pile up" {
  var pair = folders(2)
  pair.graph.parents = pair.graph.list_parents()
  for _ in 0..100 {
    expect pair.link(1, 2)
    pair.unlink(0, true)
  }

  expect pair.graph.parents is none
}

test "the order stays right when only one search finishes" {
  // One chain is far longer than the head start. Which one decides the search that's cut short.
  split = each(5, 1295)
  var pair = folders(1300)
  pair.nest(1, split)
  pair.nest(split + 1, 1300)
  pair.checked_link(1300, 1)
  expect pair.graph.loop_checks.folders_reordered == 5

  // The loop's far end is beyond the head start too.
  pair.checked_link(split, split + 1)
  expect pair.links.size == 1299
}

test "a link that agrees with the order follows no links" {
  var pair = folders(100)
  pair.nest(1, 100)
  expect pair.link(1, 100)
  expect pair.graph.loop_checks == LoopChecks { checks: 100 }
}

test "a repair leaves alone the folders that aren't between the link's ends" {
  var pair = folders(202)
  pair.nest(1, 100)
  pair.nest(103, 202)
  expect pair.link(100, 102) and pair.link(101, 103) and pair.link(102, 101)
  expect pair.graph.loop_checks.links_followed == 1
  expect pair.graph.loop_checks.folders_reordered == 1
}

test "a large folder that keeps being linked soon needs no more searches" {
  (size, most_searches) = each((1000, 16), (3000, 32))
  var pair = folders(size + 1000)
  pair.nest(1, size)
  for parent in size + 1..=size + 1000 { expect pair.link(parent, 1) }
  expect pair.graph.loop_checks.searches <= most_searches
}

test "a folder a little larger than a batch moves at its first search, once the links up are listed" {
  var pair = folders(200)
  pair.nest(1, 100)
  pair.graph.parents = pair.graph.list_parents()
  expect pair.link(101, 1) and pair.graph.loop_checks.folders_reordered == 101

  for parent in 102..=200 { expect pair.link(parent, 1) }
  expect pair.graph.loop_checks.searches == policy.high_demand
}

test "the credit is spent only on a folder that's in demand" {
  var pair = folders(3010)
  pair.nest(1, 3000)
  credit = pair.graph.policy.credit
  for parent in 3001..3000 + policy.high_demand { expect pair.link(parent, 1) }
  expect pair.graph.policy.credit > credit

  expect pair.link(3005, 1) and pair.graph.is_in_order(3010, 1)
  expect pair.graph.policy.credit < credit - 2000
}

test "a folder goes just past its new parent, unless it has many names" {
  (names, follows) = each((1, 2), (7, 2), (8, 3))
  var graph = folders(3).graph
  plan = graph.plan_link(2, 1, u32(names)) else panic("there are no links")
  graph.make_way(plan, (_, _) => {})
  expect graph.order.previous(1) == follows
}

test "a deep folder that keeps taking links soon needs no more searches" {
  var pair = folders(2000)
  pair.nest(1001, 2000)
  for child in reverse 1..=1000 { expect pair.link(2000, child) }
  expect pair.graph.loop_checks.searches <= 16
}
