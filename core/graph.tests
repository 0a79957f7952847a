import random

data PlainLink { parent: u32, child: u32, id: u32 }

// A Graph beside a plain list of its links.
type Pair { graph: Graph, links: List<PlainLink> = [] }

// Makes the folders from 1 to `count`, in that order and with no links.
fn folders(count: Int) -> Pair {
  var graph = Graph.new()
  for id in 1..=count {
    graph.add_folder(u32(id), u32(id - 1), 0, (_, _) => {})
  }

  Pair { graph }
}

// The plain answer, which knows nothing of the order.
fn is_inside(links: [PlainLink], inner: u32, outer: u32) -> Bool {
  var reached = Set.of([outer]), size = 0
  while reached.size > size {
    size = reached.size
    for link in links {
      if reached.has(link.parent) { reached.add(link.child) }
    }
  }

  reached.has(inner)
}

fn Pair.link(edit self, parent: Int, child: Int) -> Bool {
  plan = @graph.plan_link(u32(parent), u32(child)) else return false
  id = @graph.add_planned_link(plan, (_, _) => {})
  @links.push(PlainLink { parent: u32(parent), child: u32(child), id })
  true
}

fn Pair.checked_link(edit self, parent: Int, child: Int) {
  would_loop = is_inside(@links, u32(parent), u32(child))
  expect @link(parent, child) == not would_loop
  expect @links.all(link => @graph.order.rank(link.parent) < @graph.order.rank(link.child))
}

// Links the folders from `first` to `last`, each inside the one before.
fn Pair.nest(edit self, first: Int, last: Int) {
  for id in first..last { expect @link(id, id + 1) }
}

fn try_every_link(pair: Pair, depth: Int) {
  for parent in 1..=4 {
    for child in 1..=4 {
      var next = copy pair
      next.checked_link(parent, child)
      if depth > 1 and next.links.size > pair.links.size { try_every_link(next, depth - 1) }
    }
  }
}

test "every series of four links among four folders is refused exactly when it loops" {
  try_every_link(folders(4), 4)
}

test "random links are refused exactly when they loop, as others come and go" (seed: u32) {
  var rng = random.new(seed)
  count = rng.between(2, 40)
  var pair = folders(count)
  for _ in 0..150 {
    if pair.links.size > 0 and rng.chance(0.25) {
      pair.graph.remove_link(pair.links.swap_remove(rng.below(pair.links.size)).id)
    }

    pair.checked_link(1 + rng.below(count), 1 + rng.below(count))
  }
}

test "the order stays right when only one search finishes" {
  // One chain is far longer than the allowance. Which one decides the search that's cut short.
  split = each(5, 295)
  var pair = folders(300)
  pair.nest(1, split)
  pair.nest(split + 1, 300)
  pair.checked_link(300, 1)
  expect pair.graph.loop_checks.folders_reordered == 5

  // The loop's far end is beyond the allowance too.
  pair.checked_link(split, split + 1)
  expect pair.links.size == 299
}

test "a link that agrees with the order follows no links" {
  var pair = folders(100)
  pair.nest(1, 100)
  expect pair.link(1, 100)
  expect pair.graph.loop_checks == LoopChecks { checks: 100 }
}

test "a repair leaves alone the folders that aren't between the link's ends" {
  var pair = folders(202)
  pair.nest(1, 100)
  pair.nest(103, 202)
  expect pair.link(100, 102) and pair.link(101, 103) and pair.link(102, 101)
  expect pair.graph.loop_checks.links_followed == 2
  expect pair.graph.loop_checks.folders_reordered == 2
}

test "a large folder that keeps being linked soon needs no more searches" {
  var pair = folders(2000)
  pair.nest(1, 1000)
  for parent in 1001..=2000 { expect pair.link(parent, 1) }
  expect pair.graph.loop_checks.searches <= 16
}

test "a deep folder that keeps taking links soon needs no more searches" {
  var pair = folders(2000)
  pair.nest(1001, 2000)
  for child in reverse 1..=1000 { expect pair.link(2000, child) }
  expect pair.graph.loop_checks.searches <= 16
}
