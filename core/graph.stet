// What each folder holds, and an order in which every folder comes before all that's inside it.
//
// This file keeps each folder's children. parents.stet lists the links up, search.stet checks a new
// link for a loop and repairs the order, and policy.stet decides how much work that's worth.

part graph_rules, parents, search, search_rules

import bitset { BitSet }
import ./children { Children, gap }
import ./links { Links, has_link, inside_is_transitive, is_inside, is_passed_down, link_is_inside }
import ./order { Order, are_distinct, ends }
import ./policy { History, Policy, up_cost }

// `gaps` counts the children that have been removed. `found_by` is only set during a check.
type Vertex {
  children: Children = Children.new(),
  gaps: u32 = 0,
  history: History = History.new(),
  found_by: Direction? = none,
}

// Files have ids here too, but aren't in the order. `links` is for the proofs, and has just the
// vertices' children.
pub type Graph {
  order: Order = Order.new(),
  vertices: List<Vertex> = [],
  pub readonly links: ProofOnly<Links> = proof_only([]),
  parents: Parents? = none,
  policy: Policy = Policy.new(),
  pub readonly loop_checks: LoopChecks = LoopChecks {},
}

pub fn Graph.new() -> Graph {
  claim result.is_sound() and result.links.size == 0

  Graph {}
}

// Makes room for the ids below `count`.
pub fn Graph.grow_to(edit self, count: Size) {
  require count <= 1 << 32
  proved require @is_sound()
  claim @is_sound() and every id: u32 { @rank_of(id) == (old self).rank_of(id) }
  claim @links == links.grown_to(old @links, count)

  @vertices.grow_to(count, Vertex {})
  @links = proof_only(links.grown_to(@links, count))
  @order.grow_to(count)
  if edit @parents is some(parents) { parents.first.grow_to(count, no_link) }
}

// Puts a folder with no links straight after `anchor` in the order. With its parent as the anchor,
// it's as early as it can be, so most older folders can be linked into it with no search.
pub fn Graph.add_folder(edit self, id: u32, anchor: u32, ranked: fn(u32, Int)) {
  proved require @is_sound() and @is_blank(id) and (anchor == ends or @has_folder(anchor))
  claim @is_sound() and @links == old @links and @agrees_with(anchor, id)
  claim @keeps_order(old self) and @is_next_after(id, anchor, old self)
  claim every other: u32 {
    @has_folder(other) == (other == id or (old self).has_folder(other))
  }

  @order.insert_sibling(anchor, id, @children(anchor).size, ranked)
}

// Adds a folder with no links and a saved rank, which has to be the highest so far.
pub fn Graph.restore_folder(edit self, id: u32, rank: Int) {
  proved require @is_sound() and @is_blank(id)
  claim @is_sound() and @links == old @links
  claim every other: u32 {
    @has_folder(other) == (other == id or (old self).has_folder(other))
  }

  @order.restore(id, rank)
}

// Removes a folder that has no parents, and returns what it held.
pub fn Graph.remove_folder(edit self, id: u32) -> Children {
  proved require @is_sound() and @has_folder(id)
  claim @is_sound() and result.ids() == (old @links)[id]
  claim @links == (old @links).with_item_at(id, [])
  claim every other: u32 {
    @has_folder(other) == (other != id and (old self).has_folder(other))
  }

  @order.remove(id)
  @reuse_positions(id)
  @links = proof_only(@links.with_item_at(id, []))
  replace(edit @vertices[id], Vertex {}).children
}

pub fn Graph.is_folder(self, id: u32) -> Bool {
  claim result == @has_folder(id)

  @order.rank(id) != 0
}

pub fn Graph.is_in_order(self, parent: u32, child: u32) -> Bool {
  claim if result { @agrees_with(parent, child) }

  @order.rank(parent) < @order.rank(child)
}

// Returns a number that's lower for a folder than for anything in it, even a file.
pub fn Graph.turn(self, id: u32) -> Int {
  claim result == @turn_of(id)

  if @is_folder(id) { @order.rank(id) } else { order.rank_limit }
}

// Returns what a folder holds, with a `gap` for each link that has been removed.
pub fn Graph.children(self, id: u32) -> [u32] {
  claim if @is_sound() { id < @links.size and result == @links[id] }

  @vertices[id].children.ids()
}

pub fn Graph.child_count(self, id: u32) -> Size { @children(id).size - @vertices[id].gaps }

pub fn Graph.prefetch_children(self, id: u32) { @vertices.prefetch(id) }

pub fn Graph.prefetch_rank(self, id: u32) { @order.prefetch(id) }

// Adds a link that agrees with the order, and returns its position among the parent's.
pub fn Graph.add_link(edit self, parent: u32, child: u32) -> u32 {
  require @is_in_order(parent, child) or not @is_folder(child)
  proved require @is_sound() and @has_folder(parent) and child != gap and child < @links.size
  proved require @agrees_with(parent, child)
  claim @is_sound() and @has_same_order(old self)
  claim @links == (old @links).with_item_at(parent, (old @links)[parent] + [child])

  position = u32(@children(parent).size)
  @vertices[parent].children.push(child)
  @links = proof_only(@links.with_item_at(parent, @links[parent] + [child]))
  @add_link_up(parent, position, child)
  @policy.earn_credit()
  position
}

// Has a link lead to another child, which agrees with the order too.
pub fn Graph.replace_link(edit self, parent: u32, position: u32, child: u32) {
  require @children(parent)[position] != gap
  require @is_in_order(parent, child) or not @is_folder(child)
  proved require @is_sound() and @has_folder(parent) and child != gap and child < @links.size
  proved require @agrees_with(parent, child)
  claim @is_sound() and @has_same_order(old self)
  claim @links
    == (old @links).with_item_at(parent, (old @links)[parent].with_item_at(position, child))

  @reuse_positions(parent)
  @vertices[parent].children.ids()[position] = child
  @links = proof_only(@links.with_item_at(parent, @links[parent].with_item_at(position, child)))
  @add_link_up(parent, position, child)
}

pub fn Graph.remove_link(edit self, parent: u32, position: u32, child: u32) {
  require child != gap and @children(parent)[position] == child
  proved require @is_sound()
  claim @is_sound() and @has_same_order(old self)
  claim @links
    == (old @links).with_item_at(parent, (old @links)[parent].with_item_at(position, gap))

  edit vertex = @vertices[parent]
  vertex.children.ids()[position] = gap
  vertex.gaps += 1
  @links = proof_only(@links.with_item_at(parent, @links[parent].with_item_at(position, gap)))
}

// Takes up a position, as a link that was added and then removed would.
pub fn Graph.add_gap(edit self, parent: u32) {
  proved require @is_sound() and @has_folder(parent)
  claim @is_sound() and @has_same_order(old self)
  claim @links == (old @links).with_item_at(parent, (old @links)[parent] + [gap])

  @vertices[parent].children.push(gap)
  @vertices[parent].gaps += 1
  @policy.earn_credit()
  @links = proof_only(@links.with_item_at(parent, @links[parent] + [gap]))
}

// Moves a folder's links forward over the gaps between them.
pub fn Graph.close_gaps(edit self, parent: u32) {
  proved require @is_sound()
  claim @is_sound() and @has_same_order(old self)
  claim @links == (old @links).with_item_at(parent, (old @links)[parent].filter(id => id != gap))

  @reuse_positions(parent)
  children = replace(edit @vertices[parent].children, Children.new())
  @vertices[parent].gaps = 0
  @links = proof_only(@links.with_item_at(parent, []))
  for child in children.ids() {
    invariant @is_sound() and @has_same_order(old self)

    if child != gap { _ = @add_link(parent, child) }
  }
}
