// The terms that the graph's claims are written in.

part of graph

pub spec fn Graph.rank_of(self, id: u32) -> Int { @order.rank_of(id) }

pub spec fn Graph.has_folder(self, id: u32) -> Bool { @order.rank_of(id) != 0 }

// What an id holds, with its gaps.
pub spec fn Graph.row(self, id: u32) -> [u32] {
  if id < @links.size { @links[id] } else { [] }
}

pub spec fn Graph.turn_of(self, id: u32) -> Int {
  if @has_folder(id) { @rank_of(id) } else { order.rank_limit }
}

pub spec fn Graph.has_same_folders(self, other: Graph) -> Bool {
  every id: u32 { @has_folder(id) == other.has_folder(id) }
}

pub spec fn Graph.has_same_order(self, other: Graph) -> Bool { identical(@order, other.order) }

// Whether the folders that were there before are still in the same order, whatever their ranks.
pub spec fn Graph.keeps_order(self, before: Graph) -> Bool {
  every a: u32 {
    every b: u32 {
      if before.rank_of(a) < before.rank_of(b) {
        @rank_of(a) < @rank_of(b) or not before.has_folder(a)
      }
    }
  }
}

// Whether a new folder comes before all that came after `anchor`.
pub spec fn Graph.is_next_after(self, id: u32, anchor: u32, before: Graph) -> Bool {
  every other: u32 {
    if before.rank_of(anchor) < before.rank_of(other) { @rank_of(id) < @rank_of(other) }
  }
}

// Whether an id isn't a folder and has no links to it, so that it can take any rank.
pub spec fn Graph.is_blank(self, id: u32) -> Bool {
  0 < id < @links.size
    and not @has_folder(id)
    and every parent: u32 { not has_link(@links, parent, id) }
}

pub spec fn Graph.agrees_with(self, parent: u32, child: u32) -> Bool {
  not @has_folder(child) or @order.rank_of(parent) < @order.rank_of(child)
}

// Whether the order is the same, and every folder holds the same things.
pub spec fn Graph.has_same_links(self, other: Graph) -> Bool {
  identical(@order, other.order)
    and @links == other.links
    and @vertices.size == other.vertices.size
    and every id in 0..@vertices.size {
      identical(@vertices[id].children, other.vertices[id].children)
        and @vertices[id].gaps == other.vertices[id].gaps
    }
}

// What holds between calls.
pub spec fn Graph.is_sound(self) -> Bool {
  opaque

  claim if result {
    @links.size <= 1 << 32
      and not @has_folder(gap)
      and (every id: u32 { id < @links.size or not @has_folder(id) })
      and (every id: u32 { @has_folder(id) or @row(id).size == 0 })
      and every parent: u32 {
        every child: u32 {
          if has_link(@links, parent, child) { @has_folder(parent) and child < @links.size }
        }
      }
  }

  @is_in_order_throughout()
    and @knows_parents()
    and (every vertex in @vertices { vertex.found_by is none })
    and every id: u32 { @has_folder(id) or @row(id).size == 0 }
}

// Whether `links` is what the vertices hold, and each of them agrees with the order.
spec fn Graph.is_in_order_throughout(self) -> Bool {
  @vertices.size == @links.size
    and (every id in 0..@links.size { @vertices[id].children.ids() == @links[id] })
    and is_order_for(@order, @links)
}

spec fn is_order_for(order: Order, links: Links) -> Bool {
  order.is_sound()
    and links.size <= 1 << 32
    and (every id: u32 { id < links.size or order.rank_of(id) == 0 })
    and every parent: u32 {
      every child: u32 {
        if has_link(links, parent, child) {
          order.rank_of(parent) != 0
            and child < links.size
            and (order.rank_of(child) == 0 or order.rank_of(parent) < order.rank_of(child))
        }
      }
    }
}

spec fn Graph.knows_parents(self) -> Bool {
  if @parents is some(parents) { parents.is_linked() and parents.lists_all(@links, @order) }
}

// Whether each child's list runs through just its own links, from the newest to the oldest.
spec fn Parents.is_linked(self) -> Bool {
  @links.size > 0
    and @links[no_link].child == gap
    and (every child in 1..@first.size { @is_link_of(child, @first[child]) })
    and (every at, link in @links {
      if link.child != gap {
        link.child < @first.size
          and at <= @first[link.child]
          and link.next < at
          and @is_link_of(link.child, link.next)
      }
    })
    and every newer in 0..@links.size {
      every older in 0..newer {
        if @links[older].child == @links[newer].child and @links[newer].child != gap {
          older <= @links[newer].next
        }
      }
    }
}

spec fn Parents.is_link_of(self, child: Int, link: u32) -> Bool {
  link == no_link or (link < @links.size and @links[link].child == child)
}

spec fn Parents.lists(self, parent: Int, position: Int, child: u32) -> Bool {
  any link in @links {
    link.parent == parent and link.position == position and link.child == child
  }
}

spec fn Parents.lists_row(self, parent: Int, children: [u32], order: Order) -> Bool {
  every position, child in children { order.rank_of(child) == 0 or @lists(parent, position, child) }
}

// Whether every link to a folder is in that folder's list.
spec fn Parents.lists_all(self, links: Links, order: Order) -> Bool {
  every parent, children in links { @lists_row(parent, children, order) }
}
