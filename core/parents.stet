// The links up, from each folder to its parents. Only a search up follows them, so they aren't
// listed until one needs them.

part of graph

// Link 0 is never used, so that this can end a list.
const no_link: u32 = 0

// `child` is for the proofs. It says whose list the link is in, and is `gap` if it's in none.
type UpLink {
  parent: u32 = 0,
  position: u32 = 0,
  next: u32 = no_link,
  child: ProofOnly<u32> = proof_only(gap),
}

// Each folder's links up, as a linked list that starts in `first`. Removing a link doesn't touch
// them, so one only counts while the parent has the child at that position, and is listed twice if
// the child comes back there. That only happens in the parents that are in `reused`. They're thrown
// away when there are `limit` of them, since most may be stale by then.
type Parents {
  first: List<u32>,
  links: List<UpLink> = [UpLink {}],
  reused: BitSet = BitSet.new(),
  limit: Size = 0,
}

fn Parents.add(edit self, parent: u32, position: u32, child: u32) {
  proved require @is_linked() and child != gap
  claim @is_linked() and @lists(parent, position, child)
  claim @first.size == old @first.size and (old @links).is_prefix_of(@links)

  next = replace(edit @first[child], u32(@links.size))
  @links.push(UpLink { parent, position, next, child: proof_only(child) })
}

fn Graph.list_parents(self) -> Parents {
  proved require @is_in_order_throughout()
  claim result.is_linked() and result.lists_all(@links, @order)

  var parents = Parents { first: List.filled(@vertices.size, no_link) }, work = @vertices.size
  for parent, vertex in @vertices {
    work += vertex.children.ids().size
    for position, child in vertex.children.ids() {
      invariant parents.lists_row(parent, @links[parent][..position], @order)

      if @is_folder(child) { parents.add(u32(parent), u32(position), child) }
    }
  }

  // So the links that are added before the next listing pay for it.
  parents.limit = parents.links.size + 2 * work
  parents
}

// Returns the link that follows another in a child's list, or its first.
fn Parents.after(self, child: u32, link: u32) -> edit u32 {
  if link == no_link { @first[child] } else { @links[link].next }
}

inline fn Graph.add_link_up(edit self, parent: u32, position: u32, child: u32) {
  if edit @parents is some(parents) and @order.rank(child) != 0 {
    parents.add(parent, position, child)
    if parents.links.size >= parents.limit { @parents = none }
  }
}

inline fn Graph.reuse_positions(edit self, parent: u32) {
  if edit @parents is some(parents) { parents.reused.add(parent) }
}
