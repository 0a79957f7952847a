// The files and folders on a disk, which are its nodes. This layer knows them by id, and not by
// path.
//
// Each node is one chain. A folder's tag is its rank in the order, and a file's tag is 0.

part mounting, volume_rules

import bitset { BitSet }
import ./children { Children, gap }
import ./disk { BlockCount, BlockDisk, Chain, Loader, blocks_for }
import ./folder { Folders, Record, Records, records_in, removed_head }
import ./folder_keys { no_key }
import ./graph { Graph, Plan }
import ./index { Entry, Index, Place, likely_key }
import ./links { has_link, is_inside, name_count, names_are_links }
import ./name { Name }
import ./order
import ./problem { Damage, Problem }
import ./routes { Routes, root_route }

pub const root = Place { node: 1, key: 1 }

// A node is half of a cache line. `links` counts the names that refer to it, and `key` is as in a
// Place. `is_live` is for the proofs, and is true until the node is freed.
pub type Node {
  pub readonly chain: Chain,
  pub readonly links: u32 = 0,
  key: u32 = no_key,
  pub readonly is_live: ProofOnly<Bool> = proof_only(true),
}

fn no_node() -> Node { Node { chain: disk.no_chain, is_live: proof_only(false) } }

pub fn Node.is_folder(self) -> Bool { @key != no_key }

// One of a folder's names, as the graph has it.
pub data Link { parent: u32, position: u32, child: u32 }

// Counts of all the nodes on the disk.
pub data Totals { folders: Size = 0, files: Size = 0, file_bytes: Size = 0 }

fn Totals.count(edit self, node: Node, change: Int) {
  if node.is_folder() {
    @folders += change
  } else {
    @files += change
    @file_bytes += change * node.chain.size
  }
}

// A node's id is its index in `nodes`, and is its id in the graph too. The order keeps id 0 for
// itself. `vacant` lists the ids of freed nodes, and `holds` counts the steps of handles' routes
// that refer to each node. An orphan is a node that has no name, and isn't the root.
//
// `held_orphans` has those that a route still holds. All that only handles keep is one of them or
// is inside one, so a report of the whole disk starts there to find what it has to leave out.
pub type Volume {
  pub readonly disk: BlockDisk,
  pub readonly graph: Graph = Graph.new(),
  pub readonly index: Index = Index.new(),
  folders: Folders = Folders.new(),
  pub readonly nodes: List<Node> = [no_node()],
  vacant: List<u32> = [],
  holds: List<Size> = [],
  pub readonly held_orphans: Set<u32> = Set(),
  pub readonly totals: Totals = Totals {},
}
  claim every method { @disk.bytes.size == old @disk.bytes.size }

pub fn Volume.format(blocks: BlockCount) -> Volume {
  claim result.is_sound() and result.has_no_holds()

  var volume = Volume { disk: BlockDisk.format(blocks) }
  volume.graph.grow_to(volume.nodes.size)
  _ = volume.add_folder(volume.disk.create(), order.ends, root.key)
  volume
}

// Returns what has this name in a folder.
pub inline fn Volume.find(self, parent: Place, name: Name) -> Place? {
  if not parent.is_folder() { fail Problem.not_a_folder }
  @index.find(parent.key, name)?.place
}

// Does what `find` does, and gives the name's position too. If `find` calls this, the proof of
// `walk.follow` needs a longer search.
inline fn Volume.find_entry(self, parent: Place, name: Name) -> Entry? {
  if not parent.is_folder() { fail Problem.not_a_folder }
  @index.find(parent.key, name)
}

// Nothing is proved about the table of names, so a place that it gave is checked before it's used.
pub inline fn Volume.confirm(self, place: Place) {
  claim if @is_sound() { @has_place(place) }

  if @nodes[place.node].key != place.key or @is_unused(place.node) {
    panic("a name led to something that has been freed")
  }
}

// Returns the link that a name stands for.
pub fn Volume.find_link(self, parent: Place, name: Name) -> Link {
  claim succeeds == (@find(parent, name) returns some(_))
  claim if succeeds and @is_sound() { @has_link_at(result) }
  claim if succeeds {
    result.parent == parent.node and @find(parent, name)?.node == result.child
  }

  @link_of(parent, @find_entry(parent, name) else fail Problem.missing)
}

// Returns the link of one of a folder's entries, after checking the table's word for it.
inline fn Volume.link_of(self, parent: Place, entry: Entry) -> Link {
  Entry { place, position } = entry
  if place.node == gap or @graph.children(parent.node)[position] != place.node {
    panic("a name doesn't have the link that the table says")
  }

  Link { parent: parent.node, position, child: place.node }
}

// Calls `visit` with each name in a folder, and the node that it leads to.
pub fn Volume.each_name(self, parent: Place, visit: fn([u8], u32)) {
  if not parent.is_folder() { fail Problem.not_a_folder }
  children = @graph.children(parent.node)
  @disk.view(@nodes[parent.node].chain, 0, bytes => {
    var position = 0
    for record in records_in(bytes) {
      if record.head != removed_head { visit(record.name.bytes, children[position]) }
      position += 1
    }
  })
}

// Starts to fetch a node and the ids of its children.
pub fn Volume.prefetch_contents(self, id: u32) {
  @nodes.prefetch(id)
  @graph.prefetch_children(id)
}

// Starts to fetch the nodes that were made just after a folder, which are often inside it.
pub fn Volume.prefetch_after(self, folder: Place) {
  for step in 0..4 { @nodes.prefetch(Int(folder.node) + 2 * step) }
}

// Starts to fetch what a new link to a node will need.
pub fn Volume.prefetch_child(self, place: Place) {
  @nodes.prefetch(place.node)
  @graph.prefetch_rank(place.node)
}

// Starts to fetch what a change to a folder's names will need.
pub fn Volume.prefetch_parent(self, place: Place) {
  @prefetch_contents(place.node)
  @graph.prefetch_rank(place.node)
  @folders.prefetch(place.node)
}

fn save_rank(edit disk: BlockDisk, nodes: [Node], id: u32, rank: Int) {
  disk.set_tag(nodes[id].chain, u64(rank))
}

// Gives an id to a node whose chain has just been made. It's an orphan until it's given a name.
fn Volume.add_node(edit self, node: Node) -> u32 {
  proved require @has_right_ids()
    and @has_right_links([])
    and @has_right_totals(node.chain.blocks())
  proved require @has_right_held_orphans() and node.is_live and node.links == 0
  claim @has_right_ids()
    and @has_right_links([])
    and @has_right_totals(0)
    and @has_right_held_orphans()
  claim @graph.has_same_folders(old @graph) and @has_added(result, old self)
  claim every other: u32 {
    @graph.rank_of(other) == (old @graph).rank_of(other)
      and @graph.row(other) == (old @graph).row(other)
  }

  claim identical(@nodes[result], node) and @graph.is_blank(result)

  id = @vacant.pop() else {
    @nodes.push(no_node())
    @graph.grow_to(@nodes.size)
    @folders.grow_to(@nodes.size)
    u32(@nodes.size - 1)
  }

  proof names_are_links(old @graph.links, id)
  @nodes[id] = node
  @totals.count(node, 1)
  id
}

// Makes a folder of a chain that has just been made, and puts it straight after `anchor` in the
// order.
fn Volume.add_folder(edit self, chain: Chain, anchor: u32, wanted_key: u32) -> Place {
  proved require @has_right_ids() and @has_right_links([]) and @has_right_totals(chain.blocks())
  proved require @has_right_folders() and @has_right_held_orphans()
  proved require anchor == order.ends or @graph.has_folder(anchor)
  claim @is_counted([]) and @has_added(result.node, old self) and @graph.has_folder(result.node)
  claim anchor == order.ends or @graph.agrees_with(anchor, result.node)
  claim @graph.keeps_order(old @graph) and @graph.is_next_after(result.node, anchor, old @graph)
  claim @nodes[result.node].chain == chain and @disk.used() == (old @disk).used()

  key = @index.add_folder(wanted_key)
  node = @add_node(Node { chain, key })
  @graph.add_folder(node, anchor, (moved, rank) => save_rank(edit @disk, @nodes, moved, rank))
  Place { node, key }
}

// Fails unless a folder can take a new name, perhaps in place of another, and leave `other_blocks`
// free.
inline fn Volume.check_new_name(
  self,
  parent: Place,
  name: Name,
  other_blocks: Int,
  replaced: [u8]? = none,
) {
  if @find(parent, name) is not none { fail Problem.name_taken }
  chain = @nodes[parent.node].chain
  if folder.can_append(@disk, chain, name.bytes, other_blocks) { return }
  needed = @folders.blocks_to_add(parent.node, chain, name.bytes, replaced)
  if needed + other_blocks > @disk.free_count() { fail Problem.disk_full }
}

fn Volume.add_name(edit self, parent: Place, name: Name, place: Place) {
  proved require @is_counted([]) and @graph.has_folder(parent.node) and @is_live(place.node)
  proved require @graph.agrees_with(parent.node, place.node)
  claim @is_counted([]) and @has_relinked(parent.node, place.node, 1, old self)

  if not folder.can_append(@disk, @nodes[parent.node].chain, name.bytes) { @compact(parent) }
  head = @nodes[place.node].chain.head
  folder.append(edit @disk, edit @nodes[parent.node].chain, name.bytes, head)
  @link_record(parent, name, place)
}

// Adds the link and the entry for a folder's next record, which is already on the disk.
inline fn Volume.link_record(edit self, parent: Place, name: Name, place: Place) {
  proved require @is_counted([]) and @graph.has_folder(parent.node) and @is_live(place.node)
  proved require @graph.agrees_with(parent.node, place.node)
  claim @is_counted([])
    and @has_relinked(parent.node, place.node, 1, old self)
    and @only_relinks(old self)
  claim @graph.links
    == (old @graph.links).with_item_at(parent.node, (old @graph).row(parent.node) + [place.node])

  position = @graph.add_link(parent.node, place.node)
  @count_link(place.node)
  @index.add(parent.key, name, Entry { place, position })
}

inline fn Volume.count_link(edit self, id: u32) {
  if @is_orphan(id) and @is_held(id) { @held_orphans.swap_remove(id) }
  @nodes[id].links += 1
}

// This may leave the node unused, for the caller to free or to give another name.
fn Volume.remove_name(edit self, parent: Place, name: Name, place: Place) {
  proved require @is_counted([])
  claim @is_counted([]) and @has_relinked(parent.node, place.node, -1, old self)
  claim has_link(old @graph.links, parent.node, place.node)

  position = @index.remove(parent.key, name).position
  @graph.remove_link(parent.node, position, place.node)
  @drop_link(place.node)
  chain = @nodes[parent.node].chain
  if @folders.remove(edit @disk, parent.node, chain, position, name.bytes) { @compact(parent) }
}

inline fn Volume.drop_link(edit self, id: u32) {
  @nodes[id].links -= 1
  if @is_orphan(id) and @is_held(id) { @held_orphans.add(id) }
}

fn Volume.compact(edit self, place: Place) {
  proved require @is_counted([]) and @graph.has_folder(place.node)
  claim @is_counted([]) and @has_relinked(place.node, gap, 0, old self)

  @folders.compact(edit @disk, place.node, edit @nodes[place.node].chain, moved => {
    for (name, _) in moved { @index.prefetch(place.key, name) }
    for (name, position) in moved { @index.set_position(place.key, name, position) }
  })

  @graph.close_gaps(place.node)
}

pub fn Volume.make_folder(edit self, parent: Place, name: Name) {
  proved require @is_sound()
  claim @is_sound() and @frees_nothing(old self) and @keeps_links(old self)
  claim @keeps_lengths(old self)
  claim if succeeds {
    (old self).is_new_name(parent, name) and @has_new_folder(parent.node, old self)
  } else {
    @has_same_contents(old self)
  }

  key = likely_key(parent.key, name)
  @index.prefetch_key(key)
  @check_new_name(parent, name, blocks_for(0))
  @confirm(parent)
  made = @add_folder(@disk.create(), parent.node, key)
  @add_name(parent, name, made)
  prove @has_one_more_link(parent.node, made.node, old self)
}

// Makes a file, or replaces the contents of the one that has this name.
pub fn Volume.write_file(edit self, parent: Place, name: Name, contents: [u8]) {
  proved require @is_sound()
  claim @is_sound() and @frees_nothing(old self) and @keeps_links(old self)
  claim if fails { @has_same_contents(old self) }
  claim if succeeds { @has_written(parent, name, contents.size, old self) }

  if @find(parent, name) is some(file) {
    @disk.prefetch_head(@nodes[file.node].chain.head)
    @prepare_size(file, contents.size)
    @disk.rewrite(edit @nodes[file.node].chain, contents)
    return
  }

  @check_new_name(parent, name, blocks_for(contents.size))
  @confirm(parent)
  var chain = @disk.create()
  @disk.rewrite(edit chain, contents)
  file = @add_node(Node { chain })
  @add_name(parent, name, Place { node: file, key: no_key })
  prove @has_one_more_link(parent.node, file, old self)
  prove @has_resized(file, contents.size, old self)
}

// Returns the graph's plan for a new name. A file can't make a loop.
inline fn Volume.plan_link(edit self, parent: Place, place: Place) -> Plan {
  proved require @is_sound()
  claim @is_sound() and @has_same_contents(old self)
  claim (fails :would_loop) == @would_loop(place, parent)
  claim succeeds == (parent.is_folder() and not @would_loop(place, parent))
  claim if succeeds {
    @has_place(parent)
      and @has_place(place)
      and @graph.can_follow(result)
      and result.is_for(parent.node, place.node)
  }

  if not parent.is_folder() { fail Problem.not_a_folder }
  @confirm(parent)
  @confirm(place)
  if not place.is_folder() { return graph.no_repairs(parent.node, place.node) }
  @graph.plan_link(parent.node, place.node, @nodes[place.node].links) else fail Problem.would_loop
}

inline fn Volume.make_way(edit self, take plan: Plan) {
  proved require @is_counted([]) and @graph.can_follow(plan)
  claim @is_counted([]) and @graph.agrees_with(plan.parent, plan.child)
  claim @graph.links == old @graph.links

  @graph.make_way(plan, (moved, rank) => save_rank(edit @disk, @nodes, moved, rank))
}

// Gives a node one more name.
pub fn Volume.link(edit self, place: Place, parent: Place, name: Name) {
  proved require @is_sound()
  claim @is_sound() and @frees_nothing(old self) and @keeps_lengths(old self)
  claim (fails :would_loop) == (old self).would_loop(place, parent)
  claim if (old self).can_link(place, parent, name) { succeeds }
  claim if succeeds {
    (old self).is_new_name(parent, name) and @has_one_more_link(parent.node, place.node, old self)
  } else {
    @has_same_contents(old self)
  }

  plan = @plan_link(parent, place)
  @check_new_name(parent, name, 0)
  @make_way(plan)
  @add_name(parent, name, place)
}

// Moves one of a node's names, and leaves its others alone.
pub fn Volume.move(edit self, parent: Place, name: Name, new_parent: Place, new_name: Name) {
  proved require @is_sound()
  claim @is_sound() and @frees_nothing(old self) and @keeps_lengths(old self)
  claim if (old self).find(parent, name) returns some(place) {
    (fails :would_loop) == (old self).would_loop(place, new_parent)
      and (succeeds or not (old self).can_link(place, new_parent, new_name))
      and (fails or @has_moved_link(parent.node, new_parent.node, place.node, old self))
  }

  claim if succeeds or fails :would_loop { (old self).find(parent, name) returns some(_) }
  claim if fails {
    @has_same_contents(old self)
  } else {
    (old self).is_new_name(new_parent, new_name)
  }

  place = @find(parent, name) else fail Problem.missing
  @prefetch_child(place)
  for changed in [parent, new_parent] { @disk.prefetch_head(@nodes[changed.node].chain.head) }

  // The old link can stay for the check. It leads into the folder, so no way out of it uses that
  // link.
  plan = @plan_link(new_parent, place)
  @check_new_name(new_parent, new_name, 0, if new_parent == parent { name.bytes } else { none })
  spec planned = @graph
  @remove_name(parent, name, place)
  proof graph.plan_outlasts_removals(@graph, planned, plan)
  @make_way(plan)
  @add_name(new_parent, new_name, place)
}

// Does what `move` does, but takes over the new name if it's there. What that led to may be freed,
// unless it's on one of the routes.
pub inline fn Volume.move_over(
  edit self,
  parent: Place,
  name: Name,
  new_parent: Place,
  new_name: Name,
  edit routes: Routes,
) {
  proved require @is_sound() and routes.is_sound(root_route)

  moved = @find_entry(parent, name) else fail Problem.missing
  replaced = @find_entry(new_parent, new_name) else return @move(parent, name, new_parent, new_name)
  plan = @plan_takeover(moved.place, new_parent, replaced.place)
  (link, taken) = (@link_of(parent, moved), @link_of(new_parent, replaced))
  if link == taken { return }

  @hold_routes(edit routes)
  @take_over(plan, name, link, new_name, taken)
}

// Fails unless `place` can take over a name in `parent` that leads to `replaced`.
fn Volume.plan_takeover(edit self, place: Place, parent: Place, replaced: Place) -> Plan {
  proved require @is_sound()
  claim @is_sound() and @has_same_contents(old self)
  claim if not parent.is_folder() {
    fails :not_a_folder
  } else if @would_loop(place, parent) {
    fails :would_loop
  } else if place.is_folder() == replaced.is_folder() {
    succeeds and @graph.can_follow(result) and result.is_for(parent.node, place.node)
  } else if place.is_folder() {
    fails :not_a_folder
  } else {
    fails :not_a_file
  }

  @prefetch_child(place)
  @prefetch_child(replaced)
  plan = @plan_link(parent, place)
  if place.is_folder() and not replaced.is_folder() { fail Problem.not_a_folder }
  if replaced.is_folder() and not place.is_folder() { fail Problem.not_a_file }
  plan
}

// Moves a name over another one, and frees all that's then unused. The other's record is changed
// where it lies, so this takes no room.
fn Volume.take_over(
  edit self,
  take plan: Plan,
  name: Name,
  link: Link,
  new_name: Name,
  taken: Link,
) {
  proved require @is_sound() and @has_link_at(link) and @has_link_at(taken) and link != taken
  proved require @graph.can_follow(plan) and plan.is_for(taken.parent, link.child)
  claim @is_sound() and @has_same_holds(old self) and @keeps_lengths(old self)
  claim @has_taken_over(link, taken, old self)

  proof links_are_live(self)
  @make_way(plan)

  // Removing a name may change the positions of the others, so it comes second. Freeing comes last,
  // since the old name may be inside what's replaced.
  @redirect(taken.parent, new_name, taken.position, link.child)
  @remove_name(@place_of(link.parent), name, @place_of(link.child))
  prove @has_replaced_link(link, taken, old self)
  spec relinked = self
  @free_if_unused(taken.child)
  proof moved_is_kept(self, relinked, old self, link, taken)
}

// Removes a name that leads to `place`, and frees all that's then unused.
pub fn Volume.unlink(edit self, parent: Place, name: Name, place: Place) {
  proved require @is_sound()
  claim @is_sound() and @has_same_holds(old self) and @keeps_lengths(old self)
  claim @has_one_less_link(parent.node, place.node, old self)
  claim every id: u32 {
    if @is_live(id) { (old self).is_live(id) }
  }

  @remove_name(parent, name, place)
  @free_if_unused(place.node)
}

// Makes a node with the same bytes as another, and with no name yet. A folder's duplicate has the
// same names for the same things, so it goes straight after the original in the order.
pub fn Volume.duplicate(edit self, original: u32) -> u32 {
  proved require @is_counted([]) and @is_live(original)
  claim @is_counted([])
    and @has_duplicated(original, result, (old @graph).row(original).size, old self)

  proof links_are_live(self)
  proof graph.parents_come_first(@graph)
  chain = @disk.duplicate(@nodes[original].chain)
  if not @nodes[original].is_folder() { return @add_node(Node { chain }) }

  made = @add_folder(chain, original, no_key)
  bytes = @disk.read(chain, 0, chain.size)
  var records = records_in(bytes)
  for position in 0..@graph.children(original).size {
    invariant @is_counted([]) and @has_duplicated(original, made.node, position, old self)
    invariant @graph.is_next_after(made.node, original, old @graph)

    name = next_name(edit records)
    child = @graph.children(original)[position]
    if child == gap {
      @graph.add_gap(made.node)
      @folders.count_removed(made.node, name.bytes)
    } else {
      @link_record(made, name, @place_of(child))
    }
  }

  made.node
}

// Has a name lead to another node. This may leave the one that it led to unused.
pub fn Volume.redirect(edit self, parent: u32, name: Name, position: u32, child: u32) {
  proved require @is_counted([]) and @graph.has_folder(parent) and @is_live(child)
  proved require @graph.agrees_with(parent, child)
  claim @is_counted([]) and @only_relinks(old self)
  claim every id: u32 {
    @graph.row(id)
      == if id == parent {
        (old @graph).row(id).with_item_at(position, child)
      } else {
        (old @graph).row(id)
      }
  }

  claim @nodes.size == old @nodes.size and every id in 0..@nodes.size {
    @nodes[id].links
      == (old @nodes)[id].links + Int(id == child) - Int(id == (old @graph).row(parent)[position])
  }

  proof links_are_live(self)
  original = @graph.children(parent)[position]
  head = @nodes[child].chain.head
  @folders.set_head(edit @disk, parent, @nodes[parent].chain, position, head)
  @graph.replace_link(parent, position, child)
  @drop_link(original)
  @count_link(child)
  @index.set_place(@nodes[parent].key, name, @place_of(child))
}

// Redirects each name in a node that leads to one of the keys of `duplicates`. A file has no names.
pub fn Volume.redirect_all(edit self, id: u32, duplicates: Map<u32, u32>) {
  proved require @is_counted([]) and @can_stand_in(duplicates)
  claim @is_counted([]) and @only_relinks(old self)
  claim is_redirected(@graph.row(id), (old @graph).row(id), duplicates)
  claim every other: u32 { other == id or @graph.row(other) == (old @graph).row(other) }

  if not @graph.children(id).any(child => duplicates.has(child)) { return }

  bytes = @disk.read(@nodes[id].chain, 0, @nodes[id].chain.size)
  var records = records_in(bytes)
  proof graph.parents_come_first(@graph)
  spec was = @graph.row(id)
  for position in 0..@graph.children(id).size {
    invariant @is_counted([]) and @only_relinks(old self)
    invariant @graph.row(id).size == was.size and every i in 0..was.size {
      @graph.row(id)[i] == if i < position { stand_in(duplicates, was[i]) } else { was[i] }
    }

    invariant every other: u32 { other == id or @graph.row(other) == (old @graph).row(other) }

    name = next_name(edit records)
    if duplicates.get(@graph.children(id)[position]) is some(duplicate) {
      @redirect(id, name, u32(position), duplicate)
    }
  }
}

fn next_name(edit records: Records) -> Name {
  records.next()?.name else panic("a folder has a record for each link and each gap")
}

fn Volume.place_of(self, id: u32) -> Place { Place { node: id, key: @nodes[id].key } }

fn Volume.is_orphan(self, id: u32) -> Bool { @nodes[id].links == 0 and id != root.node }

// Has every handle hold all of its route. This has to come before anything that may free a node.
pub fn Volume.hold_routes(edit self, edit routes: Routes) {
  proved require @is_sound() and routes.is_sound(root_route)
  claim @is_sound() and routes.is_sound(root_route) and routes.has_same_routes(old routes)
  claim identical(@nodes, old @nodes) and identical(@graph, old @graph)
  claim every id: u32 {
    @hold_count(id) - (old self).hold_count(id)
        == routes.hold_count(id) - (old routes).hold_count(id)
      and (routes.hold_count(id) > 0 or not routes.is_on_a_route(id))
  }

  nodes = routes.take_hold()
  for at, id in nodes {
    invariant every other: u32 {
      @hold_count(other) == (old self).hold_count(other) + nodes[..at].count_of(other)
    }

    @hold(id)
  }
}

// Keeps a node from being freed, until it's released.
fn Volume.hold(edit self, id: u32) {
  proved require @is_sound()
  claim @is_sound() and identical(@nodes, old @nodes) and identical(@graph, old @graph)
  claim every other: u32 {
    @hold_count(other) == (old self).hold_count(other) + Int(other == id)
  }

  if @is_unused(id) { panic("a route led through something that has been freed") }
  @holds.grow_to(Int(id) + 1, 0)
  @holds[id] += 1
}

pub fn Volume.release(edit self, id: u32) {
  proved require @is_sound()
  claim @is_sound() and @only_frees(old self)
  claim every other: u32 {
    @hold_count(other) == (old self).hold_count(other) - Int(other == id)
  }

  @holds[id] -= 1
  if @is_unused(id) { @held_orphans.swap_remove(id) }
  @free_if_unused(id)
}

fn Volume.is_held(self, id: u32) -> Bool { id < @holds.size and @holds[id] > 0 }

fn Volume.is_unused(self, id: u32) -> Bool { @is_orphan(id) and not @is_held(id) }

// Frees a node if nothing refers to it, and then all that only it referred to. Counting is enough
// for that, since there are no loops.
fn Volume.free_if_unused(edit self, first: u32) {
  proved require @is_counted([])
    and @is_live(first)
    and @is_live(root.node)
    and @uses_all_but([first])
  claim @is_sound() and @only_frees(old self)

  if not @is_unused(first) { return }

  var unused: List<u32> = [first]
  while not unused.is_empty() {
    invariant @is_counted([]) and @has_left_to_free(unused) and @only_frees(old self)

    id = unused.remove(unused.size - 1)
    children = @free(id)
    for child in children.ids() { @prefetch_contents(child) }
    for at, child in children.ids() {
      invariant @is_counted(children.ids()[at..]) and @has_left_to_free(unused)
      invariant @only_frees(old self)

      if child == gap { continue }
      proof names_are_links(@graph.links, child)
      @drop_link(child)
      if @is_unused(child) { unused.push(child) }
    }
  }
}

// Frees one node, and returns what it held, for the caller to drop those links.
inline fn Volume.free(edit self, id: u32) -> Children {
  proved require @is_counted([]) and @is_live(id) and not @is_used(id)
  claim @is_counted(result.ids()) and @only_frees(old self)
  claim every other: u32 {
    @is_live(other) == (other != id and (old self).is_live(other))
      and @is_used(other) == (old self).is_used(other)
  }

  node = @nodes[id]
  @nodes[id].is_live = proof_only(false)
  @totals.count(node, -1)
  @disk.destroy(node.chain)
  @vacant.push(id)
  if not node.is_folder() { return Children.new() }

  @folders.forget(id, node.chain)
  @index.remove_folder(node.key)
  @graph.remove_folder(id)
}

inline fn Volume.file_chain(self, file: Place) -> read Chain {
  if file.is_folder() { fail Problem.not_a_file }
  @nodes[file.node].chain
}

// Fails unless the node is a file that has room to be this long, and otherwise counts its new size.
inline fn Volume.prepare_size(edit self, file: Place, size: Size) {
  chain = @file_chain(file)
  if not @disk.can_resize(chain, size) { fail Problem.disk_full }
  @confirm(file)
  @totals.file_bytes += size - chain.size
}

pub fn Volume.read_file(self, file: Place) -> List<u8> {
  chain = @file_chain(file)
  @disk.read(chain, 0, chain.size)
}

pub fn Volume.read(self, file: Place, offset: Size, limit: Size) -> List<u8> {
  @disk.read(@file_chain(file), offset, limit)
}

pub fn Volume.write(edit self, file: Place, offset: Size, contents: [u8]) {
  proved require @is_sound()
  claim @is_sound() and @frees_nothing(old self) and @keeps_links(old self)
  claim if fails { @has_same_contents(old self) }
  claim if succeeds { @has_extended(file.node, offset, contents.size, old self) }

  // As in POSIX, writing nothing doesn't make a file longer.
  if contents.is_empty() {
    _ = @file_chain(file)
    return
  }

  @disk.prefetch_head(@file_chain(file).head)
  end = Size.of(offset + contents.size) else fail Problem.disk_full
  @prepare_size(file, max(end, @file_chain(file).size))
  @disk.write(edit @nodes[file.node].chain, offset, contents)
}

pub fn Volume.resize(edit self, file: Place, size: Size) {
  proved require @is_sound()
  claim @is_sound() and @frees_nothing(old self) and @keeps_links(old self)
  claim if fails { @has_same_contents(old self) }
  claim if succeeds { @has_resized(file.node, size, old self) }

  @prepare_size(file, size)
  @disk.resize(edit @nodes[file.node].chain, size)
}
