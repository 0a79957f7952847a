// The files and folders on a disk, which are its nodes. This layer knows them by id, and not by
// path.
//
// Each node is one chain. A folder's tag is its rank in the order, and a file's tag is 0.

part mounting

import bitset { BitSet }
import ./children { gap }
import ./disk { BlockCount, BlockDisk, Chain, Loader, blocks_for }
import ./folder { Folders, Record, records_in, removed_head }
import ./folder_keys { no_key }
import ./graph { Graph, Plan }
import ./index { Entry, Index, Place, likely_key }
import ./name { Name }
import ./order
import ./problem { Damage, Problem }

pub const root = Place { node: 1, key: 1 }

// A node is half of a cache line. `links` counts the names that refer to it, and `key` is as in a
// Place.
pub type Node { pub readonly chain: Chain, pub readonly links: u32 = 0, key: u32 = no_key }

pub fn Node.is_folder(self) -> Bool { @key != no_key }

// Counts of all the nodes on the disk. An orphan has no name, and only handles keep it. The root is
// never one.
pub data Totals { folders: Size = 0, files: Size = 0, file_bytes: Size = 0, orphans: Size = 0 }

fn Totals.count(edit self, node: Node, change: Int) {
  if node.is_folder() {
    @folders += change
  } else {
    @files += change
    @file_bytes += change * node.chain.size
  }
}

// A node's id is its index in `nodes`, and is its id in the graph too. The order keeps id 0 for
// itself. `vacant` lists the ids of freed nodes, and `holds` counts the steps of handles' routes
// that refer to each node.
pub type Volume {
  pub readonly disk: BlockDisk,
  pub readonly graph: Graph = Graph.new(),
  pub readonly index: Index = Index.new(),
  folders: Folders = Folders.new(),
  pub readonly nodes: List<Node> = [Node { chain: disk.no_chain }],
  vacant: List<u32> = [],
  holds: List<Size> = [],
  pub readonly totals: Totals = Totals {},
}

pub fn Volume.format(blocks: BlockCount) -> Volume {
  var volume = Volume { disk: BlockDisk.format(blocks) }
  _ = volume.create_folder(order.ends, root.key)
  volume
}

// Returns what has this name in a folder.
pub inline fn Volume.find(self, parent: Place, name: Name) -> Place? {
  if not parent.is_folder() { fail Problem.not_a_folder }
  @index.find(parent.key, name)?.place
}

// Calls `visit` with each name in a folder, and whether that names a folder.
pub fn Volume.each_name(self, parent: Place, visit: fn([u8], Bool)) {
  if not parent.is_folder() { fail Problem.not_a_folder }
  children = @graph.children(parent.node)
  @disk.view(@nodes[parent.node].chain, 0, bytes => {
    var position = 0
    for record in records_in(bytes) {
      if record.head != removed_head {
        visit(record.name.bytes, @nodes[children[position]].is_folder())
      }

      position += 1
    }
  })
}

// Starts to fetch a node and the ids of its children.
pub fn Volume.prefetch_contents(self, id: u32) {
  @nodes.prefetch(id)
  @graph.prefetch_children(id)
}

// Starts to fetch the nodes that were made just after a folder, which are often inside it.
pub fn Volume.prefetch_after(self, folder: Place) {
  for step in 0..4 { @nodes.prefetch(Int(folder.node) + 2 * step) }
}

// Starts to fetch what a new link to a node will need.
pub fn Volume.prefetch_child(self, place: Place) {
  @nodes.prefetch(place.node)
  @graph.prefetch_rank(place.node)
}

// Starts to fetch what a change to a folder's names will need.
pub fn Volume.prefetch_parent(self, place: Place) {
  @prefetch_contents(place.node)
  @graph.prefetch_rank(place.node)
  @folders.prefetch(place.node)
}

fn save_rank(edit disk: BlockDisk, nodes: [Node], id: u32, rank: Int) {
  disk.set_tag(nodes[id].chain, u64(rank))
}

fn Volume.add_node(edit self, node: Node) -> u32 {
  @totals.count(node, 1)
  if @vacant.pop() is some(id) {
    @nodes[id] = node
    return id
  }

  @nodes.push(node)
  @graph.grow_to(@nodes.size)
  @folders.grow_to(@nodes.size)
  u32(@nodes.size - 1)
}

fn Volume.create_folder(edit self, anchor: u32, wanted_key: u32) -> Place {
  chain = @disk.create()
  key = @index.add_folder(wanted_key)
  node = @add_node(Node { chain, key })
  @graph.add_folder(node, anchor, (moved, rank) => save_rank(edit @disk, @nodes, moved, rank))
  Place { node, key }
}

// Fails unless a folder can take a new name, perhaps in place of another, and leave `other_blocks`
// free.
inline fn Volume.check_new_name(
  self,
  parent: Place,
  name: Name,
  other_blocks: Int,
  replaced: [u8]? = none,
) {
  if @find(parent, name) is not none { fail Problem.name_taken }
  chain = @nodes[parent.node].chain
  if folder.can_append(@disk, chain, name.bytes, other_blocks) { return }
  needed = @folders.blocks_to_add(parent.node, chain, name.bytes, replaced)
  if needed + other_blocks > @disk.free_count() { fail Problem.disk_full }
}

// The caller counts the link.
fn Volume.add_name(edit self, parent: Place, name: Name, place: Place) {
  if not folder.can_append(@disk, @nodes[parent.node].chain, name.bytes) { @compact(parent) }
  head = @nodes[place.node].chain.head
  folder.append(edit @disk, edit @nodes[parent.node].chain, name.bytes, head)
  position = @graph.add_link(parent.node, place.node)
  @index.add(parent.key, name, Entry { place, position })
}

fn Volume.remove_name(edit self, parent: Place, name: Name) {
  position = @index.remove(parent.key, name).position
  @graph.remove_link(parent.node, position)
  edit chain = @nodes[parent.node].chain
  if @folders.remove(edit @disk, parent.node, edit chain, position, name.bytes) { @compact(parent) }
}

fn Volume.compact(edit self, place: Place) {
  @folders.compact(edit @disk, place.node, edit @nodes[place.node].chain, moved => {
    for (name, _) in moved { @index.prefetch(place.key, name) }
    for (name, position) in moved { @index.set_position(place.key, name, position) }
  })

  @graph.close_gaps(place.node)
}

pub fn Volume.make_folder(edit self, parent: Place, name: Name) {
  key = likely_key(parent.key, name)
  @index.prefetch_key(key)
  @check_new_name(parent, name, blocks_for(0))
  place = @create_folder(parent.node, key)
  @nodes[place.node].links = 1
  @add_name(parent, name, place)
}

// Makes a file, or replaces the contents of the one that has this name.
pub fn Volume.write_file(edit self, parent: Place, name: Name, contents: [u8]) {
  if @find(parent, name) is some(file) {
    @disk.prefetch_head(@nodes[file.node].chain.head)
    @prepare_size(file, contents.size)
    @disk.rewrite(edit @nodes[file.node].chain, contents)
    return
  }

  @check_new_name(parent, name, blocks_for(contents.size))
  var chain = @disk.create()
  @disk.rewrite(edit chain, contents)
  @add_name(parent, name, Place { node: @add_node(Node { chain, links: 1 }), key: no_key })
}

// Returns the graph's plan for a new name. A file can't make a loop.
inline fn Volume.plan_link(edit self, parent: Place, place: Place) -> Plan {
  if not parent.is_folder() { fail Problem.not_a_folder }
  if not place.is_folder() { return graph.no_repairs(parent.node, place.node) }
  @graph.plan_link(parent.node, place.node) else fail Problem.would_loop
}

inline fn Volume.make_way(edit self, take plan: Plan) {
  @graph.make_way(plan, (moved, rank) => save_rank(edit @disk, @nodes, moved, rank))
}

// Gives a node one more name.
pub fn Volume.link(edit self, place: Place, parent: Place, name: Name) {
  plan = @plan_link(parent, place)
  @check_new_name(parent, name, 0)
  @make_way(plan)
  if @is_orphan(place.node) { @totals.orphans -= 1 }
  @nodes[place.node].links += 1
  @add_name(parent, name, place)
}

// Moves one of a node's names, and leaves its others alone.
pub fn Volume.move(edit self, parent: Place, name: Name, new_parent: Place, new_name: Name) {
  place = @find(parent, name) else fail Problem.missing
  @prefetch_child(place)
  for changed in [parent, new_parent] { @disk.prefetch_head(@nodes[changed.node].chain.head) }

  // The old link can stay for the check. It leads into the folder, so no way out of it uses that
  // link.
  plan = @plan_link(new_parent, place)
  @check_new_name(new_parent, new_name, 0, if new_parent == parent { name.bytes } else { none })
  @remove_name(parent, name)
  @make_way(plan)
  @add_name(new_parent, new_name, place)
}

// Removes a name, and returns its node, for the caller to pass to `free_if_unused`.
pub fn Volume.unlink(edit self, parent: Place, name: Name) -> u32 {
  place = @find(parent, name) else fail Problem.missing
  @remove_name(parent, name)
  @drop_link(place.node)
  place.node
}

inline fn Volume.drop_link(edit self, id: u32) {
  @nodes[id].links -= 1
  @totals.orphans += Int(@is_orphan(id))
}

fn Volume.is_orphan(self, id: u32) -> Bool { @nodes[id].links == 0 and id != root.node }

// Keeps a node from being freed, until it's released.
pub fn Volume.hold(edit self, id: u32) {
  @holds.grow_to(Int(id) + 1, 0)
  @holds[id] += 1
}

pub fn Volume.release(edit self, id: u32) {
  @holds[id] -= 1
  @free_if_unused(id)
}

fn Volume.is_unused(self, id: u32) -> Bool {
  @is_orphan(id) and (id >= @holds.size or @holds[id] == 0)
}

// Frees a node if nothing refers to it, and then all that only it referred to. Counting is enough
// for that, since there are no loops.
pub fn Volume.free_if_unused(edit self, first: u32) {
  if not @is_unused(first) { return }

  var unused: List<u32> = [first]
  while unused.pop() is some(id) {
    node = @nodes[id]
    if node.is_folder() {
      children = @graph.remove_folder(id)
      for child in children.ids() { @prefetch_contents(child) }
      for child in children.ids() {
        if child == gap { continue }
        @drop_link(child)
        if @is_unused(child) { unused.push(child) }
      }

      @folders.forget(id, node.chain)
      @index.remove_folder(node.key)
    }

    @totals.count(node, -1)
    @totals.orphans -= 1
    @disk.destroy(node.chain)
    @vacant.push(id)
  }
}

inline fn Volume.file_chain(self, file: Place) -> read Chain {
  if file.is_folder() { fail Problem.not_a_file }
  @nodes[file.node].chain
}

// Fails unless the node is a file that has room to be this long, and otherwise counts its new size.
inline fn Volume.prepare_size(edit self, file: Place, size: Size) {
  chain = @file_chain(file)
  if not @disk.can_resize(chain, size) { fail Problem.disk_full }
  @totals.file_bytes += size - chain.size
}

pub fn Volume.read_file(self, file: Place) -> List<u8> {
  chain = @file_chain(file)
  @disk.read(chain, 0, chain.size)
}

pub fn Volume.read(self, file: Place, offset: Size, limit: Size) -> List<u8> {
  @disk.read(@file_chain(file), offset, limit)
}

pub fn Volume.write(edit self, file: Place, offset: Size, contents: [u8]) {
  // As in POSIX, writing nothing doesn't make a file longer.
  if contents.is_empty() {
    _ = @file_chain(file)
    return
  }

  @disk.prefetch_head(@file_chain(file).head)
  end = Size.of(offset + contents.size) else fail Problem.disk_full
  @prepare_size(file, max(end, @file_chain(file).size))
  @disk.write(edit @nodes[file.node].chain, offset, contents)
}

pub fn Volume.resize(edit self, file: Place, size: Size) {
  @prepare_size(file, size)
  @disk.resize(edit @nodes[file.node].chain, size)
}

// Whether the disk's bytes, its free blocks, the nodes, the vacant ids, the names and the links are
// all the same.
pub spec fn Volume.has_same_contents(self, other: Volume) -> Bool {
  identical(@disk, other.disk)
    and identical(@nodes, other.nodes)
    and @vacant == other.vacant
    and identical(@index, other.index)
    and identical(@folders, other.folders)
    and identical(@holds, other.holds)
    and @graph.has_same_links(other.graph)
    and @totals == other.totals
}
