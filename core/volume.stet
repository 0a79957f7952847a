// The files and folders on a disk, which are its nodes. This layer knows them by id, and not by
// path.
//
// Each node is one chain. A folder's tag is its rank in the order, and a file's tag is 0.

part mounting

import ./children { gap }
import ./disk { BlockCount, BlockDisk, Chain, Loader, blocks_for }
import ./folder { Folders, is_valid_name, records_in, removed_head }
import ./graph { Graph, Plan }
import ./order
import ./problem { Damage, Problem }

pub const root: u32 = 1

// What a name refers to, and the position of its record and of its link in the graph.
pub data Entry { node: u32, position: u32 }

pub type Folder = Map<Text, Entry>

// `folder` is none for a file. `links` counts the names that refer to the node, and `holds` counts
// the steps of handles' routes that do.
pub type Node {
  pub readonly chain: Chain,
  pub readonly folder: Folder?,
  pub readonly links: Size = 0,
  holds: Size = 0,
}

// A node's id is its index in `nodes`, and is its id in the graph too. `vacant` lists the ids of
// freed nodes.
pub type Volume {
  pub readonly disk: BlockDisk,
  pub readonly graph: Graph,
  folders: Folders = Folders.new(),
  nodes: List<Node?>,
  vacant: List<u32> = [],
}

pub fn Volume.format(blocks: BlockCount) -> Volume {
  // The order keeps id 0 for itself.
  var volume = Volume { disk: BlockDisk.format(blocks), graph: Graph.new(), nodes: [none] }
  _ = volume.create_folder(order.ends)
  volume
}

fn node_in(nodes: [Node?], id: u32) -> edit Node { nodes[id] else panic("the node has been freed") }

pub fn Volume.node(self, id: u32) -> read Node { node_in(@nodes, id) }

pub fn Volume.folder(self, id: u32) -> read Folder {
  @node(id).folder else fail Problem.not_a_folder
}

// Returns the node that has this name in a folder.
pub fn Volume.find(self, parent: u32, name: Str) -> u32? { @folder(parent).get(name)?.node }

fn save_rank(edit disk: BlockDisk, nodes: [Node?], id: u32, rank: Int) {
  disk.set_tag(node_in(nodes, id).chain, u64(rank))
}

fn Volume.add_node(edit self, take node: Node) -> u32 {
  if @vacant.pop() is some(id) {
    @nodes[id] = node
    return id
  }

  @nodes.push(node)
  @graph.grow_to(@nodes.size)
  @folders.grow_to(@nodes.size)
  u32(@nodes.size - 1)
}

fn Volume.create_folder(edit self, anchor: u32) -> u32 {
  id = @add_node(Node { chain: @disk.create(), folder: Folder() })
  @graph.add_folder(id, anchor, (moved, rank) => save_rank(edit @disk, @nodes, moved, rank))
  id
}

// Fails unless a folder can take a new name, perhaps in place of another, and leave `other_blocks`
// free.
fn Volume.check_new_name(self, parent: u32, name: Str, other_blocks: Int, replaced: Str? = none) {
  if @folder(parent).has(name) { fail Problem.name_taken }
  chain = @node(parent).chain
  if folder.can_append(@disk, chain, name, other_blocks) { return }
  if @folders.blocks_to_add(parent, chain, name, replaced) + other_blocks > @disk.free_count() {
    fail Problem.disk_full
  }
}

fn names_in(nodes: [Node?], id: u32) -> edit Folder {
  node_in(edit nodes, id).folder else panic("the caller has checked that it's a folder")
}

fn Volume.add_name(edit self, parent: u32, name: Str, id: u32) {
  if not folder.can_append(@disk, @node(parent).chain, name) { @compact(parent) }
  node_in(edit @nodes, id).links += 1
  head = @node(id).chain.head
  folder.append(edit @disk, edit node_in(edit @nodes, parent).chain, name, head)
  names_in(edit @nodes, parent)[name] = Entry { node: id, position: @graph.add_link(parent, id) }
}

fn Volume.compact(edit self, id: u32) {
  var chain = @node(id).chain
  @folders.compact(edit @disk, id, edit chain, (name, position) => {
    names_in(edit @nodes, id)[name.utf8_lossy()].position = position
  })

  node_in(edit @nodes, id).chain = chain
  @graph.close_gaps(id)
}

pub fn Volume.make_folder(edit self, parent: u32, name: Str) {
  @check_new_name(parent, name, blocks_for(0))
  id = @create_folder(parent)
  @add_name(parent, name, id)
}

// Makes a file, or replaces the contents of the one that has this name.
pub fn Volume.write_file(edit self, parent: u32, name: Str, contents: [u8]) {
  if @find(parent, name) is some(id) {
    @check_file_size(id, contents.size)
    @disk.rewrite(edit node_in(edit @nodes, id).chain, contents)
    return
  }

  @check_new_name(parent, name, blocks_for(contents.size))
  var chain = @disk.create()
  @disk.rewrite(edit chain, contents)
  @add_name(parent, name, @add_node(Node { chain, folder: none }))
}

// Returns the graph's plan for a new name of a folder, or none for a file, which can't make a loop.
fn Volume.plan_link(edit self, parent: u32, id: u32) -> Plan? {
  if @node(parent).folder is none { fail Problem.not_a_folder }
  if @node(id).folder is none { return none }
  @graph.plan_link(parent, id) else fail Problem.would_loop
}

fn Volume.add_planned_name(edit self, parent: u32, name: Str, id: u32, take plan: Plan?) {
  if take plan is some(repairs) {
    @graph.make_way(repairs, (moved, rank) => save_rank(edit @disk, @nodes, moved, rank))
  }

  @add_name(parent, name, id)
}

// Gives a node one more name.
pub fn Volume.link(edit self, id: u32, parent: u32, name: Str) {
  plan = @plan_link(parent, id)
  @check_new_name(parent, name, 0)
  @add_planned_name(parent, name, id, plan)
}

// Moves one of a node's names, and leaves its others alone.
pub fn Volume.move(edit self, parent: u32, name: Str, new_parent: u32, new_name: Str) {
  id = @find(parent, name) else fail Problem.missing

  // The old link can stay for the check. It leads into the folder, so no way out of it uses that
  // link.
  plan = @plan_link(new_parent, id)
  @check_new_name(new_parent, new_name, 0, replaced: if new_parent == parent { name } else { none })
  @remove_name(parent, name)
  @add_planned_name(new_parent, new_name, id, plan)
}

pub fn Volume.unlink(edit self, parent: u32, name: Str) {
  id = @find(parent, name) else fail Problem.missing
  @remove_name(parent, name)
  @free_if_unused(id)
}

fn Volume.remove_name(edit self, parent: u32, name: Str) {
  entry = names_in(edit @nodes, parent).swap_remove(name) else panic("the caller has found it")
  node_in(edit @nodes, entry.node).links -= 1
  @graph.remove_link(parent, entry.position)
  edit chain = node_in(edit @nodes, parent).chain
  if @folders.remove(edit @disk, parent, edit chain, entry.position, name) { @compact(parent) }
}

// Keeps a node from being freed, until it's released.
pub fn Volume.hold(edit self, id: u32) { node_in(edit @nodes, id).holds += 1 }

pub fn Volume.release(edit self, id: u32) {
  node_in(edit @nodes, id).holds -= 1
  @free_if_unused(id)
}

fn Volume.is_unused(self, id: u32) -> Bool {
  id != root and @node(id).links == 0 and @node(id).holds == 0
}

// Frees a node if nothing refers to it, and then all that only it referred to. Counting is enough
// for that, since there are no loops.
fn Volume.free_if_unused(edit self, first: u32) {
  if not @is_unused(first) { return }

  var unused: List<u32> = [first]
  while unused.pop() is some(id) {
    node = @nodes[id].take() else panic("a node was about to be freed twice")
    if node.folder is not none {
      for child in @graph.children(id) {
        if child == gap { continue }
        node_in(edit @nodes, child).links -= 1
        if @is_unused(child) { unused.push(child) }
      }

      @folders.forget(id, node.chain)
      @graph.remove_folder(id)
    }

    @disk.destroy(node.chain)
    @vacant.push(id)
  }
}

fn Volume.file_chain(self, id: u32) -> read Chain {
  node = @node(id)
  if node.folder is not none { fail Problem.not_a_file }
  node.chain
}

// Fails unless the node is a file that has room to be this long.
fn Volume.check_file_size(self, id: u32, size: Size) {
  if not @disk.can_resize(@file_chain(id), size) { fail Problem.disk_full }
}

pub fn Volume.read_file(self, id: u32) -> List<u8> {
  chain = @file_chain(id)
  @disk.read(chain, 0, chain.size)
}

pub fn Volume.read(self, id: u32, offset: Size, limit: Size) -> List<u8> {
  @disk.read(@file_chain(id), offset, limit)
}

pub fn Volume.write(edit self, id: u32, offset: Size, contents: [u8]) {
  // As in POSIX, writing nothing doesn't make a file longer.
  if contents.is_empty() {
    _ = @file_chain(id)
    return
  }

  @check_file_size(id, Size.of(offset + contents.size) else fail Problem.disk_full)
  @disk.write(edit node_in(edit @nodes, id).chain, offset, contents)
}

pub fn Volume.resize(edit self, id: u32, size: Size) {
  @check_file_size(id, size)
  @disk.resize(edit node_in(edit @nodes, id).chain, size)
}

// Whether the disk's bytes, its free blocks and all the nodes are the same.
pub spec fn Volume.has_same_contents(self, other: Volume) -> Bool {
  identical(@disk, other.disk) and identical(@nodes, other.nodes)
}
