// Reads a volume back from a disk's bytes, and trusts none of them.

part of volume

// The nodes that have been found so far, and the id of each one's head block.
type Found { nodes: List<Node?> = [none], ids: Map<u32, u32> = Map() }

// Only what the root leads to is loaded. The rest was kept by handles, which are gone, so it's
// freed.
pub fn Volume.mount(take image: List<u8>) -> Volume {
  var loader = Loader.new(image), found = Found {}
  root_head = loader.root_head()
  _ = found.load(edit loader, root_head)
  if node_in(found.nodes, root).folder is none { fail Damage.bad_folder(root_head) }

  // This comes to the nodes that it adds too. Each of those claims a block, so it ends.
  var folders = List<(u32, List<Record>)>(), id = root
  while id < found.nodes.size {
    if node_in(found.nodes, id).folder is not none {
      records = read_records(loader.disk, node_in(found.nodes, id).chain)
      for record in records { _ = found.load(edit loader, record.head) }
      folders.push((id, records))
    }

    id += 1
  }

  var volume = Volume { disk: loader.finish(), graph: Graph.new(), nodes: take found.nodes }
  volume.restore_order(folders.map(((folder, _)) => folder))
  for (parent, records) in take folders {
    for record in take records { volume.restore_name(parent, found.ids[record.head], record) }
  }

  volume
}

// Returns the id of the node that starts at a block, and loads it if it's new.
fn Found.load(edit self, edit loader: Loader, head: u32) -> u32 {
  if @ids.get(head) is some(id) { return id }

  chain = loader.claim_chain(head)
  folder = if loader.disk.tag(chain) == 0 { none } else { some(Folder.new()) }
  id = u32(@nodes.size)
  @nodes.push(Node { chain, folder })
  @ids[head] = id
  id
}

fn Volume.restore_order(edit self, folders: [u32]) {
  var ranked = folders.map(id => (@disk.tag(@node(id).chain), id)), last_rank: u64 = 0
  ranked.sort()
  for (rank, id) in ranked {
    if rank == last_rank or rank >= order.rank_limit { fail Damage.bad_order(@node(id).chain.head) }
    @graph.restore_folder(id, Int(rank))
    last_rank = rank
  }
}

fn Volume.restore_name(edit self, parent: u32, id: u32, take record: Record) {
  var link: u32? = none
  if @node(id).folder is not none {
    // Ranks can't rise all the way around a loop, so this refuses any disk that has one.
    if not @graph.is_in_order(parent, id) { fail Damage.bad_order(record.head) }
    link = @graph.add_link(parent, id)
  }

  node_in(edit @nodes, id).links += 1
  edit node = node_in(edit @nodes, parent)
  edit folder = node.folder else panic("only a folder has records")
  if folder.entries.has(record.name) { fail Damage.bad_folder(node.chain.head) }
  folder.restore(record, id, link)
}
