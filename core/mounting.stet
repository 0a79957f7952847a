// Reads a volume back from a disk's bytes, and trusts none of them.

part of volume

// The nodes that have been found so far, and the id of each one's head block.
type Found { nodes: List<Node> = [Node { chain: disk.no_chain }], ids: Map<u32, u32> = Map() }

// Only what the root leads to is loaded. The rest was kept by handles, which are gone, so it's
// freed.
pub fn Volume.mount(take image: List<u8>) -> Volume {
  var loader = Loader.new(image), found = Found {}
  root_head = loader.root_head()
  _ = found.load(edit loader, root_head)
  if loader.disk.tag(found.nodes[root.node].chain) == 0 { fail Damage.bad_folder(root_head) }

  // This comes to the nodes that it adds too. Each of those claims a block, so it ends.
  var folders = List<u32>(), id = root.node
  while id < found.nodes.size {
    if loader.disk.tag(found.nodes[id].chain) != 0 {
      for head in heads_in(loader.disk, found.nodes[id].chain) { _ = found.load(edit loader, head) }

      folders.push(id)
    }

    id += 1
  }

  var volume = Volume { disk: loader.finish(), nodes: take found.nodes }
  volume.make_room_for_nodes()
  volume.nodes[root.node].key = volume.index.add_folder(root.key)
  volume.restore_order(folders)
  for parent in folders {
    chain = volume.nodes[parent].chain
    for record in records_in(volume.disk.read(chain, 0, chain.size)) {
      if record.head == removed_head {
        volume.graph.add_gap(parent)
        volume.folders.count_removed(parent, record.name)
      } else {
        volume.restore_name(parent, found.ids[record.head], name_at(record.name, 0))
      }
    }
  }

  for node in volume.nodes[1..] { volume.totals.count(node, 1) }
  volume
}

// Checks a folder's records, and returns the head blocks of those that haven't been removed.
fn heads_in(disk: BlockDisk, chain: Chain) -> List<u32> {
  disk.view(chain, 0, bytes => {
    var heads = List<u32>(), records = records_in(bytes)
    while records.next() is some(record) {
      if record.name.utf8() is none or not is_valid_name(record.name) {
        fail Damage.bad_folder(chain.head)
      }

      if record.head != removed_head { heads.push(record.head) }
    }

    if not records.rest.is_empty() { fail Damage.bad_folder(chain.head) }
    heads
  })
}

// Returns the id of the node that starts at a block, and loads it if it's new.
fn Found.load(edit self, edit loader: Loader, head: u32) -> u32 {
  if @ids.get(head) is some(id) { return id }

  chain = loader.claim_chain(head)
  id = u32(@nodes.size)
  @nodes.push(Node { chain })
  @ids[head] = id
  id
}

fn Volume.restore_order(edit self, folders: [u32]) {
  var ranked = folders.map(id => (@disk.tag(@nodes[id].chain), id)), last_rank: u64 = 0
  ranked.sort()
  for (rank, id) in ranked {
    if rank == last_rank or rank >= order.rank_limit {
      fail Damage.bad_order(@nodes[id].chain.head)
    }

    @graph.restore_folder(id, Int(rank))
    last_rank = rank
  }
}

fn Volume.restore_name(edit self, parent: u32, id: u32, name: Name) {
  folder_key = @nodes[parent].key
  edit node = @nodes[id]
  if @graph.is_folder(id) {
    // Ranks can't rise all the way around a loop, so this refuses any disk that has one.
    if not @graph.is_in_order(parent, id) { fail Damage.bad_order(node.chain.head) }
    if node.key == no_key { node.key = @index.add_folder(likely_key(folder_key, name)) }
  }

  node.links += 1
  place = Place { node: id, key: node.key }
  if @index.find(folder_key, name) is not none { fail Damage.bad_folder(@nodes[parent].chain.head) }
  @index.add(folder_key, name, Entry { place, position: @graph.add_link(parent, id) })
}
