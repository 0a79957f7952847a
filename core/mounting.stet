// Reads a volume back from a disk's bytes, and trusts none of them.

part of volume

// How many chains, or names, are fetched before the first of them is needed.
const lookahead = 24

// What the root leads to. `heads` has the head blocks in the order that they were found, and
// `chains` has the chains of those that have been claimed. `large` has the bytes of each folder
// that has several blocks.
type Survey {
  heads: List<u32> = [],
  seen: BitSet = BitSet.new(),
  chains: List<Chain> = [],
  folders: List<FoundFolder> = [],
  large: List<List<u8>> = [],
  names: Size = 0,
}

type FoundFolder { rank: u64, head: u32 }

// Numbers the nodes in the order of their head blocks, so that what was made together is together
// in memory. `before` has the number of heads before each word of `bits`.
type Ids { bits: List<u64>, before: List<u32> }

// The parts of a volume that are built from the folders' records.
type Tables { nodes: List<Node>, graph: Graph, index: Index, folders: Folders }

// A record that's waiting for what it needs from memory. `child` is `gap` if it has been removed.
type Pending { parent: u32, child: u32, name: Name }

// Only what the root leads to is loaded. The rest was kept by handles, which are gone, so it's
// freed.
pub fn Volume.mount(take image: List<u8>) -> Volume {
  claim if succeeds { result.is_sound() and result.has_no_holds() }

  var loader = Loader.new(image)
  Survey { seen, chains, folders: found, large, names, .. } = Survey.of(edit loader)
  mounted = loader.finish()
  ids = Ids.of(seen)

  var tables = Tables.new(chains, ids, names)
  tables.restore_order(found, ids)
  tables.restore_names(mounted, found, large, ids)

  totals = tables.add_up(mounted)
  Tables { nodes, graph, index, folders } = take tables
  Volume { disk: mounted, graph, index, folders, nodes, totals }
}

// Nothing is proved about the survey, so this also checks that the tables have all that it found.
fn Tables.add_up(self, from: BlockDisk) -> Totals {
  proved require @is_counted()
  claim result.adds_up(@nodes)
  claim from.used() == @nodes.sum(node => node.share(:blocks))
  claim every id: u32 {
    if 0 < id < @nodes.size { @is_restored(id) }
  }

  var totals = Totals {}, blocks = 0
  for id in Int(root.node)..@nodes.size {
    invariant totals.adds_up(@nodes[..id])
    invariant blocks == @nodes[..id].sum(node => node.share(:blocks))
    invariant every earlier: u32 {
      if 0 < earlier < id { @is_restored(earlier) }
    }

    node = @nodes[id]
    if node.links == 0 and id != root.node { panic("every node was found by a name") }
    if node.is_folder() != @graph.is_folder(u32(id)) { panic("each folder was given a key") }
    totals.count(node, 1)
    blocks += node.chain.block_count()
  }

  if blocks != from.used_count() { panic("every block that no chain claimed was freed") }
  totals
}

fn Survey.of(edit loader: Loader) -> Survey {
  var survey = Survey {}
  survey.add_head(loader.root_head(), loader.disk)

  // This comes to the heads that it adds too. Each of those claims a block, so it ends.
  while survey.chains.size < survey.heads.size {
    if survey.heads.get(survey.chains.size + lookahead) is some(soon) {
      loader.disk.prefetch_head(soon)
    }

    chain = loader.claim_chain(survey.heads[survey.chains.size])
    survey.chains.push(chain)
    rank = loader.disk.tag(chain)
    if rank == 0 { continue }

    survey.folders.push(FoundFolder { rank, head: chain.head })
    earlier = survey.heads.size
    if not survey.add_folder(loader.disk, chain) {
      // Damage to a chain that was found before this folder was read is reported first.
      for head in survey.heads[survey.chains.size..earlier] { _ = loader.claim_chain(head) }
      fail Damage.bad_folder(chain.head)
    }
  }

  if survey.folders.is_empty() { fail Damage.bad_folder(loader.root_head()) }
  survey
}

// A head that's beyond the disk is refused when it's claimed.
inline fn Survey.add_head(edit self, head: u32, from: BlockDisk) {
  if head >= from.block_count() or @seen.add(head) { @heads.push(head) }
}

// Returns false if the folder's records are damaged.
fn Survey.add_folder(edit self, from: BlockDisk, chain: Chain) -> Bool {
  if chain.block_count() == 1 { return @add_records(from, from.head_bytes(chain)) }

  bytes = from.read(chain, 0, chain.size)
  is_sound = @add_records(from, bytes)
  @large.push(bytes)
  is_sound
}

fn Survey.add_records(edit self, from: BlockDisk, bytes: [u8]) -> Bool {
  var records = records_in(bytes)
  while records.next() is some(record) {
    if not record.name.is_valid() { return false }
    if record.head == removed_head { continue }
    @add_head(record.head, from)
    @names += 1
  }

  records.rest.is_empty()
}

fn Ids.of(heads: BitSet) -> Ids {
  var before = List<u32>(), count = 0
  for word in heads.key() {
    before.push(u32(count))
    count += word.count_ones()
  }

  Ids { bits: heads.key(), before }
}

// The root has the lowest head.
inline fn Ids.at(self, head: u32) -> u32 {
  lower = @bits[head / 64] & ((u64(1) << (head % 64)) - 1)
  root.node + @before[head / 64] + u32(lower.count_ones())
}

fn Tables.new(take chains: List<Chain>, ids: Ids, names: Size) -> Tables {
  claim result.is_counted() and result.has_no_links()

  var nodes = List.filled(root.node + chains.size, Node { chain: disk.no_chain })
  for chain in take chains { nodes[ids.at(chain.head)].chain = chain }

  nodes[gap] = no_node()

  var tables = Tables { nodes, graph: Graph.new(), index: Index.new(names), folders: Folders.new() }

  tables.graph.grow_to(tables.nodes.size)
  tables.folders.grow_to(tables.nodes.size)
  tables.nodes[root.node].key = tables.index.add_folder(root.key)
  tables
}

fn Tables.restore_order(edit self, found: [FoundFolder], ids: Ids) {
  proved require @is_counted() and @has_no_links()
  claim if succeeds { @is_counted() }

  var ranked = copy found, last_rank: u64 = 0
  ranked.sort_by_int(it => Int(i128(it.rank) + Int.min_value()))
  for FoundFolder { rank, head } in ranked {
    if rank == last_rank or rank >= order.rank_limit { fail Damage.bad_order(head) }
    id = ids.at(head)
    if id >= @nodes.size or @graph.is_folder(id) { panic("each head has an id of its own") }
    @graph.restore_folder(id, Int(rank))
    last_rank = rank
  }
}

fn Tables.restore_names(
  edit self,
  from: BlockDisk,
  found: [FoundFolder],
  large: [List<u8>],
  ids: Ids,
) {
  proved require @is_counted()
  claim if succeeds { @is_counted() }

  var pending = List<Pending>(), large_count = 0
  for i, it in found {
    if found.get(i + lookahead) is some(soon) {
      from.prefetch_head(soon.head)
      @nodes.prefetch(ids.at(soon.head))
    }

    parent = ids.at(it.head)
    (chain, key) = (@nodes[parent].chain, @nodes[parent].key)
    @graph.prefetch_children(parent)
    @graph.prefetch_rank(parent)
    bytes = if chain.block_count() == 1 {
      from.head_bytes(chain)
    } else {
      large_count += 1
      large[large_count - 1][..]
    }

    for Record { head, name } in records_in(bytes) {
      child = if head == removed_head { gap } else { ids.at(head) }
      @index.prefetch(key, name)
      @index.prefetch_key(likely_key(key, name))
      @nodes.prefetch(child)
      @graph.prefetch_rank(child)
      pending.push(Pending { parent, child, name })
      if pending.size == 2 * lookahead {
        for waiting in pending[..lookahead] { @restore_name(waiting) }

        pending.remove_range(0, lookahead)
      }
    }
  }

  for waiting in pending { @restore_name(waiting) }
}

inline fn Tables.restore_name(edit self, record: Pending) {
  proved require @is_counted()
  claim if succeeds { @is_counted() }

  Pending { parent, child, name } = record
  if not @graph.is_folder(parent) { panic("every folder has been put in the order") }
  if child == gap {
    @graph.add_gap(parent)
    @folders.count_removed(parent, name.bytes)
    return
  }

  folder_key = @nodes[parent].key
  edit node = @nodes[child]
  if @graph.is_folder(child) {
    // Ranks can't rise all the way around a loop, so this refuses any disk that has one.
    if not @graph.is_in_order(parent, child) { fail Damage.bad_order(node.chain.head) }
    if node.key == no_key { node.key = @index.add_folder(likely_key(folder_key, name)) }
  }

  node.links += 1
  place = Place { node: child, key: node.key }
  if @index.find(folder_key, name) is not none { fail Damage.bad_folder(@nodes[parent].chain.head) }
  @index.add(folder_key, name, Entry { place, position: @graph.add_link(parent, child) })
}

// Whether every node is live, and its count of names is right.
spec fn Tables.is_counted(self) -> Bool {
  @graph.is_sound()
    and @graph.links.size == @nodes.size
    and @nodes.size > root.node
    and @nodes[gap].links == 0
    and (every id, node in @nodes { node.is_live == (id != gap) })
    and every id: u32 {
      if 0 < id < @nodes.size { @nodes[id].links == name_count(@graph.links, id) }
    }
}

spec fn Tables.has_no_links(self) -> Bool {
  every children in @graph.links { children.size == 0 }
}

spec fn Tables.is_restored(self, id: u32) -> Bool {
  id < @nodes.size
    and (@nodes[id].links > 0 or id == root.node)
    and @nodes[id].is_folder() == @graph.has_folder(id)
}
