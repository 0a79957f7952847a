// Folders' names, as they're stored on the disk.
//
// Each name is a record: the u32 head block of what it names, the name, and then a "/", which no
// name can contain. Records are added at the end, and are known by their positions. Removing one
// only sets its head block to 0, and the folder is written out afresh once those take more room
// than the rest.

import ./disk { BlockDisk, Chain, blocks_for }
import ./name { Name, name_at }

const head_size = 4
const batch_size = 32

pub const removed_head: u32 = 0

// `removed_sizes` has the size of each folder's removed records, by its id. `offsets` says where a
// large folder's records start, as far as changes to them have had to look.
pub type Folders { removed_sizes: List<Size> = [], offsets: Map<u32, List<Size>> = Map() }

pub data Record { head: u32, name: Name }

pub fn record_size(name: [u8]) -> Size { head_size + name.size + 1 }

fn store_record(edit out: [u8], name: [u8], head: u32) {
  out.store_le32(0, head)
  out[head_size..head_size + name.size].copy_from(name)
  out[head_size + name.size] = '/'
}

// Goes through a folder's bytes. It stops early if the last record is unfinished.
pub type Records { pub readonly rest: [u8] }

pub fn records_in(bytes: [u8]) -> Records { Records { rest: bytes } }

pub Records is Iterator {
  inline fn next(edit self) -> Record? {
    head = try @rest.le32(0)
    name = name_at(@rest, head_size)
    @rest = try @rest.slice(record_size(name.bytes), @rest.size)
    Record { head, name }
  }
}

pub fn Folders.new() -> Folders { Folders {} }

// Makes room for the ids below `count`.
pub fn Folders.grow_to(edit self, count: Size) { @removed_sizes.grow_to(count, 0) }

pub fn Folders.prefetch(self, id: u32) { @removed_sizes.prefetch(id) }

// Forgets a folder that's being freed.
pub fn Folders.forget(edit self, id: u32, chain: Chain) {
  @removed_sizes[id] = 0
  if chain.block_count() > 1 { @offsets.swap_remove(id) }
}

// Counts a removed record that's already on the disk.
pub fn Folders.count_removed(edit self, id: u32, name: [u8]) {
  @removed_sizes[id] += record_size(name)
}

// Returns how many more blocks a folder needs in order to add a name, after it has removed
// `replaced`.
pub fn Folders.blocks_to_add(
  self,
  id: u32,
  chain: Chain,
  name: [u8],
  replaced: [u8]? = none,
) -> Int {
  freed = @removed_sizes[id] + (replaced.map(record_size) else 0)
  max(blocks_for(chain.size - freed + record_size(name)) - chain.block_count(), 0)
}

// Whether a name can be added without compacting the folder, and leave `other_blocks` free.
pub fn can_append(disk: BlockDisk, chain: Chain, name: [u8], other_blocks: Int = 0) -> Bool {
  blocks_for(chain.size + record_size(name)) - chain.block_count() + other_blocks
    <= disk.free_count()
}

pub fn append(edit disk: BlockDisk, edit chain: Chain, name: [u8], head: u32) {
  require can_append(disk, chain, name)
  claim disk.used() - chain.blocks() == (old disk).used() - (old chain).blocks()

  disk.append(edit chain, record_size(name), (edit out) => store_record(edit out, name, head))
}

// Has a record name another chain.
pub fn Folders.set_head(
  edit self,
  edit disk: BlockDisk,
  id: u32,
  chain: Chain,
  position: u32,
  head: u32,
) {
  claim disk.used() == (old disk).used()

  disk.overwrite(chain, @offset_of(disk, id, chain, position), head.le_bytes())
}

// Marks a record as removed, and returns whether the folder should now be compacted.
pub fn Folders.remove(
  edit self,
  edit disk: BlockDisk,
  id: u32,
  chain: Chain,
  position: u32,
  name: [u8],
) -> Bool {
  claim disk.used() == (old disk).used()

  @set_head(edit disk, id, chain, position, removed_head)
  @count_removed(id, name)
  2 * @removed_sizes[id] > chain.size
}

fn Folders.offset_of(edit self, disk: BlockDisk, id: u32, chain: Chain, position: u32) -> Size {
  if chain.block_count() == 1 {
    var records = records_in(disk.head_bytes(chain))
    for _ in 0..position { _ = records.next() }
    return chain.size - records.rest.size
  }

  // The last offset is where the folder ended when it was last looked at.
  edit offsets = @offsets.get_or_insert_by(id, () => [0])
  if position >= offsets.size {
    var offset = offsets[offsets.size - 1]
    disk.view(chain, offset, bytes => {
      for record in records_in(bytes) {
        offset += record_size(record.name.bytes)
        offsets.push(offset)
      }
    })
  }

  offsets[position]
}

// Writes a folder out without its removed records, and calls `moved` with the names that get new
// positions, a few at a time.
pub fn Folders.compact(
  edit self,
  edit disk: BlockDisk,
  id: u32,
  edit chain: Chain,
  moved: fn([(Name, u32)]),
) {
  claim disk.used() - chain.blocks() == (old disk).used() - (old chain).blocks()

  var kept = List.filled(chain.size - @removed_sizes[id], u8(0))
  disk.view(chain, 0, bytes => {
    var offset = 0, position: u32 = 0, is_after_gap = false, batch = List<(Name, u32)>()
    for record in records_in(bytes) {
      if record.head == removed_head {
        is_after_gap = true
        continue
      }

      store_record(edit kept[offset..], record.name.bytes, record.head)
      if is_after_gap { batch.push((record.name, position)) }
      offset += record_size(record.name.bytes)
      position += 1
      if batch.size == batch_size {
        moved(batch)
        batch.clear()
      }
    }

    moved(batch)
  })

  @forget(id, chain)
  disk.rewrite(edit chain, kept)
}
