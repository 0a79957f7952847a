// A folder's names, on the disk and in an index in memory.
//
// On the disk each name is a record: the u32 head block of what it names, the name, and then a "/",
// which no name can contain. Records are added at the end. Removing one only sets its head block to
// 0, and the folder is written out afresh once those take more room than the rest.

import ./disk { BlockDisk, Chain, blocks_for }
import ./problem { Damage }

const head_size = 4
const removed_mark = [u8(0); head_size]

// What a name refers to. `link` is its link in the graph, if it's a folder.
pub data Target { node: u32, head: u32, link: u32? }

pub type Entry { pub readonly target: Target, offset: Size }

// `live_size` is the size of the records that haven't been removed.
pub type Folder { pub readonly entries: Map<Text, Entry>, live_size: Size }

pub fn is_valid_name(name: Str) -> Bool {
  not name.is_empty() and name != "." and name != ".." and not name.has('/')
}

fn record_size(name: Str) -> Size { head_size + name.size + 1 }

fn put_record(edit out: List<u8>, name: Str, head: u32) {
  out.put_le32(head)
  out.extend(name)
  out.push('/')
}

pub fn Folder.new() -> Folder { Folder { entries: Map(), live_size: 0 } }

// Returns how many more blocks the folder needs in order to add a name, after it has removed
// `replaced`.
pub fn Folder.blocks_to_add(self, chain: Chain, name: Str, replaced: Str? = none) -> Int {
  size = @live_size + record_size(name) - (replaced.map(record_size) else 0)
  max(blocks_for(size) - chain.block_count(), 0)
}

pub fn Folder.add(edit self, edit disk: BlockDisk, edit chain: Chain, name: Str, target: Target) {
  require is_valid_name(name), not @entries.has(name)
  require @blocks_to_add(chain, name) <= disk.free_count()

  if not disk.can_resize(chain, chain.size + record_size(name)) { @compact(edit disk, edit chain) }

  var record = List<u8>()
  record.reserve(record_size(name))
  put_record(edit record, name, target.head)
  @entries[name] = Entry { target, offset: chain.size }
  @live_size += record.size
  disk.write(edit chain, chain.size, record)
}

pub fn Folder.remove(edit self, edit disk: BlockDisk, edit chain: Chain, name: Str) -> Target {
  require @entries.has(name)

  entry = @entries[name]
  @entries.swap_remove(name)
  disk.write(edit chain, entry.offset, removed_mark)
  @live_size -= record_size(name)
  if chain.size > 2 * @live_size { @compact(edit disk, edit chain) }
  entry.target
}

fn Folder.compact(edit self, edit disk: BlockDisk, edit chain: Chain) {
  var records = List<u8>()
  for name, edit entry in @entries {
    entry.offset = records.size
    put_record(edit records, name, entry.target.head)
  }

  disk.rewrite(edit chain, records)
}

// A name as it's read from the disk.
pub type Record { pub readonly name: Text, pub readonly head: u32, offset: Size }

// Returns the records that haven't been removed.
pub fn read_records(disk: BlockDisk, chain: Chain) -> List<Record> {
  bytes = disk.read(chain, 0, chain.size)
  damage = Damage.bad_folder(chain.head)
  var records = List<Record>(), offset = 0
  while offset < bytes.size {
    head = bytes.le32(offset) else fail damage
    (spelling, rest) = bytes[offset + head_size..].cut('/')
    name = spelling.utf8() else fail damage
    if rest is none or not is_valid_name(name) { fail damage }
    if head != 0 { records.push(Record { name, head, offset }) }
    offset += record_size(name)
  }

  records
}

// Adds a name that's already on the disk to the index.
pub fn Folder.restore(edit self, take record: Record, node: u32, link: u32?) {
  require not @entries.has(record.name)

  @live_size += record_size(record.name)
  entry = Entry { target: Target { node, head: record.head, link }, offset: record.offset }
  @entries.put(take record.name, entry)
}
