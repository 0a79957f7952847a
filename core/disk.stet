// The simulated disk, and the chains of blocks that hold each file's or folder's bytes.
//
//   block 0       the magic text, the u32 number of blocks, and the u64 number of mounts
//   blocks 1..n   the table, with a u32 for each block: free, last of its chain, or the next block
//   the rest      chains. Each starts with its size and a tag, both u64, and then has its bytes
//
// Numbers are little-endian. Every change is written through, so the bytes are always up to date.

import bitset { BitSet }
import ./problem { Damage }

pub const block_size = 512

const magic = "multiparent fs 1"
const mount_count_offset = magic.size + 4
const table_entry_size = 4
const free_mark: u32 = 0
const last_mark: u32 = 0xffff_ffff
const tag_offset = 8
const header_size = 16

// The smallest disk has block 0, a table and the root folder. The largest uses every block number
// that the table can hold.
pub type BlockCount = Int where 3 <= it <= 0xffff_ffff

// `free` is a stack of the blocks that the table marks as free.
pub type BlockDisk { pub readonly bytes: List<u8>, free: List<u32> }

// A chain's blocks are listed in memory too, so that any offset is found without following the
// table. The head is kept apart, so that a chain of one block needs no list.
pub type Chain { pub readonly head: u32, tail: List<u32>, pub readonly size: Size }

// Returns how many blocks a chain needs to hold `size` bytes.
pub fn blocks_for(size: Size) -> Int { (header_size + size).ceil_div(block_size) }

pub fn Chain.block_count(self) -> Int { 1 + @tail.size }

fn Chain.block(self, index: Int) -> u32 {
  if index == 0 { @head } else { @tail[index - 1] }
}

// Returns where one of the chain's bytes is on the disk, and how many of the `wanted` bytes from
// there on are in the same block.
fn Chain.span(self, offset: Int, wanted: Int) -> (Int, Int) {
  position = header_size + offset
  within = position % block_size
  (start_of(@block(position / block_size)) + within, min(wanted, block_size - within))
}

fn start_of(block: u32) -> Int { Int(block) * block_size }

fn table_entry_of(block: u32) -> Int { block_size + Int(block) * table_entry_size }

fn first_chain_block(blocks: Int) -> Int { 1 + (blocks * table_entry_size).ceil_div(block_size) }

pub fn BlockDisk.format(blocks: BlockCount) -> BlockDisk {
  var bytes = List.filled(blocks * block_size, u8(0))
  bytes[..magic.size].copy_from(magic)
  bytes.store_le32(magic.size, u32(blocks))

  var free = List<u32>()
  for block in reverse first_chain_block(blocks)..blocks { free.push(u32(block)) }
  BlockDisk { bytes, free }
}

pub fn BlockDisk.block_count(self) -> Int { @bytes.size / block_size }

pub fn BlockDisk.mount_count(self) -> u64 { @bytes.load_le64(mount_count_offset) }

pub fn BlockDisk.free_count(self) -> Size { @free.size }

fn BlockDisk.mark(self, block: u32) -> u32 { @bytes.load_le32(table_entry_of(block)) }

fn BlockDisk.set_mark(edit self, block: u32, mark: u32) {
  @bytes.store_le32(table_entry_of(block), mark)
}

fn BlockDisk.allocate(edit self) -> u32 {
  block = @free.pop() else panic("the caller checks that there's room")
  if @mark(block) != free_mark { panic("a block that's in use was about to be given out") }
  @set_mark(block, last_mark)
  block
}

fn BlockDisk.release(edit self, block: u32) {
  if @mark(block) == free_mark { panic("a block was about to be freed twice") }
  @set_mark(block, free_mark)
  @free.push(block)
}

// Makes an empty chain, whose tag is 0.
pub fn BlockDisk.create(edit self) -> Chain {
  require @free_count() > 0

  head = @allocate()
  @bytes[start_of(head)..start_of(head) + header_size].fill(0)
  Chain { head, tail: [], size: 0 }
}

pub fn BlockDisk.destroy(edit self, take chain: Chain) {
  // The stack gives them out again in ascending order if they're pushed in reverse.
  for block in reverse chain.tail { @release(block) }
  @release(chain.head)
}

// The tag is a number that the disk keeps for the chain's owner.
pub fn BlockDisk.tag(self, chain: Chain) -> u64 {
  @bytes.load_le64(start_of(chain.head) + tag_offset)
}

pub fn BlockDisk.set_tag(edit self, chain: Chain, tag: u64) {
  @bytes.store_le64(start_of(chain.head) + tag_offset, tag)
}

pub fn BlockDisk.can_resize(self, chain: Chain, size: Size) -> Bool {
  blocks_for(size) - chain.block_count() <= @free.size
}

// Cuts a chain short, or adds zeros to its end.
pub fn BlockDisk.resize(edit self, edit chain: Chain, size: Size) {
  require @can_resize(chain, size)

  var offset = chain.size
  @set_size(edit chain, size)
  while offset < size {
    (start, count) = chain.span(offset, size - offset)
    @bytes[start..start + count].fill(0)
    offset += count
  }
}

// The bytes that this adds are left over from the blocks' last owner, so the caller has to
// overwrite them.
fn BlockDisk.set_size(edit self, edit chain: Chain, size: Size) {
  wanted = blocks_for(size)
  while chain.block_count() < wanted {
    block = @allocate()
    @set_mark(chain.block(chain.tail.size), block)
    chain.tail.push(block)
  }

  while chain.block_count() > wanted and chain.tail.pop() is some(block) {
    @release(block)
    @set_mark(chain.block(chain.tail.size), last_mark)
  }

  chain.size = size
  @bytes.store_le64(start_of(chain.head), u64(size))
}

// Writes over a chain's bytes, and makes it longer if they run past its end.
pub fn BlockDisk.write(edit self, edit chain: Chain, offset: Size, contents: [u8]) {
  require @can_resize(chain, offset + contents.size)

  if offset > chain.size { @resize(edit chain, offset) }
  if offset + contents.size > chain.size { @set_size(edit chain, offset + contents.size) }

  var done = 0
  while done < contents.size {
    (start, count) = chain.span(offset + done, contents.size - done)
    @bytes[start..start + count].copy_from(contents[done..done + count])
    done += count
  }
}

// Replaces all of a chain's bytes.
pub fn BlockDisk.rewrite(edit self, edit chain: Chain, contents: [u8]) {
  require @can_resize(chain, contents.size)

  @set_size(edit chain, contents.size)
  @write(edit chain, 0, contents)
}

// Returns `limit` bytes, or fewer if the chain ends first.
pub fn BlockDisk.read(self, chain: Chain, offset: Size, limit: Size) -> List<u8> {
  total = min(limit, max(chain.size - offset, 0))
  var out = List<u8>()
  out.reserve(total)
  while out.size < total {
    (start, count) = chain.span(offset + out.size, total - out.size)
    out.extend(@bytes[start..start + count])
  }

  out
}

// A disk that's being mounted. It has no free blocks until every chain has been claimed.
pub type Loader { pub readonly disk: BlockDisk, claimed: BitSet }

pub fn Loader.new(take bytes: List<u8>) -> Loader {
  if not bytes.starts_with(magic) { fail Damage.not_a_disk }
  stated = bytes.le32(magic.size) else fail Damage.wrong_size
  blocks = BlockCount.of(stated) else fail Damage.wrong_size
  if bytes.size != blocks * block_size { fail Damage.wrong_size }
  Loader { disk: BlockDisk { bytes, free: [] }, claimed: BitSet.new() }
}

// The root is the first chain that a new disk makes.
pub fn Loader.root_head(self) -> u32 { u32(first_chain_block(@disk.block_count())) }

// Fails unless the chain has just the blocks that its size calls for, and shares none of them.
pub fn Loader.claim_chain(edit self, head: u32) -> Chain {
  var tail = List<u32>(), block = head
  loop {
    is_chain_block = @root_head() <= block < @disk.block_count()
    if not is_chain_block or not @claimed.add(block) { fail Damage.bad_chain(head) }
    block = @disk.mark(block)
    if block == last_mark { break }
    tail.push(block)
  }

  size = Size.of(@disk.bytes.load_le64(start_of(head))) else fail Damage.bad_chain(head)
  if blocks_for(size) != 1 + tail.size { fail Damage.bad_chain(head) }
  Chain { head, tail, size }
}

// Counts the mount, and frees every block that no chain has claimed.
pub fn Loader.finish(take self) -> BlockDisk {
  Loader { disk, claimed } = take self
  var finished = disk

  // The count only has to differ from recent ones, so it may wrap.
  finished.bytes.store_le64(mount_count_offset, finished.mount_count() +% 1)
  for block in reverse first_chain_block(finished.block_count())..finished.block_count() {
    if claimed.has(block) { continue }
    finished.set_mark(u32(block), free_mark)
    finished.free.push(u32(block))
  }

  finished
}
