// The simulated disk, and the chains of blocks that hold each file's or folder's bytes.
//
//   block 0       the magic text, the u32 number of blocks, and the u64 number of mounts
//   blocks 1..n   the table, with a u32 for each block: free, last of its chain, or the next block
//   the rest      chains. Each starts with its size and a tag, both u64, and then has its bytes
//
// Numbers are little-endian. Every change is written through, so the bytes are always up to date.

import bitset { BitSet }
import ./problem { Damage }

pub const block_size = 512

const magic = "multiparent fs 1"
const mount_count_offset = magic.size + 4
const table_entry_size = 4
const free_mark: u32 = 0
const last_mark: u32 = 0xffff_ffff
const tag_offset = 8
const header_size = 16
const short_tail_size = 3
const cache_line = 64
const empty_page = [u8(0); 4096]

// The smallest disk has block 0, a table and the root folder. The largest uses every block number
// that the table can hold.
pub type BlockCount = Int where 3 <= it <= 0xffff_ffff

// The table marks as free the blocks on the stack `freed`, and all from `first_spare` on.
pub type BlockDisk {
  pub readonly bytes: List<u8>,
  freed: List<u32> = [],
  first_spare: Size,
  long_tails: List<List<u32>> = [],
  vacant_tails: List<u32> = [],
}
  claim every pub method { @bytes.size == old @bytes.size }

// A chain's blocks are listed in memory too, so that any offset is found without following the
// table. If those after the head don't fit in `tail`, then `tail[0]` is their index in the disk's
// `long_tails`, where up to half of their list may be left over from when the chain was longer.
pub type Chain { pub readonly size: Size, pub readonly head: u32, tail: [u32; short_tail_size] }

// This fills a place that needs a Chain and has none.
pub const no_chain = Chain { size: 0, head: 0, tail: [0; short_tail_size] }

// Returns how many blocks a chain needs to hold `size` bytes.
pub fn blocks_for(size: Size) -> Int { (header_size + size + block_size - 1) / block_size }

pub fn Chain.block_count(self) -> Int { blocks_for(@size) }

fn Chain.is_long(self) -> Bool { @block_count() > 1 + short_tail_size }

inline fn BlockDisk.block(self, chain: Chain, index: Int) -> u32 {
  if index == 0 { return chain.head }
  if chain.is_long() { @long_tails[chain.tail[0]][index - 1] } else { chain.tail[index - 1] }
}

// Returns where one of a chain's bytes is on the disk, and how many of the `wanted` bytes from
// there on are side by side.
inline fn BlockDisk.span(self, chain: Chain, offset: Size, wanted: Int) -> (Int, Int) {
  position = header_size + offset
  (index, within) = (position / block_size, position % block_size)
  first = @block(chain, index)
  var blocks = 1
  while blocks * block_size - within < wanted
      and Int(@block(chain, index + blocks)) == Int(first) + blocks {
    blocks += 1
  }

  (start_of(first) + within, min(wanted, blocks * block_size - within))
}

fn start_of(block: u32) -> Int { Int(block) * block_size }

fn table_entry_of(block: u32) -> Int { block_size + Int(block) * table_entry_size }

fn first_chain_block(blocks: Int) -> Int { 1 + (blocks * table_entry_size).ceil_div(block_size) }

pub fn BlockDisk.format(blocks: BlockCount) -> BlockDisk {
  claim result.used() == 0

  var bytes = List.filled(blocks * block_size, u8(0))
  bytes[..magic.size].copy_from(magic)
  bytes.store_le32(magic.size, u32(blocks))
  BlockDisk { bytes, first_spare: first_chain_block(blocks) }
}

pub fn BlockDisk.block_count(self) -> Int { @bytes.size / block_size }

pub fn BlockDisk.free_count(self) -> Size {
  claim result == @capacity() - @used()

  @freed.size + @block_count() - @first_spare
}

// Returns how many blocks the chains have.
pub fn BlockDisk.used_count(self) -> Size {
  claim result == @used()

  @first_spare - first_chain_block(@block_count()) - @freed.size
}

fn BlockDisk.mark(self, block: u32) -> u32 { @bytes.load_le32(table_entry_of(block)) }

fn BlockDisk.set_mark(edit self, block: u32, mark: u32) {
  @bytes.store_le32(table_entry_of(block), mark)
}

fn BlockDisk.allocate(edit self) -> u32 {
  block = @freed.pop() else {
    if @first_spare == @block_count() { panic("the caller checks that there's room") }
    @first_spare += 1
    u32(@first_spare - 1)
  }

  if @mark(block) != free_mark { panic("a block that's in use was about to be given out") }
  @set_mark(block, last_mark)
  block
}

fn BlockDisk.release(edit self, block: u32) {
  if @mark(block) == free_mark { panic("a block was about to be freed twice") }
  @set_mark(block, free_mark)
  @freed.push(block)
}

// Makes an empty chain, whose tag is 0.
pub fn BlockDisk.create(edit self) -> Chain {
  require @free_count() > 0
  claim result.size == 0 and @used() == (old self).used() + 1

  head = @allocate()
  @bytes[start_of(head)..start_of(head) + header_size].fill(0)
  Chain { ..no_chain, head }
}

// Makes a chain with the same bytes as another. Its tag is 0.
pub fn BlockDisk.duplicate(edit self, original: Chain) -> Chain {
  require @free_count() >= original.block_count()
  claim result.size == original.size and @used() == (old self).used() + result.blocks()

  var chain = @create()
  @set_size(edit chain, original.size)
  for index in 0..chain.block_count() {
    start = if index == 0 { header_size } else { 0 }
    end = min(header_size + chain.size - index * block_size, block_size)
    (from, to) = (start_of(@block(original, index)), start_of(@block(chain, index)))
    @bytes.copy_items(from + start, to + start, end - start)
  }

  chain
}

pub fn BlockDisk.destroy(edit self, chain: Chain) {
  claim @used() == (old self).used() - chain.blocks()

  // The stack gives them out again in ascending order if they're pushed in reverse.
  for index in reverse 0..chain.block_count() { @release(@block(chain, index)) }
  if chain.is_long() { _ = @take_long_tail(chain) }
}

// Returns what a chain keeps in place of the blocks after its head.
fn BlockDisk.store_tail(edit self, take blocks: List<u32>) -> [u32; short_tail_size] {
  var tail = [u32(0); short_tail_size]
  if blocks.size <= short_tail_size {
    tail[..blocks.size].copy_from(blocks)
  } else if @vacant_tails.pop() is some(index) {
    tail[0] = index
    @long_tails[index] = blocks
  } else {
    tail[0] = u32(@long_tails.size)
    @long_tails.push(blocks)
  }

  tail
}

fn BlockDisk.take_long_tail(edit self, chain: Chain) -> List<u32> {
  @vacant_tails.push(chain.tail[0])
  @long_tails[chain.tail[0]].take()
}

// The tag is a number that the disk keeps for the chain's owner.
pub fn BlockDisk.tag(self, chain: Chain) -> u64 {
  @bytes.load_le64(start_of(chain.head) + tag_offset)
}

pub fn BlockDisk.set_tag(edit self, chain: Chain, tag: u64) {
  claim @used() == (old self).used()

  @bytes.store_le64(start_of(chain.head) + tag_offset, tag)
}

pub fn BlockDisk.can_resize(self, chain: Chain, size: Size) -> Bool {
  blocks_for(size) - chain.block_count() <= @free_count()
}

// Cuts a chain short, or adds zeros to its end.
pub fn BlockDisk.resize(edit self, edit chain: Chain, size: Size) {
  require @can_resize(chain, size)
  claim chain.size == size
  claim @used() - chain.blocks() == (old self).used() - (old chain).blocks()

  var offset = chain.size
  @set_size(edit chain, size)
  while offset < size {
    (start, count) = @span(chain, offset, size - offset)
    @bytes[start..start + count].fill(0)
    offset += count
  }
}

// The bytes that this adds are left over from the blocks' last owner, so the caller has to
// overwrite them.
fn BlockDisk.set_size(edit self, edit chain: Chain, size: Size) {
  claim chain.size == size and @bytes.size == old @bytes.size
  claim @used() - chain.blocks() == (old self).used() - (old chain).blocks()

  if size == chain.size { return }

  (before, after) = (chain.block_count() - 1, blocks_for(size) - 1)
  if before != after {
    if max(before, after) <= short_tail_size {
      @relink(chain.head, edit chain.tail, before, after)
    } else {
      var tail = if chain.is_long() { @take_long_tail(chain) } else { copy chain.tail[..before] }
      tail.grow_to(after, 0)
      @relink(chain.head, edit tail, before, after)

      // Memory is given back once half is spare, so a size that hovers doesn't copy the list.
      if after <= max(tail.size / 2, short_tail_size) {
        tail.truncate(after)
        tail.shrink_to_fit()
      }

      chain.tail = @store_tail(tail)
    }
  }

  @store_size(edit chain, size)
}

fn BlockDisk.store_size(edit self, edit chain: Chain, size: Size) {
  chain.size = size
  @bytes.store_le64(start_of(chain.head), u64(size))
}

// Changes the number of blocks that follow a head from `before` to `after`.
inline fn BlockDisk.relink(edit self, head: u32, edit tail: [u32], before: Int, after: Int) {
  claim @bytes.size == old @bytes.size and @used() == (old self).used() + after - before

  kept = min(before, after)
  var last = if kept == 0 { head } else { tail[kept - 1] }
  for index in reverse kept..before { @release(tail[index]) }
  for index in kept..after {
    tail[index] = @allocate()
    @set_mark(last, tail[index])
    last = tail[index]
  }

  @set_mark(last, last_mark)
}

// Writes over a chain's bytes, and makes it longer if they run past its end.
pub fn BlockDisk.write(edit self, edit chain: Chain, offset: Size, contents: [u8]) {
  require @can_resize(chain, offset + contents.size)
  claim chain.size == max(old chain.size, offset + contents.size)
  claim @used() - chain.blocks() == (old self).used() - (old chain).blocks()

  if offset > chain.size { @resize(edit chain, offset) }
  if offset + contents.size > chain.size { @set_size(edit chain, offset + contents.size) }
  @overwrite(chain, offset, contents)
}

// Writes over bytes that a chain already has.
pub inline fn BlockDisk.overwrite(edit self, chain: Chain, offset: Size, contents: [u8]) {
  require contents.size <= chain.size - offset
  claim @used() == (old self).used()

  var done = 0
  while done < contents.size {
    (start, count) = @span(chain, offset + done, contents.size - done)
    @bytes[start..start + count].copy_from(contents[done..done + count])
    done += count
  }
}

// Makes a chain longer, and has `fill` write all of the new bytes.
pub inline fn BlockDisk.append(edit self, edit chain: Chain, count: Size, fill: fn(edit [u8])) {
  claim @used() - chain.blocks() == (old self).used() - (old chain).blocks()

  within = (header_size + chain.size - 1) % block_size + 1
  if within + count <= block_size {
    start = start_of(@block(chain, chain.block_count() - 1)) + within
    fill(edit @bytes[start..start + count])
    @store_size(edit chain, chain.size + count)
  } else {
    var added = List.filled(count, u8(0))
    fill(edit added)
    @write(edit chain, chain.size, added)
  }
}

// Replaces all of a chain's bytes.
pub fn BlockDisk.rewrite(edit self, edit chain: Chain, contents: [u8]) {
  require @can_resize(chain, contents.size)
  claim chain.size == contents.size
  claim @used() - chain.blocks() == (old self).used() - (old chain).blocks()

  @set_size(edit chain, contents.size)
  @write(edit chain, 0, contents)
}

// Returns `limit` bytes, or fewer if the chain ends first.
pub fn BlockDisk.read(self, chain: Chain, offset: Size, limit: Size) -> List<u8> {
  total = min(limit, max(chain.size - offset, 0))
  var out = List<u8>()
  out.reserve(total)
  while out.size < total {
    (start, count) = @span(chain, offset + out.size, total - out.size)
    out.extend(@bytes[start..start + count])
  }

  out
}

// Borrows the bytes of a chain that has only one block.
pub fn BlockDisk.head_bytes(self, chain: Chain) -> [u8] {
  require chain.block_count() == 1

  @bytes[start_of(chain.head) + header_size..][..chain.size]
}

// Starts to fetch a chain's header, its first bytes and its first entry in the table.
pub fn BlockDisk.prefetch_head(self, head: u32) {
  @bytes.prefetch(start_of(head))
  @bytes.prefetch(start_of(head) + cache_line)
  @bytes.prefetch(table_entry_of(head))
}

// Starts to fetch all of a short chain.
pub fn BlockDisk.prefetch(self, chain: Chain) {
  if chain.is_long() { return }
  for line in 0..(header_size + chain.size + cache_line - 1) / cache_line {
    @bytes.prefetch(start_of(@block(chain, line / 8)) + line % 8 * cache_line)
  }
}

// Shows `look` a chain's bytes from `offset` on, without copying them if they're in one block.
pub fn BlockDisk.view<R: Owned, E>(
  self,
  chain: Chain,
  offset: Size,
  look: fn([u8]) -> R fails E,
) -> R {
  if chain.block_count() > 1 { return look(@read(chain, offset, chain.size)) }
  look(@head_bytes(chain)[offset..])
}

// Copies a disk's bytes. Memory that's never written isn't really there, so this skips the pages
// that are all zeros, as they are where a disk has never been used.
pub fn sparse_copy(image: [u8]) -> List<u8> {
  var bytes = List.filled(image.size, u8(0))
  for start in 0..image.size by empty_page.size {
    page = image[start..].first_items(empty_page.size)
    if page != empty_page[..] { bytes[start..start + page.size].copy_from(page) }
  }

  bytes
}

// A disk that's being mounted. It has no free blocks until every chain has been claimed.
pub type Loader { pub readonly disk: BlockDisk, claimed: BitSet }

pub fn Loader.new(take bytes: List<u8>) -> Loader {
  if not bytes.starts_with(magic) { fail Damage.not_a_disk }
  stated = bytes.le32(magic.size) else fail Damage.wrong_size
  blocks = BlockCount.of(stated) else fail Damage.wrong_size
  if bytes.size != blocks * block_size { fail Damage.wrong_size }
  Loader { disk: BlockDisk { bytes, first_spare: blocks }, claimed: BitSet.new() }
}

// The root is the first chain that a new disk makes.
pub fn Loader.root_head(self) -> u32 { u32(first_chain_block(@disk.block_count())) }

// Fails unless the chain has just the blocks that its size calls for, and shares none of them.
pub fn Loader.claim_chain(edit self, head: u32) -> Chain {
  var tail = List<u32>(), block = head
  loop {
    is_chain_block = @root_head() <= block < @disk.block_count()
    if not is_chain_block or not @claimed.add(block) { fail Damage.bad_chain(head) }
    block = @disk.mark(block)
    if block == last_mark { break }
    tail.push(block)
  }

  size = Size.of(@disk.bytes.load_le64(start_of(head))) else fail Damage.bad_chain(head)
  if blocks_for(size) != 1 + tail.size { fail Damage.bad_chain(head) }
  Chain { size, head, tail: @disk.store_tail(tail) }
}

// Counts the mount, and frees every block that no chain has claimed.
pub fn Loader.finish(take self) -> BlockDisk {
  Loader { disk, claimed } = take self
  var finished = disk

  // The count is part of the disk's format, but nothing depends on it, so it may wrap.
  mount_count = finished.bytes.load_le64(mount_count_offset)
  finished.bytes.store_le64(mount_count_offset, mount_count +% 1)
  finished.first_spare = (claimed.last() else panic("the root has been claimed")) + 1
  for block in reverse first_chain_block(finished.block_count())..finished.block_count() {
    if claimed.has(block) { continue }
    if finished.mark(u32(block)) != free_mark { finished.set_mark(u32(block), free_mark) }
    if block < finished.first_spare { finished.freed.push(u32(block)) }
  }

  finished
}

// The claims are written in terms of these definitions, which count blocks.

pub spec fn Chain.blocks(self) -> Int { (header_size + @size).ceil_div(block_size) }

// The blocks that are left for chains, after block 0 and the table.
pub spec fn BlockDisk.capacity(self) -> Int { @bytes.size / block_size - @reserved() }

pub spec fn BlockDisk.used(self) -> Int { @first_spare - @reserved() - @freed.size }

spec fn BlockDisk.reserved(self) -> Int {
  1 + (@bytes.size / block_size * table_entry_size).ceil_div(block_size)
}
