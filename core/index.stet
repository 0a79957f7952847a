// One hash table in memory for the names in every folder.
//
// Following a path is mostly waiting for memory, so the table is built to wait once for a whole
// path. A name is found by its folder's key, and a folder's key is usually the hash of the name
// that it was made with. So the slots of a path can be guessed from its text, and fetched together.

import ./folder_keys { FolderKeys, no_key }
import ./name { Name, mix }

// A file or a folder, with all that's needed to look inside it. A file's key is `no_key`.
pub data Place { node: u32, key: u32 }

pub fn Place.is_folder(self) -> Bool { @key != no_key }

// What a name refers to, and the position of its record in its folder.
pub data Entry { place: Place, position: u32 }

// A slot is half of a cache line. `folder` is its folder's key, or `no_key` if it's empty. A long
// name's `low` has where it starts in `spellings`, above a zero byte.
type Slot { low: u64, high: u64, folder: u32, entry: Entry }

const slot_size = 32
const fewest_slots = 16

// Copying this many bytes of long names costs about as much as placing one slot.
const spelling_bytes_per_slot = 256

const empty_slot = Slot {
  low: 0,
  high: 0,
  folder: no_key,
  entry: Entry { place: Place { node: 0, key: no_key }, position: 0 },
}

// A name is in the first empty slot from its home on. The hash has no secret seed, so names can be
// made to collide, and any that would be `reach` slots from home go in `overflow` instead.
//
// A freed folder's names, and the spellings of removed ones, stay until the table is rebuilt.
// `credit` is how many more bytes may pile up before then.
pub type Index {
  slots: List<Slot>,
  used: Size = 0,
  spellings: List<u8> = [],
  overflow: Map<(u32, List<u8>), Entry> = Map(),
  reach: Size,
  keys: FolderKeys = FolderKeys.new(),
  credit: Int,
}

// Makes an index with room for this many names.
pub fn Index.new(names: Size = 0, reach: Size = 512) -> Index {
  size = max(names * 3 / 2, fewest_slots)
  Index { slots: List.filled(size, empty_slot), reach, credit: size * slot_size }
}

inline fn hash_of(folder: u32, low: u64, high: u64) -> u64 {
  (mix(low, high) ^ folder) *% 0x9e37_79b9_7f4a_7c15
}

inline fn Slot.is_long(self) -> Bool { @low & 0xff == 0 }

inline fn Slot.hash(self) -> u64 {
  hash_of(@folder, if @is_long() { 0 } else { @low }, @high)
}

inline fn Index.home(self, hash: u64) -> Int { Int(hash.mul_high(u64(@slots.size))) }

inline fn Index.after(self, at: Int) -> Int {
  if at + 1 == @slots.size { 0 } else { at + 1 }
}

fn Index.distance(self, from: Int, to: Int) -> Int {
  if to >= from { to - from } else { to - from + @slots.size }
}

fn Index.spelling(self, slot: Slot) -> [u8] { @spellings[Int(slot.low >> 8)..].cut('/').0 }

// Returns the key that a folder would ask for, if it were made with this name.
pub inline fn likely_key(folder: u32, name: Name) -> u32 {
  u32(hash_of(folder, name.low, name.high) >> 32)
}

// Starts to fetch the slots where a name is likely to be.
pub inline fn Index.prefetch(self, folder: u32, name: Name) {
  at = @home(hash_of(folder, name.low, name.high))
  @slots.prefetch(at)
  @slots.prefetch(at + 2)
}

inline fn Index.locate(self, folder: u32, name: Name) -> Int? {
  var at = @home(hash_of(folder, name.low, name.high))
  for _ in 0..@reach {
    slot = @slots[at]
    if slot.folder == folder and slot.high == name.high {
      if name.is_long() {
        if slot.is_long() and @spelling(slot) == name.bytes { return at }
      } else if slot.low == name.low {
        return at
      }
    }

    if slot.folder == no_key { break }
    at = @after(at)
  }

  none
}

pub inline fn Index.find(self, folder: u32, name: Name) -> Entry? {
  if @locate(folder, name) is some(at) { return @slots[at].entry }
  if @overflow.is_empty() { none } else { @find_in_overflow(folder, name.bytes) }
}

fn Index.find_in_overflow(self, folder: u32, name: [u8]) -> Entry? {
  @overflow.get((folder, copy name))
}

// Adds a name that the folder doesn't have.
pub fn Index.add(edit self, folder: u32, name: Name, entry: Entry) {
  if @used * 4 >= @slots.size * 3 or @credit < 0 { @rebuild() }

  var slot = Slot { low: name.low, high: name.high, folder, entry }
  if name.is_long() {
    slot.low = @add_spelling(name.bytes)
    @credit -= name.bytes.size
  }

  @place(slot)
}

// Returns the `low` of the name's slot.
fn Index.add_spelling(edit self, name: [u8]) -> u64 {
  start = @spellings.size
  @spellings.extend(name)
  @spellings.push('/')
  u64(start) << 8
}

inline fn Index.place(edit self, slot: Slot) {
  var at = @home(slot.hash())
  for _ in 0..@reach {
    if @slots[at].folder == no_key {
      @slots[at] = slot
      @used += 1
      return
    }

    at = @after(at)
  }

  @place_in_overflow(slot)
}

fn Index.place_in_overflow(edit self, slot: Slot) {
  bytes = if slot.is_long() {
    copy @spelling(slot)
  } else {
    name.SavedName.packed(slot.low, slot.high).bytes()
  }

  @overflow[(slot.folder, bytes)] = slot.entry
}

pub fn Index.set_position(edit self, folder: u32, name: Name, position: u32) {
  @entry(folder, name).position = position
}

pub fn Index.set_place(edit self, folder: u32, name: Name, place: Place) {
  @entry(folder, name).place = place
}

// Returns the entry of a name that the folder has.
inline fn Index.entry(self, folder: u32, name: Name) -> edit Entry {
  if @locate(folder, name) is some(at) { return @slots[at].entry }
  @overflow[(folder, copy name.bytes)]
}

// Removes a name that the folder has.
pub fn Index.remove(edit self, folder: u32, name: Name) -> Entry {
  var hole = @locate(folder, name) else {
    return @overflow.swap_remove((folder, copy name.bytes))
      else panic("the caller has found the name")
  }

  entry = @slots[hole].entry

  // Each later name moves back into the hole, unless that's before its home.
  var at = @after(hole)
  while @slots[at].folder != no_key and @distance(hole, at) < @reach {
    if @distance(@home(@slots[at].hash()), at) >= @distance(hole, at) {
      @slots[hole] = @slots[at]
      hole = at
    }

    at = @after(at)
  }

  @slots[hole] = empty_slot
  @used -= 1
  entry
}

pub fn Index.prefetch_key(self, wanted: u32) { @keys.prefetch(wanted) }

// Returns the key of a new folder. See `likely_key`.
pub fn Index.add_folder(edit self, wanted: u32) -> u32 {
  claim result != no_key

  key = @keys.issue(wanted)
  if key == no_key { panic("that key is always taken") }
  key
}

// Forgets a folder, and all the names in it.
pub fn Index.remove_folder(edit self, key: u32) {
  @keys.retire(key)
  @credit -= slot_size
}

// Moves the names that are still wanted to a table that they fill at most half of.
fn Index.rebuild(edit self) {
  if @keys.free_retired() { @drop_stale_names() }
  @repack_spellings()

  // The next rebuild goes through all of this too, so enough names have to fit before then to pay
  // for it.
  besides_slots = @keys.count() + @overflow.size + @spellings.size / spelling_bytes_per_slot
  size = max(max(2 * @used, besides_slots), fewest_slots)
  slots = replace(edit @slots, List.filled(size, empty_slot))
  @used = 0
  for slot in slots {
    if slot.folder != no_key { @place(slot) }
  }

  @credit = (@slots.size + @overflow.size) * slot_size + @spellings.size
}

// Drops the names of freed folders. That leaves holes, so the rest have to be placed again.
fn Index.drop_stale_names(edit self) {
  @overflow.retain(((folder, _), _) => @keys.is_taken(folder))
  for edit slot in @slots {
    if slot.folder == no_key or @keys.is_taken(slot.folder) { continue }
    slot = empty_slot
    @used -= 1
  }
}

// Keeps just the spellings that a slot refers to.
fn Index.repack_spellings(edit self) {
  if @spellings.is_empty() { return }

  spellings = @spellings.take()
  for at in 0..@slots.size {
    slot = @slots[at]
    if slot.folder == no_key or not slot.is_long() { continue }
    @slots[at].low = @add_spelling(spellings[Int(slot.low >> 8)..].cut('/').0)
  }
}
