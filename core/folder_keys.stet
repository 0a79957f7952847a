// Gives each folder a number that no other has, and usually the one that it asks for.

// No folder has this key.
pub const no_key: u32 = 0

// With this many bits for each key, about one folder in 32 doesn't get the key that it asks for.
const bits_per_key = 32
const most_words = (1 << 32) / 64

// Each key that's in `issued` has a bit of its own in `taken`, which is picked by its low bits. The
// `retired` keys are among those.
pub type FolderKeys {
  taken: List<u64> = [1],
  issued: List<u32> = [],
  retired: List<u32> = [],
  last_spare: u32 = no_key,
}

pub fn FolderKeys.new() -> FolderKeys { FolderKeys {} }

// Returns how many keys are taken, apart from `no_key`.
pub fn FolderKeys.count(self) -> Size { @issued.size }

fn FolderKeys.word_of(self, key: u32) -> Int { Int(key >> 6) & (@taken.size - 1) }

fn bit_of(key: u32) -> u64 { u64(1) << (key & 63) }

// This is only meaningful for a key that has been issued.
pub fn FolderKeys.is_taken(self, key: u32) -> Bool { @taken[@word_of(key)] & bit_of(key) != 0 }

pub fn FolderKeys.prefetch(self, key: u32) { @taken.prefetch(@word_of(key)) }

pub fn FolderKeys.issue(edit self, wanted: u32) -> u32 {
  if @issued.size * bits_per_key > @taken.size * 64 and @taken.size < most_words { @grow() }

  var key = wanted
  while @is_taken(key) {
    // An odd step comes to every bit in the end.
    @last_spare +%= 0x9e37_79b9
    key = @last_spare
  }

  @taken[@word_of(key)] |= bit_of(key)
  @issued.push(key)
  key
}

fn FolderKeys.grow(edit self) {
  @taken = List.filled(2 * @taken.size, u64(0))
  @taken[0] = bit_of(no_key)
  for key in @issued { @taken[@word_of(key)] |= bit_of(key) }
}

// Gives a key up. It stays taken until `free_retired` is called.
pub fn FolderKeys.retire(edit self, key: u32) { @retired.push(key) }

// Returns false if there were none.
pub fn FolderKeys.free_retired(edit self) -> Bool {
  if @retired.is_empty() { return false }

  for key in @retired.take() { @taken[@word_of(key)] &= ~bit_of(key) }
  @issued = @issued.filter(key => @is_taken(key))
  true
}
