// Names packed into two words, so that they're cut from a path, hashed and compared without a loop.

pub const longest_packed = 16

const low_bits: u64 = 0x0101_0101_0101_0101
const slashes: u64 = low_bits * '/'

// The words have a name's bytes, each XORed with "/", and then zeros. No name has a "/", so they
// tell any two short names apart. A longer name has 0 in `low` and a hash of it in `high`.
pub type Name { pub readonly bytes: [u8], pub readonly low: u64, pub readonly high: u64 }

pub fn Name.is_long(self) -> Bool { @bytes.size > longest_packed }

// Whether it's "", "." or "..", which a path can have but a folder can't.
pub inline fn Name.is_dots(self) -> Bool {
  @bytes.size <= 2 and @low == (low_bits & 0xffff) >> (16 - 8 * @bytes.size)
}

// Whether a folder can have it.
pub inline fn Name.is_valid(self) -> Bool {
  is_ascii = not @is_long() and (@low | @high) & (low_bits << 7) == 0
  not @is_dots() and (is_ascii or @bytes.utf8() is not none)
}

// Returns the name that starts at `start` in a path, and runs to the next "/" or the end.
pub inline fn name_at(path: [u8], start: Size) -> Name {
  low = word_at(path, start)
  if has_zero(low) {
    size = first_zero(low)
    return Name { bytes: path[start..start + size], low: first_bytes(low, size), high: 0 }
  }

  high = word_at(path, start + 8)
  if not has_zero(high) { return longer_name(path[start..]) }
  size = first_zero(high)
  Name { bytes: path[start..start + 8 + size], low, high: first_bytes(high, size) }
}

// Returns the first name in a path, which has at least `longest_packed` bytes.
fn longer_name(path: [u8]) -> Name {
  bytes = path[..path.find_or_end('/')]
  if bytes.size == longest_packed {
    return Name { bytes, low: word_at(bytes, 0), high: word_at(bytes, 8) }
  }

  var hash = u64(bytes.size)
  for start in 0..bytes.size by 16 {
    hash = mix(word_at(bytes, start), word_at(bytes, start + 8) ^ hash)
  }

  Name { bytes, low: 0, high: hash }
}

// Hashes two words.
pub inline fn mix(first: u64, second: u64) -> u64 {
  (a, b) = (first ^ 0xa076_1d64_78bd_642f, second ^ 0xe703_7ed1_a0b4_28db)
  a.mul_high(b) ^ (a *% b)
}

// Returns eight bytes of a path, with zeros for each "/" and for any past the end.
inline fn word_at(path: [u8], start: Size) -> u64 {
  if start >= path.size { return 0 }
  if path.size < 8 {
    return first_bytes(path[start..].load_le64_padded() ^ slashes, path.size - start)
  }

  from = min(start, path.size - 8)
  (path.load_le64(from) ^ slashes) >> (8 * (start - from))
}

// The lowest bit that's set is the top bit of the first zero byte.
inline fn zero_marks(word: u64) -> u64 { (word -% low_bits) & ~word & (low_bits << 7) }

inline fn has_zero(word: u64) -> Bool { zero_marks(word) != 0 }

inline fn first_zero(word: u64) -> Size { zero_marks(word).trailing_zeros() / 8 }

inline fn first_bytes(word: u64, count: Size) -> u64 {
  require count < 8

  word & ((u64(1) << (8 * count)) - 1)
}

// A name that outlives its path.
pub type SavedName = packed(u64, u64) | long(List<u8>)

pub inline fn Name.saved(self) -> SavedName {
  if @is_long() { :long(@bytes) } else { :packed(@low, @high) }
}

pub fn SavedName.append_to(self, edit out: List<u8>) {
  match self {
    :long(bytes) => out.extend(bytes)
    :packed(low, high) => {
      for word in [low, high] { out.extend((word ^ slashes).le_bytes()[..first_zero(word)]) }
    }
  }
}

pub fn SavedName.bytes(self) -> List<u8> {
  var out = List<u8>()
  @append_to(edit out)
  out
}
