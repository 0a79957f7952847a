// Names packed into two words, so that they're cut from a path, hashed and compared without a loop.

pub const longest_packed = 16

const low_bits: u64 = 0x0101_0101_0101_0101
const slashes: u64 = low_bits * '/'

// The words have a name's bytes, each XORed with "/", and then zeros. No name has a "/", so they
// tell any two short names apart. A longer name has 0 in `low` and a hash of it in `high`.
pub type Name { pub readonly bytes: [u8], pub readonly low: u64, pub readonly high: u64 }
  claim not @bytes.has('/')
  claim if @bytes.size > longest_packed {
    @low == 0 and @high == hash_of_long(@bytes)
  } else {
    is_word_of(@low, @bytes, 0) and is_word_of(@high, @bytes, 8)
  }

pub fn Name.is_long(self) -> Bool { @bytes.size > longest_packed }

// Whether it's "", "." or "..", which a path can have but a folder can't.
pub inline fn Name.is_dots(self) -> Bool {
  claim result == is_reserved(@bytes)

  @bytes.size <= 2 and @low == (low_bits & 0xffff) >> (16 - 8 * @bytes.size)
}

// Whether a folder can have it.
pub inline fn Name.is_valid(self) -> Bool {
  is_ascii = not @is_long() and (@low | @high) & (low_bits << 7) == 0
  not @is_dots() and (is_ascii or @bytes.utf8() is not none)
}

// Returns the name that starts at `start` in a path, and runs to the next "/" or the end.
pub inline fn name_at(path: [u8], start: Size) -> Name {
  require start <= path.size
  claim result.bytes == first_name(path[start..])
  claim never panics
  claim terminates

  low = word_at(path, start)
  if has_zero(low) {
    size = first_zero(low)
    proof name_ends(path, start, start, low, size)
    return Name { bytes: path[start..start + size], low: first_bytes(low, size), high: 0 }
  }

  proof name_goes_on(path, start, low)
  high = word_at(path, start + 8)
  if not has_zero(high) { return longer_name(path[start..]) }

  size = first_zero(high)
  proof name_ends(path, start, start + 8, high, size)
  Name { bytes: path[start..start + 8 + size], low, high: first_bytes(high, size) }
}

// Returns the first name in a path, which has at least `longest_packed` bytes.
fn longer_name(path: [u8]) -> Name {
  proved require path.size >= longest_packed and every i in 0..longest_packed { path[i] != '/' }
  claim result.bytes == first_name(path)

  bytes = path[..path.find_or_end('/')]
  if bytes.size == longest_packed {
    return Name { bytes, low: word_at(bytes, 0), high: word_at(bytes, 8) }
  }

  Name { bytes, low: 0, high: hash_of_long(bytes) }
}

inline fn hash_of_long(bytes: [u8]) -> u64 {
  claim never panics

  var hash = u64(bytes.size)
  for start in 0..bytes.size by 16 {
    hash = mix(word_at(bytes, start), word_at(bytes, start + 8) ^ hash)
  }

  hash
}

// Hashes two words.
pub inline fn mix(first: u64, second: u64) -> u64 {
  (a, b) = (first ^ 0xa076_1d64_78bd_642f, second ^ 0xe703_7ed1_a0b4_28db)
  a.mul_high(b) ^ (a *% b)
}

// Returns eight bytes of a path, with zeros for each "/" and for any past the end.
inline fn word_at(path: [u8], start: Size) -> u64 {
  claim is_word_of(result, path, start)

  if start >= path.size { return 0 }
  if path.size < 8 {
    padded = path[start..].load_le64_padded()
    proof bytes_are_xored(padded)
    return first_bytes(padded ^ slashes, path.size - start)
  }

  from = min(start, path.size - 8)
  loaded = path.load_le64(from)
  prove every k in 0..8 { byte_of(loaded, k) == path[from + k] }
  proof bytes_are_xored(loaded)
  proof bytes_are_shifted(loaded ^ slashes, start - from)
  (loaded ^ slashes) >> (8 * (start - from))
}

// The lowest bit that's set is the top bit of the first zero byte.
inline fn zero_marks(word: u64) -> u64 { (word -% low_bits) & ~word & (low_bits << 7) }

inline fn has_zero(word: u64) -> Bool {
  claim result == any k in 0..8 { byte_of(word, k) == 0 }

  zero_marks(word) != 0
}

inline fn first_zero(word: u64) -> Size {
  claim result <= 8 and every k in 0..8 { k > result or (byte_of(word, k) == 0) == (k == result) }

  zero_marks(word).trailing_zeros() / 8
}

inline fn first_bytes(word: u64, count: Size) -> u64 {
  require count < 8
  claim every k in 0..8 {
    byte_of(result, k) == if k < count { byte_of(word, k) } else { 0 }
  }

  word & ((u64(1) << (8 * count)) - 1)
}

// A name that outlives its path.
pub type SavedName = packed(u64, u64) | long(List<u8>)

pub inline fn Name.saved(self) -> SavedName {
  claim result.spelling() == @bytes

  // Each word gives back its half of the bytes.
  proof if not @is_long() {
    unpacks(@low, @bytes, 0)
    unpacks(@high, @bytes, 8)
  }

  if @is_long() { :long(@bytes) } else { :packed(@low, @high) }
}

pub fn SavedName.append_to(self, edit out: List<u8>) {
  claim out == old out + @spelling()

  match self {
    :long(bytes) => out.extend(bytes)
    :packed(low, high) => {
      append_word(low, edit out)
      append_word(high, edit out)
    }
  }
}

inline fn append_word(word: u64, edit out: List<u8>) {
  claim out == old out + unpacked(word)

  (bytes, size) = ((word ^ slashes).le_bytes(), first_zero(word))
  proof bytes_are_xored(word)
  proof name_is_cut(letters_of(word), size)
  out.extend(bytes[..size])
}

pub fn SavedName.bytes(self) -> List<u8> {
  var out = List<u8>()
  @append_to(edit out)
  out
}

// The claims are written in terms of these definitions.

// What comes before a path's first "/", or all of it if it has none.
pub spec fn first_name(path: [u8]) -> [u8] {
  path[..path.find_where(byte => byte == '/') else path.size]
}

pub spec fn is_reserved(name: [u8]) -> Bool { name == "" or name == "." or name == ".." }

pub spec fn SavedName.spelling(self) -> [u8] {
  match self {
    :long(bytes) => bytes
    :packed(low, high) => unpacked(low) + unpacked(high)
  }
}

spec fn byte_of(word: u64, k: Int) -> u8 {
  opaque
  if 0 <= k < 8 { u8.wrap(word >> (8 * k)) } else { 0 }
}

spec fn is_word_of(word: u64, bytes: [u8], start: Int) -> Bool {
  every k in 0..8 {
    byte_of(word, k) == if 0 <= start + k < bytes.size { bytes[start + k] ^ '/' } else { 0 }
  }
}

spec fn unpacked(word: u64) -> [u8] { first_name(letters_of(word)) }

spec fn letters_of(word: u64) -> [u8] {
  claim result.size == 8 and every k in 0..8 { result[k] == byte_of(word, k) ^ '/' }

  range_list(0, 8).map(k => byte_of(word, k) ^ '/')
}

// So a name is looked up in the same way, whichever path it was cut from.
pub proof fn bytes_decide_words(a: Name, b: Name) {
  require a.bytes == b.bytes
  claim identical(a, b)
}

proof fn bytes_are_xored(word: u64) {
  claim every k in 0..8 { byte_of(word ^ slashes, k) == byte_of(word, k) ^ '/' } by bits
}

proof fn bytes_are_shifted(word: u64, count: Int) {
  require 0 <= count < 8
  claim every k in 0..8 { byte_of(word >> (8 * count), k) == byte_of(word, k + count) } by bits
}

pub proof fn name_is_cut(path: [u8], size: Int) {
  require 0 <= size <= path.size, size == path.size or path[size] == '/'
  require every i in 0..size { path[i] != '/' }
  claim first_name(path) == path[..size]
}

proof fn name_goes_on(path: [u8], at: Int, word: u64) {
  require at >= 0, is_word_of(word, path, at), every k in 0..8 { byte_of(word, k) != 0 }
  claim at + 8 <= path.size and every i in at..at + 8 { path[i] != '/' }
}

proof fn name_ends(path: [u8], start: Int, at: Int, word: u64, size: Int) {
  require 0 <= start <= at <= path.size, every i in start..at { path[i] != '/' }
  require is_word_of(word, path, at), 0 <= size < 8, byte_of(word, size) == 0
  require every k in 0..size { byte_of(word, k) != 0 }
  claim at + size <= path.size and first_name(path[start..]) == path[start..at + size]

  name_is_cut(path[start..], at + size - start)
}

proof fn unpacks(word: u64, bytes: [u8], start: Int) {
  require start >= 0, is_word_of(word, bytes, start), not bytes.has('/')
  claim unpacked(word) == bytes[min(start, bytes.size)..min(start + 8, bytes.size)]

  size = min(start + 8, bytes.size) - min(start, bytes.size)

  name_is_cut(letters_of(word), size)
}
