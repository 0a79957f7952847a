// These are next to "/" or to zero, before or after the XOR.
type Awkward = Int where 0 <= it < 7

const awkward: List<u8> = ['/', '.', '0', 0, 1, 0xaf, 0xff]

fn expect_plain_cut(path: [u8]) {
  for start in 0..=path.size {
    (name, plain) = (name_at(path, start), path[start..].cut('/').0)
    expect name.bytes == plain and name.saved().bytes() == plain
    expect name.is_dots() == (plain == "" or plain == "." or plain == "..")
    expect name.is_valid() == (not name.is_dots() and plain.utf8() is not none)

    // What's around a name makes no difference to its words.
    alone = name_at(plain, 0)
    expect (name.low, name.high) == (alone.low, alone.high)
  }
}

test "a name is cut as a plain search would cut it" (picks: List<Awkward>) {
  expect_plain_cut(picks.map(pick => awkward[pick]))
}

test "a name of any length is cut whole" {
  rest = each("", "/", "/next")
  for size in 0..40 {
    for byte in awkward { expect_plain_cut(concat([List.filled(size, byte), rest])) }
  }
}

test "every byte of a long name changes its hash" {
  bytes = List.filled(each(17, 32, 41), u8('a'))
  for i in 0..bytes.size {
    var other = copy bytes
    other[i] = 'b'
    expect name_at(other, 0).high != name_at(bytes, 0).high
  }
}
