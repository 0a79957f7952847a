test blocks_for {
  0    => 1
  496  => 1
  497  => 2
  1008 => 2
  1009 => 3
}

test "the smallest disk has room for one chain" {
  var disk = BlockDisk.format(3)
  expect disk.block_count() == 3 and disk.free_count() == 1
  chain = disk.create()
  expect chain.head == 2 and disk.can_resize(chain, 496) and not disk.can_resize(chain, 497)
}

test "the table takes another block for every 128" {
  expect BlockDisk.format(128).free_count() == 126
  expect BlockDisk.format(129).free_count() == 126
}

test "a block doesn't show what its last owner wrote" {
  var disk = BlockDisk.format(8)
  var secret = disk.create()
  disk.set_tag(secret, 7)
  disk.write(edit secret, 0, List.filled(2000, u8('x')))
  disk.destroy(secret)

  var chain = disk.create()
  disk.write(edit chain, 1999, [1])
  expect disk.tag(chain) == 0
  expect disk.read(chain, 0, 5000) == List.filled(1999, u8(0)) + [1]
}

test "a duplicate has a chain's bytes in blocks of its own, and not its tag" {
  var disk = BlockDisk.format(16)
  var original = disk.create(), between = disk.create()
  contents = pattern(1, each(0, 1, 496, 497, 1008, 2032, 2033, 2800))
  disk.set_tag(original, 7)
  disk.write(edit original, 0, contents)
  disk.destroy(between)

  free = disk.free_count()
  duplicate = disk.duplicate(original)
  expect disk.free_count() == free - original.block_count() and disk.tag(duplicate) == 0
  disk.rewrite(edit original, pattern(2, contents.size))
  expect disk.read(duplicate, 0, 5000) == contents
}

test "a sparse copy has every byte" {
  var image = List.filled(each(1, 4095, 4096, 3 * 4096 + 512), u8(0))
  expect sparse_copy(image) == image
  image[each(0, image.size / 2, image.size - 1)] = 1
  expect sparse_copy(image) == image
}

type Which = Int where 0 <= it < 3
type Length = Int where 0 <= it <= 2800

type Step =
  | write(Which, Length, Length)
  | rewrite(Which, Length)
  | resize(Which, Length)
  | replace(Which)

test "chains that share a small disk behave like separate lists" (steps: List<Step>) {
  var disk = BlockDisk.format(16)
  var chains = [disk.create(), disk.create(), disk.create()]
  var lists = List.filled(3, List<u8>())
  for turn, step in steps {
    match step {
      :write(i, offset, size) => if disk.can_resize(chains[i], offset + size) {
        contents = pattern(turn, size)
        disk.write(edit chains[i], offset, contents)
        lists[i].grow_to(offset + size, 0)
        lists[i][offset..offset + size].copy_from(contents)
      }
      :rewrite(i, size) => if disk.can_resize(chains[i], size) {
        disk.rewrite(edit chains[i], pattern(turn, size))
        lists[i] = pattern(turn, size)
      }
      :resize(i, size) => if disk.can_resize(chains[i], size) {
        disk.resize(edit chains[i], size)
        lists[i].grow_to(size, 0)
        lists[i].truncate(size)
      }
      :replace(i) => {
        disk.destroy(chains[i])
        chains[i] = disk.create()
        lists[i].clear()
      }
    }

    for i, list in lists {
      expect disk.read(chains[i], 0, 9999) == list
      expect disk.read(chains[i], 490, 30) == list[min(490, list.size)..min(520, list.size)]
    }

    expect disk.free_count() == 14 - lists.sum(list => (list.size + 16 + 511) / 512)
  }
}

fn pattern(turn: Int, size: Int) -> List<u8> { List.filled_by(size, i => u8((turn + i) % 251 + 1)) }
