import multiparent { FileSystem, block_size }
import ./helpers { filler, names, with_folders }

// The root is at block 2, "a" at 3, "b" at 4, and the file at 5 and 6.
fn sample() -> FileSystem {
  var fs = with_folders(["/a", "/b"], blocks: 8)
  fs.write_file("/b/ears", filler(600))
  fs.link("/b", "/a/b")
  fs.link("/b/ears", "/gone")
  fs.unlink("/gone")
  fs
}

fn table_entry(block: Int) -> Int { block_size + 4 * block }

fn size_field(block: Int) -> Int { block * block_size }

fn rank_field(block: Int) -> Int { block * block_size + 8 }

fn first_record(block: Int) -> Int { block * block_size + 16 }

fn mount_with(offset: Int, bytes: [u8]) -> FileSystem {
  var image = copy sample().image()
  image[offset..offset + bytes.size].copy_from(bytes)
  FileSystem.mount(image)
}

test "a mounted disk has the same files, links and order" {
  var fs = FileSystem.mount(sample().image())
  var expected = copy sample().image()
  expected[20] = 1  // This is the count of mounts.
  expect fs.image() == expected and fs.free_blocks() == 1
  expect names(fs, "/") == "a b" and fs.read_file("/a/b/ears") == filler(600)
  expect fs.info("/b").links == 2

  // Linking "b" into "a" took a repair, which doesn't have to be made again.
  fs.link("/b", "/a/again")
  expect sample().loop_checks().searches == 1 and fs.loop_checks().searches == 0
  expect fs.link("/a", "/b/a") fails :would_loop
}

test "a list can be mounted in place" {
  expect FileSystem.mount_in_place(sample().image()).image()
    == FileSystem.mount(sample().image()).image()
  expect FileSystem.mount_in_place([]) fails :not_a_disk
}

test "ranks that were spread out again are saved" {
  var fs = FileSystem.format(400)
  handle = fs.open("/")
  for _ in 0..300 {
    fs.make_folder("in", handle)
    fs.go(handle, "in")
  }

  expect FileSystem.mount(fs.image()).usage("/").folders == 301
}

test "mounting frees what only a handle kept" {
  var fs = sample()
  _ = fs.open("/a")
  fs.unlink("/a")
  mounted = FileSystem.mount(fs.image())
  expect fs.free_blocks() == 1 and mounted.free_blocks() == 2 and mounted.info("/b").links == 1
}

test "other bytes, or part of a disk, aren't mounted" {
  expect FileSystem.mount([]) fails :not_a_disk
  expect mount_with(0, "M") fails :not_a_disk
  expect FileSystem.mount(sample().image()[..each(16, 20, 512, 4095)]) fails :wrong_size
}

test "a chain is refused if it loops, strays, shares a block or has the wrong length" {
  expect mount_with(table_entry(6), u32(each(0, 1, 3, 5, 8)).le_bytes()) fails :bad_chain(5)
  expect mount_with(size_field(5), each<u64>(496, 1009, 1 << 63).le_bytes()) fails :bad_chain(5)
}

test "a folder is refused if a name is repeated, invalid or unfinished" {
  expect mount_with(first_record(2) + 4, each("b", ".", "/")) fails :bad_folder(2)
  expect mount_with(first_record(2) + 4, [0xff]) fails :bad_folder(2)
  expect mount_with(size_field(3), [each(3, 5)]) fails :bad_folder(3)
  expect mount_with(rank_field(2), [0; 8]) fails :bad_folder(2)
}

test "a damaged chain is reported before a damaged folder that was found with it" {
  var image = copy sample().image()
  image[size_field(3)] = 3
  image[table_entry(4)] = 0
  expect FileSystem.mount(image) fails :bad_chain(4)
}

test "a name that leads beyond the disk is refused" {
  head = each<u32>(8, 0xffff_ffff)
  expect mount_with(first_record(3), head.le_bytes()) fails :bad_chain(_)
}

test "a disk is refused if it has a loop or a bad rank" {
  expect mount_with(first_record(3), [3]) fails :bad_order(3)
  expect mount_with(first_record(3), [2]) fails :bad_order(2)
  expect mount_with(rank_field(4), each<u64>(1, 1 << 62).le_bytes()) fails :bad_order(4)
  expect mount_with(rank_field(4), sample().image()[rank_field(3)..][..8]) fails :bad_order(4)
}

test "a disk with one bad byte is either refused or safe to use" {
  fields = [0, table_entry(0)] + List.filled_by(5, i => size_field(i + 2))
  var mounted = 0
  for start in fields {
    for offset in start..start + 40 {
      for byte in [u8(0), 1, 2, 3, 4, 5, 6, 7, 8, '/', 0x3f, 0xff] {
        var fs = mount_with(offset, [byte]) catch _ { continue }
        mounted += 1
        expect fs.usage("/").blocks + fs.free_blocks() == 6

        for entry in fs.list("/") { fs.unlink(entry.name) }
        fs.make_folder("/new")
        expect FileSystem.mount(fs.image()).free_blocks() == 4
      }
    }
  }

  expect mounted > 0
}
