// Giving a name its own copy of what it shares.

import multiparent { FileSystem, Sharing, Usage }
import ./helpers { filler, names, names_of, report, text_of, with_folders, with_studio }

fn ids(fs: FileSystem, paths: [Str]) -> List<Int> { paths.map(path => fs.info(path).id) }

test "a private pilot has one new otter, in both of its scenes" {
  var fs = with_studio()
  kept = [
    "episodes/pilot", "episodes/pilot/s1", "episodes/pilot/s2", "episodes/pilot/script",
    "cast/otter",
  ]
  before = ids(fs, kept)
  fs.make_private("/episodes/pilot")
  expect fs.free_blocks() == 49 and ids(fs, kept) == before

  image = copy fs.image()
  fs.make_private("/episodes/pilot")
  expect fs.image() == image

  fs.write_file("/episodes/pilot/s1/otter/walk", "right")
  for each_fs in [FileSystem.mount(fs.image()), fs] {
    for scene in ["s1", "s2"] {
      expect text_of(each_fs, "/episodes/pilot/{scene}/otter/walk") == "right"
    }

    for user in ["/cast", "/episodes/finale"] {
      expect text_of(each_fs, "{user}/otter/walk") == "left"
    }

    for user in ["/cast", "/episodes/pilot/s1"] { expect each_fs.info("{user}/otter").links == 2 }
    expect names_of(each_fs.users("/cast/otter", "/episodes")) == ["finale"]
    expect text_of(each_fs, "/episodes/pilot/script") == "hello" and each_fs.free_blocks() == 49
  }
}

test "a name for something that's shared itself leads to a copy" {
  var fs = with_studio()
  fs.make_private("/episodes/pilot/s1/otter")
  expect fs.free_blocks() == 49 and fs.info("/cast/otter").links == 3
  fs.write_file("/episodes/pilot/s1/otter/walk", "right")
  expect text_of(fs, "/episodes/pilot/s2/otter/walk") == "left"

  // That name belongs to the otter, which is still shared.
  image = copy fs.image()
  fs.make_private("/episodes/finale/otter/walk")
  expect fs.image() == image

  fs.link("/episodes/pilot/script", "/episodes/extra/script")
  fs.make_private("/episodes/extra/script")
  expect text_of(fs, "/episodes/extra/script") == "hello" and fs.free_blocks() == 48
  expect fs.info("/episodes/extra/script").id != fs.info("/episodes/pilot/script").id
}

test "a handle stays on the original, and goes up the way that it came" {
  var fs = with_studio()
  otter = fs.open("/episodes/pilot/s1/otter")
  fs.make_private("/episodes/pilot")
  fs.write_file("walk", "new", otter)
  expect text_of(fs, "/episodes/finale/otter/walk") == "new"
  expect text_of(fs, "/episodes/pilot/s1/otter/walk") == "left"

  expect fs.route(otter) == "/episodes/pilot/s1/otter"
  fs.up(otter)
  expect fs.route(otter) == "/episodes/pilot/s1"
  expect fs.read_file("otter/walk", otter) == "left".bytes
}

test "a copy that doesn't fit changes nothing, and one that just fits is made" {
  var fs = with_studio()
  fs.write_file("/fill", filler(25_584))
  expect fs.free_blocks() == 1
  image = copy fs.image()
  expect fs.make_private("/episodes/pilot") fails :disk_full
  expect fs.image() == image

  fs.resize(fs.open("/fill"), 25_072)
  expect fs.free_blocks() == 2
  fs.make_private("/episodes/pilot")
  expect fs.free_blocks() == 0

  // With nothing to copy, it needs no room.
  fs.make_private("/episodes/pilot")
}

test "a chain with 2^99 routes is copied once, and loops through the copy are judged exactly" {
  var fs = with_folders(["/x"], blocks: 1024)
  last = fs.open("/x")
  for _ in 1..100 {
    fs.make_folder("a", last)
    fs.link("a", "b", last)
    fs.go(last, "a")
  }

  fs.link("/x", "/y")
  free = fs.free_blocks()
  expect names_of(fs.users(".", "/", last)) == ["x", "y"]
  expect fs.sharing("/y") == Sharing { own: Usage {}, shared: report(100, 0, 0, 100) }
  fs.make_private("/y")
  expect fs.free_blocks() == free - 100

  if each(false, true) { fs = FileSystem.mount(fs.image()) }
  expect fs.link("/y", "/y/b/a/up") fails :would_loop
  fs.link("/x", "/y/a/old")
  expect fs.link("/y", "/x/b/new") fails :would_loop
}

test "a large folder with removed names is copied in the room that its report says" {
  var fs = with_folders(["/props"], blocks: 1024)
  for n in 0..200 { fs.write_file("/props/{"{n}".pad_end(n % 40, '-')}", "{n}") }
  for n in 0..200 by 3 { fs.unlink("/props/{"{n}".pad_end(n % 40, '-')}") }
  fs.link("/props", "/mine")
  (whole, free, listing) = (fs.usage("/mine"), fs.free_blocks(), names(fs, "/mine"))

  fs.make_private("/mine")
  expect fs.free_blocks() == free - whole.blocks and fs.usage("/mine") == whole
  expect names(fs, "/mine") == listing
  if each(false, true) { fs = FileSystem.mount(fs.image()) }

  // The copy shrinks as any folder does.
  for entry in fs.list("/mine") { fs.unlink("/mine/{entry.name}") }
  expect fs.free_blocks() == free - 1 and names(fs, "/props") == listing
}

test "the root can be copied, from a folder that only a handle keeps" {
  var fs = with_studio()
  extra = fs.open("/episodes/extra")
  fs.unlink("/episodes/extra")
  fs.link("/", "backup", extra)
  whole = fs.usage("/")

  fs.make_private("backup", extra)
  expect fs.info("/").links == 0 and fs.usage("/") == whole
  expect fs.sharing("backup", extra) == Sharing { own: whole, shared: Usage {} }

  fs.move("backup", "/backup", extra)
  fs.write_file("/cast/otter/walk", "right")
  expect text_of(fs, "/backup/episodes/finale/otter/walk") == "left"
}
