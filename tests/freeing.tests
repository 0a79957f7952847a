import multiparent { FileSystem, Sharing, Usage }
import ./helpers { filler, names, report, with_folders, with_pilot }

test "a folder keeps its blocks until its last parent is gone" {
  var fs = with_folders(["/one", "/one/bo", "/two"])
  fs.write_file("/one/bo/ears", filler(1000))
  fs.write_file("/one/script", "")
  fs.link("/one/bo", "/two/bo")
  free = fs.free_blocks()

  fs.unlink("/one")
  expect fs.free_blocks() == free + 2
  expect fs.read_file("/two/bo/ears") == filler(1000) and fs.info("/two/bo").links == 1

  fs.unlink("/two/bo")
  expect fs.free_blocks() == free + 5
  expect fs.unlink("/two/bo") fails :missing
}

test "what a removed folder held by several names is freed once" {
  var fs = with_folders(["/top", "/top/a", "/top/b", "/top/a/shared"])
  fs.link("/top/a/shared", "/top/b/shared")
  fs.link("/top/a/shared", "/top/b/again")
  fs.unlink("/top")
  expect fs.free_blocks() == FileSystem.format(64).free_blocks()
}

test "a folder gives back its own blocks as its names go" {
  var fs = FileSystem.format(16)
  fs.write_file("/first", "")
  free = fs.free_blocks()
  for n in 0..300 { fs.link("/first", "/name {n}") }
  expect fs.free_blocks() < free

  for n in 0..300 { fs.unlink("/name {n}") }
  expect fs.free_blocks() == free and names(fs, "/") == "first"
}

test "a folder keeps its blocks until its last handle is gone too" {
  var fs = with_folders(["/bo"])
  fs.write_file("/bo/ears", filler(1000))
  handles = [fs.open("/bo"), fs.open("/bo")]
  free = fs.free_blocks()

  fs.unlink("/bo")
  fs.close(handles[0])
  expect fs.free_blocks() == free and fs.read_file("ears", handles[1]) == filler(1000)

  fs.close(handles[1])
  expect fs.free_blocks() == free + 3
}

test "an unlinked folder is freed when a handle leaves it, and not when one comes back" {
  var fs = with_folders(["/a", "/a/b"])
  handle = fs.open("/a/b")
  free = fs.free_blocks()
  fs.unlink("/a")

  fs.go(handle, "../b")
  fs.up(handle)
  expect fs.free_blocks() == free

  fs.up(handle)
  expect fs.free_blocks() == free + 2
}

test "a handle that came after the last unlink keeps what another handle lets go of" {
  var fs = with_folders(["/a", "/a/b", "/a/b/c"])
  first = fs.open("/a")
  fs.unlink("/a")
  free = fs.free_blocks()

  second = fs.open("b/c", first)
  fs.close(first)
  expect fs.free_blocks() == free and names(fs, "/") == "" and fs.info("..", second).size == 1

  fs.close(second)
  expect fs.free_blocks() == free + 3
}

test "a folder that only a handle keeps can be linked back" {
  var fs = with_folders(["/bo", "/bo/poses"])
  handle = fs.open("/bo")
  fs.unlink("/bo")
  expect fs.link(".", "poses/bo", handle) fails :would_loop

  fs.link(".", "/rescued", handle)
  fs.close(handle)
  expect names(fs, "/rescued") == "poses"
}

test "the root can be linked into a folder that it no longer holds, and outlives it" {
  var fs = with_folders(["/out", "/kept"])
  handle = fs.open("/out")
  fs.unlink("/out")
  fs.link("/", "root", handle)
  expect fs.link(".", "/kept/out", handle) fails :would_loop

  fs.close(handle)
  expect names(fs, "/") == "kept" and fs.info("/").links == 0
}

test "a long name's block comes back when it's unlinked, but too late for a move to use" {
  var fs = with_pilot()
  name = "n".repeat(600)
  fs.link("/pilot/script", "/finale/{name}")
  expect fs.free_blocks() == 52
  fs.write_file("/fill", filler(26_608))
  expect fs.free_blocks() == 0

  image = copy fs.image()
  expect fs.move("/finale/{name}", "/redrawn/{name}") fails :disk_full
  expect fs.image() == image

  expect fs.sharing("/finale/{name}") == Sharing { own: Usage {}, shared: report(0, 1, 5, 1) }
  fs.unlink("/finale/{name}")
  expect fs.free_blocks() == 1
}
