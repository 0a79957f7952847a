import multiparent { Usage }
import ./helpers { filler, report, with_folders, with_pilot }

test "what's shared counts once in each report that it's part of" {
  var fs = with_folders(["/one", "/one/bo", "/two"])
  fs.write_file("/one/bo/ears", filler(1000))
  fs.write_file("/two/script", filler(30))
  fs.link("/one/bo", "/two/bo")
  fs.link("/one/bo/ears", "/two/ears")

  expect fs.usage("/two/ears") == Usage { folders: 0, files: 1, bytes: 1000, blocks: 2 }
  expect fs.usage("/one") == Usage { folders: 2, files: 1, bytes: 1000, blocks: 4 }
  expect fs.usage("/two") == Usage { folders: 2, files: 2, bytes: 1030, blocks: 5 }
  expect fs.usage("/") == Usage { folders: 4, files: 2, bytes: 1030, blocks: 7 }
}

test "a report of the whole disk leaves out what only a handle keeps" {
  var fs = with_folders(["/bo", "/kept"])
  fs.write_file("/bo/ears", filler(1000))
  bo = fs.open("/bo")
  whole = fs.usage("/")

  fs.unlink("/bo")
  expect fs.usage("/") == Usage { folders: 2, files: 0, bytes: 0, blocks: 2 }
  fs.link(".", "/kept/bo", bo)
  expect fs.usage("/") == whole
}

test "a report of the whole disk follows a folder that's unlinked, holds the root and comes back" {
  var fs = with_pilot()
  pilot = fs.open("/pilot")
  fs.unlink("/pilot")
  expect fs.usage("/") == report(5, 2, 9, 7)
  fs.link("/", "home", new_base: pilot)
  expect fs.usage("/") == report(5, 2, 9, 7)

  for path in ["/cast", "/finale"] { fs.unlink(path) }
  expect fs.usage("/") == report(2, 1, 5, 3)

  fs.unlink("home", pilot)
  fs.link(".", "/pilot", pilot)
  expect fs.usage("/") == report(4, 3, 14, 7) and fs.free_blocks() == 55
}

test "equal files that aren't linked each count" {
  var fs = with_folders([])
  for name in ["a", "b"] { fs.write_file(name, "same") }
  expect fs.usage("/").bytes == 8
}

test "a file with 2^100 paths is counted once, and quickly" {
  var fs = with_folders([], blocks: 128)
  handle = fs.open("/")
  for _ in 0..100 {
    fs.make_folder("left", handle)
    fs.link("left", "right", handle)
    fs.go(handle, "right")
  }

  fs.write_file("ears", "round", handle)
  expect fs.usage("/") == Usage { folders: 101, files: 1, bytes: 5, blocks: 102 }
}

test "a small report on a disk of many things counts what's shared once" {
  // With this many nodes, a report remembers the first two things with several names in a Set.
  var fs = with_folders(["/extras", "/one", "/one/a"], blocks: 70_000)
  for n in 0..1 << 16 { fs.write_file("/extras/{n}", "") }

  for shared in 1..=4 {
    fs.write_file("/one/{shared}", "round")
    fs.link("/one/{shared}", "/one/a/{shared}")
    expect fs.usage("/one")
      == Usage { folders: 2, files: shared, bytes: 5 * shared, blocks: 2 + shared }
  }
}
