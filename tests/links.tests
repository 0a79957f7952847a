import multiparent { FileSystem }
import ./helpers { names, text_of, with_folders, with_pilot }

test "a linked folder is the same folder by either name" {
  var fs = with_folders(["/bo", "/one", "/two"])
  fs.link("/bo", "/one/bo")
  fs.link("/one/bo", "/two/hero")
  fs.write_file("/two/hero/ears", "round")
  expect text_of(fs, "/bo/ears") == "round"
  expect fs.info("/bo") == fs.info("/two/hero") and fs.info("/bo").id != fs.info("/one").id
  expect fs.info("/bo").links == 3 and fs.info("/bo").size == 1
}

test "a linked file is replaced under all of its names" {
  var fs = FileSystem.format(8)
  fs.write_file("/a", "old")
  fs.link("/a", "/b")
  fs.write_file("/b", "newer")
  expect text_of(fs, "/a") == "newer" and fs.info("/a").size == 5
}

test "a folder can't be linked into itself, or into anything inside it" {
  var fs = with_folders(["/a", "/a/b", "/a/b/c"])
  expect fs.link(each("/", "/a"), each("/a/x", "/a/b/x", "/a/b/c/x")) fails :would_loop
}

test "a loop is seen even if neither path shows it" {
  var fs = with_folders(["/a", "/b", "/c"])
  fs.link("/b", "/a/b")
  fs.link("/c", "/b/c")
  expect fs.link("/a", "/c/a") fails :would_loop
  expect names(fs, "/c") == ""
}

test "two ways to one folder aren't a loop" {
  var fs = with_folders(["/a", "/a/b", "/a/b/c"])
  fs.link("/a/b/c", "/a/c")
  fs.link("/a/b/c", "/a/c again")
  fs.link("/a/b", "/b")
  expect fs.info("/b/c").links == 3
}

test "a loop is reported before a taken name or a full disk" {
  var fs = with_folders(["/a", "/a/b"], blocks: 5)
  expect fs.link("/a", each("/a/b", "/a/" + "n".repeat(600))) fails :would_loop
  expect fs.link("/a/b", "/a") fails :name_taken
  expect fs.link("/a/b", "/" + "n".repeat(600)) fails :disk_full
}

test "a path's .. undoes the step before it" {
  var fs = with_folders(["/one", "/one/bo", "/two"])
  fs.link("/one/bo", "/two/hero")
  expect names(fs, "/one/bo/..") == "bo" and names(fs, "/two/hero/..") == "hero"
}

test "a move changes one of a folder's parents and keeps the rest" {
  var fs = with_folders(["/one", "/one/bo", "/two", "/three"])
  fs.link("/one/bo", "/two/bo")
  fs.move("/one/bo", "/three/hero")
  expect names(fs, "/one") == "" and fs.info("/two/bo") == fs.info("/three/hero")
  expect fs.info("/two/bo").links == 2
}

test "a move is refused for a loop only while there would be one" {
  var fs = with_folders(["/a", "/a/b", "/c"])
  fs.link("/c", "/a/b/c")
  expect fs.move("/a", each("/a/x", "/a/b/x", "/c/x")) fails :would_loop

  fs.move("/a/b", "/b")
  fs.move("/a", "/c/a")
  expect names(fs, "/b/c") == "a"
  expect fs.move("/b", "/c/a/b") fails :would_loop
}

test "a move never replaces anything" {
  var fs = with_folders(["/a", "/b"])
  expect fs.move("/a", each("/a", "/b")) fails :name_taken
  expect fs.move("/c", "/d") fails :missing
  expect fs.move("/", "/d") fails :bad_path
  expect names(fs, "/") == "a b"
}

test "a full disk allows a rename that fits" {
  var fs = with_folders(["a".repeat(491)], blocks: 4)
  expect fs.move("a".repeat(491), "b".repeat(492)) fails :disk_full
  fs.move("a".repeat(491), "b".repeat(491))
  expect names(fs, "/") == "b".repeat(491)
}

test "a refused link counts as a check, a private copy doesn't, and a mount starts again" {
  var fs = with_pilot()
  checks = fs.loop_checks().checks
  fs.link("/pilot/script", "/finale/script")
  fs.make_private("/pilot")
  expect fs.free_blocks() == 50 and fs.loop_checks().checks == checks

  image = copy fs.image()
  expect fs.link("/redrawn", "/finale/otter") fails :name_taken
  expect fs.loop_checks().checks == checks + 1 and fs.image() == image
  expect FileSystem.mount(image).loop_checks().checks == 0
}
