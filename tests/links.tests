import multiparent { FileSystem }
import ./helpers { names, text_of, with_folders }

test "a linked folder is the same folder by either name" {
  var fs = with_folders(["/bo", "/one", "/two"])
  fs.link("/bo", "/one/bo")
  fs.link("/one/bo", "/two/hero")
  fs.write_file("/two/hero/ears", "round")
  expect text_of(fs, "/bo/ears") == "round"
  expect fs.info("/bo") == fs.info("/two/hero") and fs.info("/bo").id != fs.info("/one").id
  expect fs.info("/bo").links == 3 and fs.info("/bo").size == 1
}

test "a linked file is replaced under all of its names" {
  var fs = FileSystem.format(8)
  fs.write_file("/a", "old")
  fs.link("/a", "/b")
  fs.write_file("/b", "newer")
  expect text_of(fs, "/a") == "newer" and fs.info("/a").size == 5
}

test "a folder can't be linked into itself, or into anything inside it" {
  var fs = with_folders(["/a", "/a/b", "/a/b/c"])
  expect fs.link(each("/", "/a"), each("/a/x", "/a/b/x", "/a/b/c/x")) fails :would_loop
}

test "a loop is seen even if neither path shows it" {
  var fs = with_folders(["/a", "/b", "/c"])
  fs.link("/b", "/a/b")
  fs.link("/c", "/b/c")
  expect fs.link("/a", "/c/a") fails :would_loop
  expect names(fs, "/c") == ""
}

test "two ways to one folder aren't a loop" {
  var fs = with_folders(["/a", "/a/b", "/a/b/c"])
  fs.link("/a/b/c", "/a/c")
  fs.link("/a/b/c", "/a/c again")
  fs.link("/a/b", "/b")
  expect fs.info("/b/c").links == 3
}

test "a loop is reported before a taken name or a full disk" {
  var fs = with_folders(["/a", "/a/b"], blocks: 5)
  expect fs.link("/a", each("/a/b", "/a/" + "n".repeat(600))) fails :would_loop
  expect fs.link("/a/b", "/a") fails :name_taken
  expect fs.link("/a/b", "/" + "n".repeat(600)) fails :disk_full
}

test "a path's .. undoes the step before it" {
  var fs = with_folders(["/one", "/one/bo", "/two"])
  fs.link("/one/bo", "/two/hero")
  expect names(fs, "/one/bo/..") == "bo" and names(fs, "/two/hero/..") == "hero"
}

test "few of a studio's links need a search, whichever folders were made first" {
  casts_first = each(false, true)
  tops: List<Str> = if each(false, true) { ["/cast", "/shows"] } else { ["/shows", "/cast"] }
  var fs = with_folders(tops, blocks: 4096)
  for is_cast in [casts_first, not casts_first] {
    for n in 0..(if is_cast { 20 } else { 100 }) {
      folder = if is_cast { "/cast/{n}" } else { "/shows/{n}" }
      fs.make_folder(folder)
      for part in 0..10 { fs.make_folder("{folder}/{part}") }
    }
  }

  for episode in 0..100 {
    for role in 0..10 {
      fs.link("/cast/{(episode * 7 + role * 3) % 20}", "/shows/{episode}/{role}/star")
    }
  }

  expect fs.loop_checks().checks == 1000 and fs.loop_checks().searches <= 20
}
