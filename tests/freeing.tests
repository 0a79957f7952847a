import multiparent { FileSystem }
import ./helpers { filler, names, with_folders }

test "a folder keeps its blocks until its last parent is gone" {
  var fs = with_folders(["/one", "/one/bo", "/two"])
  fs.write_file("/one/bo/ears", filler(1000))
  fs.write_file("/one/script", "")
  fs.link("/one/bo", "/two/bo")
  free = fs.free_blocks()

  fs.unlink("/one")
  expect fs.free_blocks() == free + 2
  expect fs.read_file("/two/bo/ears") == filler(1000) and fs.info("/two/bo").links == 1

  fs.unlink("/two/bo")
  expect fs.free_blocks() == free + 5
  expect fs.unlink("/two/bo") fails :missing
}

test "what a removed folder held by several names is freed once" {
  var fs = with_folders(["/top", "/top/a", "/top/b", "/top/a/shared"])
  fs.link("/top/a/shared", "/top/b/shared")
  fs.link("/top/a/shared", "/top/b/again")
  fs.unlink("/top")
  expect fs.free_blocks() == FileSystem.format(64).free_blocks()
}

test "a folder gives back its own blocks as its names go" {
  var fs = FileSystem.format(16)
  fs.write_file("/first", "")
  free = fs.free_blocks()
  for n in 0..300 { fs.link("/first", "/name {n}") }
  expect fs.free_blocks() < free

  for n in 0..300 { fs.unlink("/name {n}") }
  expect fs.free_blocks() == free and names(fs, "/") == "first"
}
