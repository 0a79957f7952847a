import multiparent { Entry, FileSystem }
import ./helpers { filler, names, text_of, with_folders }

test "a file reads back what was last written" {
  var fs = with_folders(["/art"])
  fs.write_file("/art/bo.txt", filler(2000))
  expect fs.read_file("/art/bo.txt") == filler(2000)
  fs.write_file("/art/bo.txt", "round ears")
  expect text_of(fs, "/art/bo.txt") == "round ears"
  expect fs.free_blocks() == 64 - 2 - 3
}

test "a listing is sorted by name" {
  var fs = with_folders(["/b", "/C"])
  fs.write_file("/a", "")
  expect fs.list("/") == [
    Entry { name: "C", kind: :folder },
    Entry { name: "a", kind: :file },
    Entry { name: "b", kind: :folder },
  ]
}

test "there are many ways to spell a path" {
  fs = with_folders(["/a", "a/b/", "//a/./b//c"])
  expect names(fs, each("/a/b", "a/b/", "/../a/b", "a/b/c/..", "./a/../a//b/.")) == "c"
}

test "a name may be longer than a block" {
  name = "é".repeat(600)
  expect names(with_folders([name]), "/") == name
}

test "a path that leads nowhere says why" {
  var fs = with_folders(["/art"])
  fs.write_file("/note", "")
  expect fs.list("") fails :bad_path
  expect fs.list("/nothing/..") fails :missing
  expect fs.list("/note") fails :not_a_folder
  expect fs.read_file("/note/x") fails :not_a_folder
  expect fs.read_file("/art") fails :not_a_file
  expect fs.write_file("/art", "") fails :not_a_file
  expect fs.write_file("/note/x", "") fails :not_a_folder
  expect fs.make_folder("/nothing/x") fails :missing
  expect fs.make_folder(each("/art", "/note")) fails :name_taken
  expect fs.make_folder(each("", "/", "/art/.", "/art/..")) fails :bad_path
}

test "a disk can be filled to its last byte, and then keeps what it has" {
  var fs = FileSystem.format(5)
  expect fs.write_file("/a", filler(1009)) fails :disk_full
  expect names(fs, "/") == "" and fs.free_blocks() == 2

  fs.write_file("/a", filler(1008))
  expect fs.write_file("/a", filler(1009)) fails :disk_full
  expect fs.make_folder("/b") fails :disk_full
  expect names(fs, "/") == "a" and fs.read_file("/a") == filler(1008)
}

test "a new name needs room as well as what it names" {
  var fs = FileSystem.format(4)
  expect fs.make_folder("n".repeat(492)) fails :disk_full
  fs.make_folder("n".repeat(491))
  expect fs.free_blocks() == 0
}
