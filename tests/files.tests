import multiparent { Entry, FileSystem }
import random
import ./helpers { filler, names, names_of, text_of, with_folders, with_pilot }

test "a file reads back what was last written" {
  var fs = with_folders(["/art"])
  fs.write_file("/art/bo.txt", filler(2000))
  expect fs.read_file("/art/bo.txt") == filler(2000)
  fs.write_file("/art/bo.txt", "round ears")
  expect text_of(fs, "/art/bo.txt") == "round ears"
  expect fs.free_blocks() == 64 - 2 - 3
}

test "a listing is sorted by name" {
  var fs = with_folders(["/b", "/C"])
  fs.write_file("/a", "")
  expect fs.list("/") == [
    Entry { name: "C", kind: :folder },
    Entry { name: "a", kind: :file },
    Entry { name: "b", kind: :folder },
  ]
}

test "there are many ways to spell a path" {
  fs = with_folders(["/a", "a/b/", "//a/./b//c"])
  expect names(fs, each("/a/b", "a/b/", "/../a/b", "a/b/c/..", "./a/../a//b/.")) == "c"
}

test "a name may be longer than a block" {
  name = "é".repeat(600)
  expect names(with_folders([name]), "/") == name
}

test "a path that leads nowhere says why" {
  var fs = with_folders(["/art"])
  fs.write_file("/note", "")
  expect fs.list("") fails :bad_path
  expect fs.list("/nothing/..") fails :missing
  expect fs.list("/note") fails :not_a_folder
  expect fs.read_file("/note/x") fails :not_a_folder
  expect fs.read_file("/art") fails :not_a_file
  expect fs.write_file("/art", "") fails :not_a_file
  expect fs.write_file("/note/x", "") fails :not_a_folder
  expect fs.make_folder("/nothing/x") fails :missing
  expect fs.make_folder(each("/art", "/note")) fails :name_taken
  expect fs.make_folder(each("", "/", "/art/.", "/art/..")) fails :bad_path
}

test "a disk can be filled to its last byte, and then keeps what it has" {
  var fs = FileSystem.format(5)
  expect fs.write_file("/a", filler(1009)) fails :disk_full
  expect names(fs, "/") == "" and fs.free_blocks() == 2

  fs.write_file("/a", filler(1008))
  expect fs.write_file("/a", filler(1009)) fails :disk_full
  expect fs.make_folder("/b") fails :disk_full
  expect names(fs, "/") == "a" and fs.read_file("/a") == filler(1008)
}

test "a new name needs room as well as what it names" {
  var fs = FileSystem.format(4)
  expect fs.make_folder("n".repeat(492)) fails :disk_full
  fs.make_folder("n".repeat(491))
  expect fs.free_blocks() == 0
}

test "part of an open file can be read, written or cut off" {
  var fs = FileSystem.format(8)
  fs.write_file("/a", "round ears")
  file = fs.open("/a")
  fs.write(file, 6, "nose!")
  expect text_of(fs, "/a") == "round nose!" and fs.read(file, 6, 4).utf8() == "nose"
  expect fs.read(file, 10, 99).utf8() == "!" and fs.read(file, 99, 1).is_empty()

  fs.resize(file, 1)
  fs.write(file, 3, "x")
  fs.write(file, 900, "")
  fs.resize(file, 5)
  expect fs.read_file("/a") == ['r', 0, 0, 'x', 0]
}

test "the largest offsets and sizes are refused, and change nothing" {
  var fs = FileSystem.format(8)
  fs.write_file("/a", "kept")
  file = fs.open("/a")
  expect fs.write(file, each(1 << 56, (1 << 56) - 1, 3000), "x") fails :disk_full
  expect fs.resize(file, 1 << 56) fails :disk_full
  expect fs.read(file, 1 << 56, 1 << 56).is_empty() and fs.read(file, 0, 1 << 56).utf8() == "kept"
}

test "a folder's bytes can't be reached through a handle" {
  var fs = FileSystem.format(8)
  root = fs.open("/")
  expect fs.read(root, 0, 1) fails :not_a_file
  expect fs.write(root, 0, each("", "x")) fails :not_a_file
  expect fs.resize(root, 0) fails :not_a_file
}

test "a file can't read what's left in a freed block" {
  var fs = with_pilot()
  fs.write_file("/secret", filler(2000))
  expect fs.free_blocks() == 49
  fs.unlink("/secret")

  fs.write_file("/blank", "")
  blank = fs.open("/blank")
  fs.resize(blank, 1000)
  fs.write(blank, 1999, "!")
  expect text_of(fs, "/blank") == "\u{0}".repeat(1999) + "!" and fs.free_blocks() == 49
}

test "a large folder agrees with a plain map, as its names come and go" (seed: u32) {
  var rng = random.new(seed), fs = FileSystem.format(256), plain = Map<Text, Text>()
  for turn in 0..400 {
    (name, other) = ("drawing number {rng.below(120)}", "drawing number {rng.below(120)}")
    if not plain.has(name) {
      fs.write_file(name, "{turn}")
      plain[name] = "{turn}"
    } else if plain.has(other) and rng.chance(0.7) {
      fs.unlink(name)
      plain.swap_remove(name)
    } else {
      if plain.has(other) { fs.move_over(name, other) } else { fs.move(name, other) }
      plain[other] = plain.swap_remove(name) else panic("it's there")
    }

    if rng.chance(0.01) { fs = FileSystem.mount(fs.image()) }
  }

  for mounted in [FileSystem.mount(fs.image()), fs] {
    expect names_of(mounted.list("/")) == plain.keys().sorted()
    expect mounted.info("/").size == plain.size
    for name, text in plain { expect mounted.read_file(name) == text.bytes }
  }
}
