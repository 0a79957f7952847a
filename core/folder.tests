test is_valid_name {
  "bo"  => true
  "..." => true
  "é b" => true
  ""    => false
  "."   => false
  ".."  => false
  "a/b" => false
}

fn target(head: u32) -> Target { Target { node: 1, head, link: none } }

test "a removed name is marked, and goes once most of the records are removed" {
  var disk = BlockDisk.format(8), folder = Folder.new()
  var chain = disk.create()
  for i, name in ["a", "b", "c"] { folder.add(edit disk, edit chain, name, target(u32(i + 7))) }

  expect folder.remove(edit disk, edit chain, "a") == target(7)
  expect disk.read(chain, 0, 99)
    == concat([[0, 0, 0, 0], "a/", [8, 0, 0, 0], "b/", [9, 0, 0, 0], "c/"])

  expect folder.remove(edit disk, edit chain, "b") == target(8)
  expect disk.read(chain, 0, 99) == concat([[9, 0, 0, 0], "c/"])

  expect folder.remove(edit disk, edit chain, "c") == target(9)
  expect chain.size == 0
}

test "on a full disk, a new name takes the room of a removed one" {
  var disk = BlockDisk.format(3), folder = Folder.new()
  var chain = disk.create()
  for letter in ["a", "b", "c", "d"] {
    folder.add(edit disk, edit chain, letter.repeat(119), target(7))
  }

  expect folder.blocks_to_add(chain, "e") == 1
  expect folder.blocks_to_add(chain, "e", replaced: "a".repeat(119)) == 0

  _ = folder.remove(edit disk, edit chain, "a".repeat(119))
  expect folder.blocks_to_add(chain, "e") == 0
  folder.add(edit disk, edit chain, "e", target(7))
  expect chain.size == 3 * 124 + 6
}
