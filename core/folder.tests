import ./name { name_at }

fn is_valid_name(text: Str) -> Bool {
  name_at(text, 0).is_valid() and name_at(text, 0).bytes == text
}

test is_valid_name {
  "bo"  => true
  "..." => true
  "é b" => true
  ""    => false
  "."   => false
  ".."  => false
  "a/b" => false
}

fn with_names(edit disk: BlockDisk, names: [Text]) -> (Folders, Chain) {
  var folders = Folders.new(), chain = disk.create()
  folders.grow_to(1)
  for i, name in names { append(edit disk, edit chain, name, u32(i + 7)) }
  (folders, chain)
}

test "a removed name is marked, and goes once most of the records are removed" {
  var disk = BlockDisk.format(8), moves = List<(Text, u32)>()
  var (folders, chain) = with_names(edit disk, ["a", "b", "c"])

  expect not folders.remove(edit disk, 0, chain, 0, "a")
  expect disk.read(chain, 0, 99)
    == concat([[0, 0, 0, 0], "a/", [8, 0, 0, 0], "b/", [9, 0, 0, 0], "c/"])

  expect folders.remove(edit disk, 0, chain, 1, "b")
  folders.compact(edit disk, 0, edit chain, moved => {
    for (name, to) in moved { moves.push((name.bytes.utf8_lossy(), to)) }
  })

  expect disk.read(chain, 0, 99) == concat([[9, 0, 0, 0], "c/"]) and moves == [("c", 0)]

  expect folders.remove(edit disk, 0, chain, 0, "c")
  folders.compact(edit disk, 0, edit chain, _ => {})
  expect chain.size == 0
}

test "on a full disk, a new name takes the room of a removed one" {
  var disk = BlockDisk.format(3)
  var (folders, chain) = with_names(edit disk, ["a", "b", "c", "d"].map(it => it.repeat(119))[..])
  expect folders.blocks_to_add(0, chain, "e") == 1
  expect folders.blocks_to_add(0, chain, "e", replaced: "a".repeat(119)) == 0

  _ = folders.remove(edit disk, 0, chain, 0, "a".repeat(119))
  expect folders.blocks_to_add(0, chain, "e") == 0 and not can_append(disk, chain, "e")
  folders.compact(edit disk, 0, edit chain, _ => {})
  append(edit disk, edit chain, "e", 7)
  expect chain.size == 3 * 124 + 6
}

test "a large folder finds a record that was added after its last removal" {
  var disk = BlockDisk.format(16)
  var (folders, chain) = with_names(edit disk, List.filled_by(100, n => "name {n}"))
  _ = folders.remove(edit disk, 0, chain, 50, "name 50")
  for n in 100..103 { append(edit disk, edit chain, "name {n}", u32(n + 7)) }
  last = each(99, 100, 102)
  _ = folders.remove(edit disk, 0, chain, u32(last), "name {last}")

  expect records_in(disk.read(chain, 0, chain.size)).map(record => Int(record.head))
    == List.filled_by(103, n => if n == 50 or n == last { 0 } else { n + 7 })
}
