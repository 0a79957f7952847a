// A cartoon studio keeps one character's folder inside two episodes.

import multiparent { FileSystem }

fn print_tree(fs: FileSystem, path: Str, indent: Str) {
  // allow(may-not-terminate): no folder is inside itself, and the demo's are only two deep.
  for entry in fs.list(path) {
    inner = "{path}/{entry.name}"
    info = fs.info(inner)
    shared = if info.links > 1 { " ({info.links} names)" } else { "" }
    match entry.kind {
      :file => Console.print("{indent}{entry.name}, {info.size} bytes{shared}")
      :folder => {
        Console.print("{indent}{entry.name}/{shared}")
        print_tree(fs, inner, "{indent}  ")
      }
    }
  }
}

fn main() {
  var fs = FileSystem.format(blocks: 2048)
  for folder in ["/pilot", "/finale", "/pilot/otter"] { fs.make_folder(folder) }
  fs.write_file("/pilot/otter/walk.anim", List.filled(50_000, u8(0)))
  fs.write_file("/finale/script.txt", "Otter waves goodbye.")
  fs.link("/pilot/otter", "/finale/otter")
  print_tree(fs, "/", "")

  Console.print("\nThe walk is in both episodes, and is counted once:")
  for path in ["/pilot", "/finale", "/"] { Console.print("  {path}: {fs.usage(path).bytes} bytes") }

  Console.print("\nThe finale can't go inside the otter, even by the pilot's path:")
  fs.move("/finale", "/pilot/otter/finale") catch problem { Console.print("  {problem}") }

  Console.print("\nA handle goes up the way that it came:")
  for path in ["/pilot/otter", "/finale/otter"] {
    handle = fs.open(path)
    fs.up(handle)
    Console.print("  from {path} to {fs.route(handle)}")
    fs.close(handle)
  }

  Console.print("\nThe otter is freed after its last parent and handle:")
  Console.print("  at first, {fs.free_blocks()} blocks are free")
  fs.unlink("/pilot")
  Console.print("  without the pilot, {fs.free_blocks()}")
  otter = fs.open("/finale/otter")
  fs.unlink("/finale/otter")
  Console.print("  with only a handle, {fs.free_blocks()}")
  fs.close(otter)
  Console.print("  once that's closed, {fs.free_blocks()}")
}
