// The disks that the example tests start from, and short ways to look at them.

import multiparent { Entry, FileSystem, Usage }

// Makes a disk with these folders, in this order.
pub fn with_folders(paths: [Str], blocks: multiparent.BlockCount = 64) -> FileSystem {
  var fs = FileSystem.format(blocks)
  for path in paths { fs.make_folder(path) }
  fs
}

// Makes a disk that has 51 free blocks, and one otter in the cast, the finale and two of the
// pilot's scenes.
pub fn with_studio() -> FileSystem {
  var fs = with_folders(["/cast", "/cast/otter", "/episodes"])
  for episode in ["extra", "finale", "pilot", "pilot/s1", "pilot/s2"] {
    fs.make_folder("/episodes/{episode}")
  }

  fs.write_file("/cast/otter/walk", "left")
  fs.write_file("/episodes/pilot/script", "hello")
  for user in ["pilot/s1", "pilot/s2", "finale"] {
    fs.link("/cast/otter", "/episodes/{user}/otter")
  }

  expect fs.free_blocks() == 51
  fs
}

// Makes a disk that has 53 free blocks, one otter with three names, a redrawn otter and one more
// file.
pub fn with_otters(file: Str, contents: Str) -> FileSystem {
  var fs = with_folders(["/cast", "/cast/otter", "/finale", "/pilot", "/redrawn"])
  fs.write_file("/cast/otter/walk", "left")
  fs.write_file(file, contents)
  fs.write_file("/redrawn/walk", "right")
  for episode in ["/pilot", "/finale"] { fs.link("/cast/otter", "{episode}/otter") }
  expect fs.free_blocks() == 53
  fs
}

pub fn with_pilot() -> FileSystem { with_otters("/pilot/script", "hello") }

pub fn report(folders: Size, files: Size, bytes: Size, blocks: Size) -> Usage {
  Usage { folders, files, bytes, blocks }
}

pub fn names_of(entries: [Entry]) -> List<Text> { entries.map(entry => entry.name) }

pub fn names(fs: FileSystem, path: Str) -> Text { names_of(fs.list(path)).join(" ") }

pub fn text_of(fs: FileSystem, path: Str) -> Text { fs.read_file(path).utf8_lossy() }

pub fn filler(size: Size) -> List<u8> { List.filled(size, u8('x')) }
